// Adds other spellings of a formula's parts, whose bounds are much closer where huge values cancel.
//
// Near a pole, 1/sin² - cos²/sin² is the difference of two huge numbers, and its bounds are as
// loose as theirs. Those of u/(1 + u) are loose too, if u is an exponential that's growing fast.
// But (1 - cos²)/sin² and 1/(1/u + 1) have nothing huge in them. So each part is also kept as a
// product of factors, which cancel exactly, and a sum becomes one by taking out the factors that
// may be huge.
part of program

// Steps, each to a whole power that isn't 0.
type Factors { powers: Map<Size, Int> = Map() }

fn Factors.of(at: Size) -> Factors { Factors { powers: Map.of_pairs([(at, 1)]) } }

fn Factors.power_of(self, at: Size) -> Int { @powers.get(at) else 0 }

fn Factors.is_small(self) -> Bool {
  @powers.size <= max_factors and @powers.all((_, power) => power.abs() <= max_multiplied)
}

// Multiplies by the other, to the power of `count`.
fn Factors.times(self, other: Factors, count: Int = 1) -> Factors {
  var powers = @powers
  for at, power in other.powers { powers[at] = @power_of(at) + power * count }
  powers.retain((_, power) => power != 0)
  Factors { powers }
}

// Returns the least that's a multiple of both. No step may be on top in one and below in the other.
fn Factors.common_multiple(self, other: Factors) -> Factors {
  var powers = @powers
  for at, power in other.powers {
    if power.abs() > @power_of(at).abs() { powers[at] = power }
  }

  Factors { powers }
}

// A step's factors. Their product is its value, wherever it has one. It's only worth working that
// out if something cancels.
data Factored { factors: Factors, cancels: Bool = false }

// Returns a * b^count.
fn Factored.product(a: Factors, b: Factors, count: Int) -> Factored {
  Factored {
    factors: a.times(b, count),
    cancels: b.powers.any((at, power) => a.power_of(at) * power * count < 0),
  }
}

// One way to factor the steps. Which exponential is the largest depends on x, so there's a spelling
// for each, and one for where none is large.
type Spelling {
  largest: Size? = none,
  factored: Map<Size, Factors> = Map(),  // A step that isn't here is its own only factor.
}

fn Spelling.factors(self, at: Size) -> Factors { @factored.get(at) else Factors.of(at) }

// Builds the respelled program. It fails if the formula is too long for that, or has no values.
type Speller {
  max_steps: Size,
  program: Program = Program { guesses_at_x: false },
  everywhere: List<Bounds> = [],  // the bounds of its steps so far, over every x
}

type GaveUp {}

// Each spelling keeps each step's factors, so these hold that to under 3 MB.
const max_exponentials = 6
const max_factors = 12

// Returns a program for the same formula, whose bounds may be closer but take more work. It's
// this one again if a part that varies would take it past `max_steps`.
pub fn Program.respelled(self, max_steps: Size) -> Program {
  var speller = Speller { max_steps }, positions = List<Size>()
  var spellings: List<Spelling> = [Spelling {}]
  for step in @steps {
    positions.push(speller.add(step.renumbered(at => positions[at]), edit spellings) catch _ {
      return self
    })
  }

  speller.program.only_for(positions[@steps.size - 1])
}

// Adds the step and any other spellings of it, and returns the position that has all their bounds.
fn Speller.add(edit self, step: Step, edit spellings: List<Spelling>) -> Size {
  var at = @program.add(step)

  // Closer bounds on a constant could change what's guessed about it.
  if @bounds(at).series.slope().is_zero() { return at }

  // An exponential can only be taken out of a sum if it's never 0.
  if step is :power(base, _)
      and not @bounds(base).value().has_zero()
      and spellings.size <= max_exponentials {
    spellings.push(Spelling { ..spellings[0], largest: at })
  }

  found = spellings.map(spelling => @factor(step, spelling))
  var others = Set<Size>()
  for factored in found {
    if factored is some(Factored { factors, cancels: true }) {
      others.add(@program.multiply_out(factors))
    }
  }

  for other in others { at = @program.add(:both(at, other)) }
  if @program.steps.size > @max_steps { fail GaveUp {} }

  for i, factored in found {
    if factored?.factors is some(factors) and factors.is_small() {
      spellings[i].factored[at] = factors
    }
  }

  at
}

fn Speller.bounds(edit self, at: Size) -> Bounds {
  for step in @program.steps[@everywhere.size..] {
    @everywhere.push(step.run(@everywhere, interval.everything, 2) else fail GaveUp {})
  }

  @everywhere[at]
}

// Returns none if the step is its own only factor.
fn Speller.factor(edit self, step: Step, spelling: Spelling) -> Factored? {
  match step {
    :negative(a) => {
      minus_one = @program.add(:constant(interval.one.negated()))
      Factored { factors: spelling.factors(a).times(Factors.of(minus_one)) }
    }
    :square(a) => Factored.product(Factors {}, spelling.factors(a), 2)
    :product(a, b) => Factored.product(spelling.factors(a), spelling.factors(b), 1)
    :quotient(a, b) => Factored.product(spelling.factors(a), spelling.factors(b), -1)
    :power(a, b) => {
      Interval { low, high } = @bounds(b).value()
      count = try low.to_int()
      if low != high or count.abs() > max_multiplied { return none }
      Factored.product(Factors {}, spelling.factors(a), count)
    }
    :sum(a, b) => @factor_sum(spelling.factors(a), spelling.factors(b), spelling.largest)
    else => none
  }
}

fn Speller.factor_sum(edit self, a: Factors, b: Factors, largest: Size?) -> Factored? {
  (huge_in_a, huge_in_b) = (@huge_factors(a, largest), @huge_factors(b, largest))
  common = huge_in_a.common_multiple(huge_in_b)
  if common.powers.is_empty() { return none }

  rest = @program.add(
    :sum(@program.multiply_out(a.times(common, -1)), @program.multiply_out(b.times(common, -1)))
  )
  Factored {
    factors: common.times(Factors.of(rest)),
    cancels: not huge_in_a.powers.is_empty() and not huge_in_b.powers.is_empty(),
  }
}

// Returns the largest exponential if it's on top, and the other divisors that may be 0.
fn Speller.huge_factors(edit self, factors: Factors, largest: Size?) -> Factors {
  var powers = factors.powers
  powers.retain((at, power) => if at == largest {
    power > 0
  } else {
    power < 0 and @bounds(at).value().has_zero()
  })

  Factors { powers }
}

fn Program.multiply_out(edit self, factors: Factors) -> Size {
  top = @multiply_top(factors) else @add(:constant(interval.one))
  bottom = @multiply_top(Factors {}.times(factors, -1)) else return top
  @add(:quotient(top, bottom))
}

// Multiplies the factors whose powers are over 0, if there are any. They're taken in order, so that
// products can share their steps.
fn Program.multiply_top(edit self, factors: Factors) -> Size? {
  var product: Size? = none
  for at in factors.powers.keys().sorted() {
    if factors.power_of(at) < 1 { continue }
    next = @raise(at, factors.power_of(at))
    product = if product is some(so_far) { @add(:product(so_far, next)) } else { next }
  }

  product
}

// Returns a program with just the steps that this one needs.
fn Program.only_for(self, answer: Size) -> Program {
  var program = Program { guesses_at_x: @guesses_at_x }, positions = Map<Size, Size>()
  _ = program.copy_step(self, answer, edit positions)
  program
}

fn Program.copy_step(edit self, from: Program, at: Size, edit positions: Map<Size, Size>) -> Size {
  // allow(may-not-terminate): A step only names earlier ones.
  if not positions.has(at) {
    step = from.steps[at].renumbered(operand => @copy_step(from, operand, edit positions))
    positions[at] = @add(step)
  }

  positions[at]
}

fn Step.renumbered(self, position: fn(Size) -> Size) -> Step {
  match self {
    :constant(_) | :x => self
    :negative(a) => :negative(position(a))
    :square(a) => :square(position(a))
    :sum(a, b) => :sum(position(a), position(b))
    :product(a, b) => :product(position(a), position(b))
    :quotient(a, b) => :quotient(position(a), position(b))
    :power(a, b) => :power(position(a), position(b))
    :abs(a) => :abs(position(a))
    :cbrt(a) => :cbrt(position(a))
    :sin(a) => :sin(position(a))
    :cos(a) => :cos(position(a))
    :ln(a) => :ln(position(a))
    :guess_zero(a) => :guess_zero(position(a))
    :guess_whole(a) => :guess_whole(position(a))
    :both(a, b) => :both(position(a), position(b))
  }
}
