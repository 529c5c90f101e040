// A formula as a list of steps, which are run on a range of x to find its bounds there.
part spelling

import ./bounds { Bounds }
import ./formula { Formula, Operator }
import ./interval { Interval }
import ./number { Number }
import ./real { Real }
import ./series { Series }

// A step names earlier ones by their positions, and the last gives the answer.
type Step =
  | constant(Interval)
  | x
  | negative(Size)
  | square(Size)
  | sum(Size, Size)
  | product(Size, Size)
  | quotient(Size, Size)
  | power(Size, Size)
  | abs(Size)
  | cbrt(Size)
  | sin(Size)
  | cos(Size)
  | ln(Size)
  | guess_zero(Size)
  | guess_whole(Size)
  | both(Size, Size)  // the first, narrowed by another spelling of it

// No bounds can show that sin(pi) is exactly 0, and so that it can't be divided by. Where that
// decides whether there's a value, a part that can't be told from 0, or from a whole power, is
// taken to be just that. This guess is made for parts with no x, and if `guesses_at_x`, for all.
pub type Program { guesses_at_x: Bool, steps: List<Step> = [] }

pub fn Program.new(formula: Formula, guesses_at_x: Bool = false) -> Program {
  var program = Program { guesses_at_x }
  _ = program.compile(simplified(formula))
  program
}

// Works out each part that's a fraction exactly, so that there's no need to guess.
fn simplified(formula: Formula) -> Formula {
  match formula {
    :number(_) | :x | :pi | :e => formula
    :negative(inner) => {
      part = simplified(inner)
      if part is :number(number) { :number(number.negated()) } else { :negative(part) }
    }
    :call(function, inner) => :call(function, simplified(inner))
    :operation(operator, left, right) => {
      (first, second) = (simplified(left), simplified(right))
      if (first, second) is (:number(a), :number(b))
          and exact_result(operator, a, b) is some(number) {
        :number(number)
      } else {
        :operation(operator, first, second)
      }
    }
  }
}

// Longer fractions would be slow, so they're left to be rounded.
const max_exact_bits = 8000

fn exact_result(operator: Operator, a: Number, b: Number) -> Number? {
  if a.bit_length() + b.bit_length() > max_exact_bits { return none }
  match operator {
    :plus => a.plus(b)
    :minus => a.minus(b)
    :times => a.times(b)
    :over => if b.is_zero() { none } else { a.over(b) }
    :power => {
      count = try whole_value(b)
      limit = max_exact_bits / a.bit_length()
      if a.is_zero() or not (-limit <= count <= limit) { none } else { a.power(count) }
    }
  }
}

fn has_x(formula: Formula) -> Bool {
  match formula {
    :x => true
    :number(_) | :pi | :e => false
    :negative(inner) | :call(_, inner) => has_x(inner)
    :operation(_, left, right) => has_x(left) or has_x(right)
  }
}

// A part that the formula repeats has just one step.
fn Program.add(edit self, step: Step) -> Size {
  if @steps.find(step) is some(at) { return at }
  @steps.push(step)
  @steps.size - 1
}

// Returns the position of the formula's step.
fn Program.compile(edit self, formula: Formula) -> Size {
  if formula is :operation(:power, base, :number(exponent))
      and whole_value(exponent) is some(count)
      and 1 <= count <= max_multiplied {
    return @raise(@compile(base), count)
  }

  @add(match formula {
    :number(number) => :constant(Interval.from_number(number))
    :x => :x
    :pi => :constant(interval.pi)
    :e => :constant(interval.e)
    :negative(inner) => :negative(@compile(inner))
    :operation(:plus, left, right) => :sum(@compile(left), @compile(right))
    :operation(:minus, left, right) => :sum(@compile(left), @add(:negative(@compile(right))))
    :operation(:times, left, right) => :product(@compile(left), @compile(right))
    :operation(:over, left, right) => :quotient(@compile(left), @critical(right))
    :operation(:power, left, right) => {
      (base, exponent) = (@critical(left), @compile(right))
      :power(base, if @may_guess(right) { @add(:guess_whole(exponent)) } else { exponent })
    }
    :call(:sqrt, inner) => :power(@critical(inner), @add(:constant(half)))
    :call(:cbrt, inner) => :cbrt(@critical(inner))
    :call(:abs, inner) => :abs(@compile(inner))
    :call(:sin, inner) => :sin(@compile(inner))
    :call(:cos, inner) => :cos(@compile(inner))
    :call(:tan, inner) => {
      angle = @compile(inner)
      (sin, cos) = (@add(:sin(angle)), @add(:cos(angle)))
      :quotient(sin, if @may_guess(formula) { @add(:guess_zero(cos)) } else { cos })
    }
    :call(:ln, inner) => :ln(@critical(inner))
    :call(:log, inner) => :quotient(@add(:ln(@critical(inner))), @add(:constant(interval.ln_10)))
  })
}

fn Program.may_guess(self, part: Formula) -> Bool {
  part is not :number(_) and (@guesses_at_x or not has_x(part))
}

// Compiles a part for which it matters whether it's exactly 0.
fn Program.critical(edit self, part: Formula) -> Size {
  at = @compile(part)
  if @may_guess(part) { @add(:guess_zero(at)) } else { at }
}

fn whole_value(number: Number) -> Int? {
  whole = try number.round()
  if number.minus(Number.whole(whole)).is_zero() { whole } else { none }
}

const half: Interval = Interval.whole(2).reciprocal()

// Up to this, a whole power is multiplied out. That's quicker, and bounds a polynomial closely.
const max_multiplied = 64

// Returns the position of base^count, which is found by squaring.
fn Program.raise(edit self, base: Size, count: Int) -> Size {
  require count >= 1
  decreases count

  if count == 1 { return base }
  square = @add(:square(@raise(base, count / 2)))
  if count % 2 == 0 { square } else { @add(:product(square, base)) }
}

// Returns none if there's no value in the range, apart from single points of a power such as
// (-2)^x. More terms take longer, and give closer bounds where parts of the formula cancel. It
// takes two to bound the slope.
pub fn Program.bounds(self, range: Interval, terms: Size) -> Bounds? {
  center = Interval.of(range.short_middle())
  centers = if terms > 1 { @run(center, terms - 1, [], interval.zero) } else { [] }
  @run(range, terms, centers, range.minus(center)).get(@steps.size - 1)
}

// Returns each step's bounds, up to the first that has no value.
fn Program.run(
  self,
  range: Interval,
  terms: Size,
  centers: [Bounds],
  offsets: Interval,
) -> List<Bounds> {
  var found = List<Bounds>()
  for at, step in @steps {
    var next = step.run(found, range, terms) else break
    if step.can_cancel() and next.extent is :throughout and centers.get(at) is some(center) {
      next.series.narrow(center.series, offsets)
    }

    found.push(next)
  }

  found
}

fn Step.can_cancel(self) -> Bool {
  self is :sum(_, _) | :product(_, _) | :quotient(_, _) | :power(_, _)
}

fn Step.run(self, earlier: [Bounds], range: Interval, terms: Size) -> Bounds? {
  match self {
    :constant(value) => Bounds.throughout(Series.constant(value, terms))
    :x => Bounds.throughout(Series.variable(range, terms))
    :negative(a) => earlier[a].map(series => series.negated())
    :square(a) => earlier[a].map(series => series.squared())
    :sum(a, b) => earlier[a].plus(earlier[b])
    :product(a, b) => earlier[a].times(earlier[b])
    :quotient(a, b) => earlier[a].over(earlier[b])
    :power(a, b) => earlier[a].power(earlier[b])
    :abs(a) => earlier[a].map(series => series.abs())
    :cbrt(a) => earlier[a].cbrt()
    :sin(a) => earlier[a].map(series => series.sin_cos().0)
    :cos(a) => earlier[a].map(series => series.sin_cos().1)
    :ln(a) => earlier[a].ln()
    :guess_zero(a) =>
      guess(earlier[a], if earlier[a].value().has_zero() { real.zero } else { none })
    :guess_whole(a) => guess(earlier[a], earlier[a].value().first_whole())
    :both(a, b) => earlier[a].narrowed_by(earlier[b])
  }
}

// Wide bounds only mean that the digits were lost, so they're no ground for a guess.
fn guess(found: Bounds, value: Real?) -> Bounds {
  if value is some(exact) and found.value().width().to_float() < 1e-18 {
    return found.map(series => Series.constant(Interval.of(exact), series.terms.size))
  }

  found
}

pub fn Program.size(self) -> Size { @steps.size }

// Returns about how much work `bounds` takes.
pub fn Program.work(self, terms: Size) -> Int {
  @steps.sum(step => {
    narrowing = if step.can_cancel() { 3 * terms } else { 0 }
    step.work(terms) + if terms > 1 { step.work(terms - 1) + narrowing } else { 0 }
  })
}

// The unit is about the time for one product of intervals and one sum. The figures are measured.
fn Step.work(self, terms: Size) -> Int {
  product = terms * (terms + 1) / 2
  match self {
    :constant(_) | :x | :negative(_) | :guess_zero(_) | :guess_whole(_) => 1 + terms / 8
    :sum(_, _) | :both(_, _) => 1 + terms / 2
    :square(_) | :product(_, _) | :abs(_) => 1 + product
    :quotient(_, _) => 3 + terms + product
    :sin(_) | :cos(_) => 35 + 3 * terms + 2 * product
    :ln(_) => 50 + 3 * terms + product
    :power(_, _) | :cbrt(_) => 90 + 5 * terms + 3 * product
  }
}
