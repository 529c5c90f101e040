// A formula as a list of steps, which are run on a range of x to find its bounds there.
import ./bounds { Bounds }
import ./formula { Formula, Function }
import ./interval { Interval }
import ./number { Number }
import ./series { Series }

// A step names earlier ones by their positions, and the last gives the answer.
type Step =
  | constant(Interval)
  | x
  | negative(Size)
  | square(Size)
  | sum(Size, Size)
  | product(Size, Size)
  | quotient(Size, Size)
  | power(Size, Size)
  | abs(Size)
  | cbrt(Size)
  | sin(Size)
  | cos(Size)
  | ln(Size)

pub type Program { steps: List<Step> = [] }

pub fn Program.new(formula: Formula) -> Program {
  var program = Program {}
  _ = program.compile(formula)
  program
}

fn Program.add(edit self, step: Step) -> Size {
  @steps.push(step)
  @steps.size - 1
}

// Returns the position of the formula's step, which is the last one added.
fn Program.compile(edit self, formula: Formula) -> Size {
  if formula is :operation(:power, base, :number(exponent))
      and whole_value(exponent) is some(count)
      and 1 <= count <= max_multiplied {
    return @multiply(@compile(base), count)
  }

  @add(match formula {
    :number(number) => :constant(Interval.from_number(number))
    :x => :x
    :pi => :constant(interval.pi)
    :e => :constant(interval.e)
    :negative(inner) => :negative(@compile(inner))
    :operation(:plus, left, right) => :sum(@compile(left), @compile(right))
    :operation(:minus, left, right) => :sum(@compile(left), @add(:negative(@compile(right))))
    :operation(:times, left, right) => :product(@compile(left), @compile(right))
    :operation(:over, left, right) => :quotient(@compile(left), @compile(right))
    :operation(:power, left, right) => :power(@compile(left), @compile(right))
    :call(:sqrt, inner) => :power(@compile(inner), @add(:constant(half)))
    :call(:cbrt, inner) => :cbrt(@compile(inner))
    :call(:abs, inner) => :abs(@compile(inner))
    :call(:sin, inner) => :sin(@compile(inner))
    :call(:cos, inner) => :cos(@compile(inner))
    :call(:tan, inner) => {
      angle = @compile(inner)
      :quotient(@add(:sin(angle)), @add(:cos(angle)))
    }
    :call(:ln, inner) => :ln(@compile(inner))
    :call(:log, inner) => :quotient(@add(:ln(@compile(inner))), @add(:constant(interval.ln_10)))
  })
}

fn whole_value(number: Number) -> Int? {
  whole = try number.round()
  if number.minus(Number.whole(whole)).is_zero() { whole } else { none }
}

const half: Interval = Interval.whole(2).reciprocal()

// Up to this, a whole power is multiplied out. That's quicker, and bounds a polynomial closely.
const max_multiplied = 64

fn Program.multiply(edit self, base: Size, count: Int) -> Size {
  if count == 1 { return base }
  square = @add(:square(@multiply(base, count / 2)))
  if count % 2 == 0 { square } else { @add(:product(square, base)) }
}

// Returns none if there's certainly no value for any x in the range. More terms take longer, and
// give closer bounds where parts of the formula cancel. It takes two to bound the slope.
pub fn Program.bounds(self, range: Interval, terms: Size) -> Bounds? {
  center = Interval.of(range.middle())
  centers = if terms > 1 { @run(center, terms - 1, [], interval.zero) } else { [] }
  @run(range, terms, centers, range.minus(center)).get(@steps.size - 1)
}

// Returns each step's bounds, up to the first that has no value.
fn Program.run(
  self,
  range: Interval,
  terms: Size,
  centers: [Bounds],
  offsets: Interval,
) -> List<Bounds> {
  var found = List<Bounds>()
  for at, step in @steps {
    var next = step.run(found, range, terms) else break
    if next.extent is :whole and centers.get(at) is some(center) {
      next.series.narrow(center.series, offsets)
    }

    found.push(next)
  }

  found
}

fn Step.run(self, earlier: [Bounds], range: Interval, terms: Size) -> Bounds? {
  match self {
    :constant(value) => Bounds.whole(Series.constant(value, terms))
    :x => Bounds.whole(Series.variable(range, terms))
    :negative(a) => earlier[a].map(series => series.negated())
    :square(a) => earlier[a].map(series => series.squared())
    :sum(a, b) => earlier[a].plus(earlier[b])
    :product(a, b) => earlier[a].times(earlier[b])
    :quotient(a, b) => earlier[a].over(earlier[b])
    :power(a, b) => earlier[a].power(earlier[b])
    :abs(a) => earlier[a].map(series => series.abs())
    :cbrt(a) => earlier[a].cbrt()
    :sin(a) => earlier[a].map(series => series.sin_cos().0)
    :cos(a) => earlier[a].map(series => series.sin_cos().1)
    :ln(a) => earlier[a].ln()
  }
}
