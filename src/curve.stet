// Says which cells a graph has, with no paper or window in sight.
//
// Each half of a column is cut in two again and again, until the formula's bounds show what each
// piece does. A cell is only inked for a point that was worked out, or for a row that an unbroken
// piece has to cross between two such points. So nothing is ever drawn across a break.
import ./bounds { Bounds }
import ./evaluator { Effort, Evaluator, Reading, slope_terms }
import ./formula { Formula }
import ./geometry { Cell, Coordinate, reach }
import ./interval { Interval }
import ./number { Number }

// From one number to another, ends included.
pub data Span { from: Number, to: Number }

pub type Curve {
  evaluator: Evaluator,  // gives the row, from x
  origin: Number,        // x at column 0
  step: Number,          // from one column's x to the next
  columns: Span?,        // all of them, if it's none
}

// The formula gives the row from x, and x is origin + step * column.
pub fn Curve.new(formula: Formula, origin: Number, step: Number, xs: Span?) -> Curve {
  Curve {
    evaluator: Evaluator.new(formula),
    origin,
    step,
    columns: xs.map(span => {
      (from, to) = (span.from.minus(origin).over(step), span.to.minus(origin).over(step))
      if step.is_negative() { Span { from: to, to: from } } else { Span { from, to } }
    }),
  }
}

// What it means for a cell to be on the graph.
pub spec fn Curve.has(self, cell: Cell) -> Bool {
  @column(cell.x) is some(column)
    and (column.dots.has(cell.y) or any piece in column.pieces { @inks(piece, cell.y) })
}

pub spec fn Curve.inks(self, piece: Piece, row: Int) -> Bool {
  decreases piece.halvings_left()

  if not piece.rows.has(row) { return false }
  (first, second) = @halves(piece) else return piece.marks[0].has(row) or piece.marks[1].has(row)
  @inks(first, row) or @inks(second, row)
}

// It's empty if `low` is over `high`.
pub data Rows { low: Int, high: Int }

const no_rows: Rows = Rows { low: 1, high: 0 }

fn Rows.between(a: Int, b: Int) -> Rows { Rows { low: min(a, b), high: max(a, b) } }

fn Rows.only(row: Int?) -> Rows {
  if row is some(just) { Rows.between(just, just) } else { no_rows }
}

pub fn Rows.has(self, row: Int) -> Bool { @low <= row <= @high }

pub fn Rows.is_empty(self) -> Bool { @low > @high }

pub fn Rows.overlap(self, other: Rows) -> Rows {
  Rows { low: max(@low, other.low), high: min(@high, other.high) }
}

// Bounds on the curve's height, in rows.
data Heights { low: F64, high: F64 }

// Heights are raised by under a billionth of a row, so that an exact half goes up despite rounding.
const lift = 1.0 / 2147483648.0

// Anything beyond reach is off any paper, so it needn't be told apart.
fn Heights.of(rows: Interval) -> Heights {
  limit = F64(reach)
  Heights {
    low: rows.low.to_float().clamp(-limit, limit) + lift,
    high: rows.high.to_float().clamp(-limit, limit) + lift,
  }
}

fn row_below(height: F64) -> Int {
  height.floor().to_int() else panic("a height is within reach")
}

fn nearest_row(height: F64) -> Int { row_below(height + 0.5) }

// Returns the row to ink for a point that's `offset` columns from its column's center. That's the
// nearest, unless a curve no steeper than a diagonal could come here from the column's main row.
// The main row is near enough then, and has to be the only one. A point close to the center gets a
// little more slack, so that a curve which runs along the edge of a row is quickly settled.
fn Heights.row(self, offset: F64, main_row: Int?) -> Int {
  slack = max(offset, 0.25)
  if main_row is some(row) and nearest_row(@low - slack) <= row <= nearest_row(@high + slack) {
    return row
  }

  nearest_row(@high)
}

// A height is known if it's clear which half of which row it's in.
type Value = nothing | known(Heights) | unknown(Heights)

fn Value.of(found: Bounds) -> Value {
  heights = Heights.of(found.value())
  is_clear = row_below(2.0 * heights.low) == row_below(2.0 * heights.high)
  if found.extent is :throughout and is_clear { :known(heights) } else { :unknown(heights) }
}

// What the formula gives at one x, which is `offset` columns from its column's center. It's in
// doubt if the value is unknown, or was only found by a guess.
data Sample { x: Interval, offset: F64, value: Value, is_in_doubt: Bool }

fn Curve.x_at(self, position: Number) -> Interval {
  Interval.from_number(@origin.plus(@step.times(position)))
}

fn distance(a: Number, b: Number) -> F64 { a.minus(b).to_float()?.abs() else F64.infinity() }

// A column's center or edge, or a span's end, may well be just where the curve stops.
fn Curve.sample_exactly(self, position: Number, center: Number) -> Sample {
  x = @x_at(position)
  Reading { bounds, needs_guess } =
    @evaluator.at_or_guess(x, 1, found => Value.of(found) is :known(_))
  value = bounds.map(Value.of) else :nothing
  Sample { x, offset: distance(position, center), value, is_in_doubt: needs_guess }
}

// Returns the sample that's 2^-halvings of the way from one to the other.
fn Curve.sample_between(self, inner: Sample, outer: Sample, halvings: Int) -> Sample {
  step = outer.x.minus(inner.x).middle().scaled(-halvings, :down)
  x = Interval.of(inner.x.middle().plus(step, :down))
  offset = inner.offset + (outer.offset - inner.offset).ldexp(-halvings)
  value = @evaluator.at(x).map(Value.of) else :nothing
  Sample { x, offset, value, is_in_doubt: value is :unknown(_) }
}

fn Sample.row(self, main_row: Int?) -> Int? {
  if @value is :known(heights) { heights.row(@offset, main_row) } else { none }
}

// A part of half a column, from the end that's nearer the center. Its width is in columns.
data Part { inner: Sample, outer: Sample, width: F64, halvings_left: Size, main_row: Int? }

fn Part.has_both_ends_in_doubt(self) -> Bool { @inner.is_in_doubt and @outer.is_in_doubt }

pub type Fate =
  | settled   // Its marks are all the ink that it needs.
  | left_out  // It's too narrow to go on with, so whatever its marks miss is left out.
  | halved

// A part, and what the formula's bounds show about it. The defaults are for one with no value.
pub type Piece {
  part: Part,
  effort: Effort,  // what to use on its halves
  is_unbroken: Bool = true,
  pub readonly rests_on_guesses: Bool = false,
  pub readonly rows: Rows = no_rows,  // all that it could ink, apart from the main row
  pub readonly marks: [Rows; 2] = [no_rows, no_rows],  // what it inks, unless it's halved
  pub readonly fate: Fate = :settled,
}

pub spec fn Piece.halvings_left(self) -> Int { @part.halvings_left }

pub fn Piece.width(self) -> F64 { @part.width }

fn Curve.piece(self, part: Part, effort: Effort) -> Piece {
  found = @evaluator.over(part.inner.x.hull(part.outer.x), effort)
    else return Piece { part, effort }
  is_unbroken = found.extent is not :patchy
  rows = part.possible_rows(Heights.of(found.value()))
  (marks, are_complete) = part.marks(rows, is_unbroken, found.series.slope())

  // A guess is meant for a single point. One at each end may be covering up a whole stretch that
  // has no value.
  rests_on_guesses = found.extent is not :throughout and part.has_both_ends_in_doubt()
  fate = part.fate(are_complete and not rests_on_guesses, is_unbroken, marks)
  Piece { part, effort, is_unbroken, rests_on_guesses, rows, marks, fate }
}

// Returns the rows that a point of the part could be given, if its height is within these.
fn Part.possible_rows(self, heights: Heights) -> Rows {
  Heights { low, high } = heights
  Rows {
    low: Heights { low, high: low }.row(@inner.offset, @main_row),
    high: Heights { low: high, high }.row(@inner.offset, @main_row),
  }
}

// Returns the rows to ink, and whether the part is sure to need no others of those it could have.
fn Part.marks(self, possible: Rows, is_unbroken: Bool, slope: Interval) -> ([Rows; 2], Bool) {
  if is_unbroken and not slope.has_zero() and @crossed_rows() is some(crossed) {
    return ([crossed, no_rows], true)
  }

  ends = @end_rows(is_unbroken)
  (ends, ends.any(marked => marked.overlap(possible) == possible))
}

// A piece that only rises or only falls inks the rows whose middles it crosses, which keeps the
// line thin. One that it crosses just at an end goes to the piece below.
fn Part.crossed_rows(self) -> Rows? {
  (:known(inner), :known(outer)) = (@inner.value, @outer.value) else return none
  ends = Rows.between(row_below(inner.high), row_below(outer.high))
  Rows { low: ends.low + 1, high: ends.high }
}

// Any other piece inks its ends, and if it's unbroken, the rows between them.
fn Part.end_rows(self, is_unbroken: Bool) -> [Rows; 2] {
  (inner, outer) = (@inner.row(@main_row), @outer.row(@main_row))
  if inner is some(a) and outer is some(b) and (is_unbroken or (a - b).abs() <= 1) {
    return [Rows.between(a, b), no_rows]
  }

  [Rows.only(inner), Rows.only(outer)]
}

// A piece is halved down to this many columns, which is 6e-8. An unbroken one with a known end is
// followed much further, so that log(x) goes on down.
const narrowest_break = 1.0 / 16777216.0
const max_halvings = 80

fn Part.fate(self, is_settled: Bool, is_unbroken: Bool, marks: [Rows; 2]) -> Fate {
  if is_settled { return :settled }
  is_followed = is_unbroken and marks.any(marked => not marked.is_empty())
  is_too_narrow = @halvings_left == 0 or (@width <= narrowest_break and not is_followed)
  if is_too_narrow { :left_out } else { :halved }
}

// Returns none unless the piece is to be halved.
pub fn Curve.halves(self, piece: Piece) -> (Piece, Piece)? {
  claim if result is some((first, second)) {
    max(first.halvings_left(), second.halvings_left()) < piece.halvings_left()
  }

  if piece.fate is not :halved { return none }
  Piece { part, effort, .. } = piece
  middle = @sample_between(part.inner, part.outer, 1)
  half = Part { ..part, width: part.width / 2.0, halvings_left: part.halvings_left - 1 }
  var first = @piece(Part { ..half, outer: middle }, effort)
  var second = @piece(Part { ..half, inner: middle }, effort)

  // Closing in on one point makes the halves differ. If they don't, the bounds may be too loose.
  if first.fate is :halved and second.fate is :halved and first.is_unbroken == second.is_unbroken {
    first.effort = @evaluator.raised(effort)
    second.effort = first.effort
  }

  (first, second)
}

pub data Column {
  dots: List<Int> = [],  // the rows of its center, and of the span's ends
  pieces: List<Piece> = [],
  doubtful: Rows = no_rows,  // where its center is, if that can't be worked out
}

// At a hole, the curve just beside it stands in. This many halvings of half a column are under half
// a millionth of one, which is narrower than any detail that has to be drawn.
const halvings_to_hole = 20

// Returns none if the column is outside the span, and then the formula isn't worked out at all.
pub fn Curve.column(self, x: Coordinate) -> Column? {
  center = Number.whole(x)
  nearest = @within_span(center)
  if distance(nearest, center) > 0.5 { return none }

  inner = @sample_exactly(nearest, center)
  var column = Column {}
  if inner.value is :unknown(heights) {
    column.doubtful = Rows { low: nearest_row(heights.low), high: nearest_row(heights.high) }
  }

  for side in [-1, 1] {
    edge = Number.whole(2 * x + side).over(Number.whole(2))
    outer = @sample_exactly(@within_span(edge), center)
    main_row = inner.row(none) else @sample_between(inner, outer, halvings_to_hole).row(none)
    if main_row is some(row) { column.dots.push(row) }
    if outer.offset < 0.5 and outer.row(main_row) is some(row) { column.dots.push(row) }

    width = outer.offset - inner.offset
    part = Part { inner, outer, width, halvings_left: max_halvings, main_row }

    // Other spellings aren't used between two guesses. They could settle that stretch, and leave
    // the guesses' false ink in a graph that would have been refused.
    column.pieces.push(@piece(part, Effort { may_respell: not part.has_both_ends_in_doubt() }))
  }

  column
}

// Returns the rows in which the column's ink is taken to be no steeper than a diagonal. One point
// is enough to judge by: ink that it misjudges is beside a break, or a change from flat to steep.
// That point is an odd fraction off center, where a hole or a slope that just touches 1 is rare.
pub fn Curve.flat_rows(self, x: Coordinate) -> Rows {
  position = @within_span(Number.whole(251).over(Number.whole(1009)).plus_whole(x))
  point = Interval.of(@x_at(position).short_middle())
  found = @evaluator.at_or_guess(point, slope_terms, shows_slope).bounds else return no_rows

  // A diagonal is flat in every column, however its slope was rounded.
  rise = found.series.slope().times(Interval.from_number(@step))
  if rise.minus(interval.within_one).has_zero() {
    Heights { low, high } = Heights.of(found.value())
    Rows { low: row_below(high), high: row_below(low) + 1 }
  } else {
    no_rows
  }
}

// Rounding can hide that 2 - x + x is whole, or that the root of x² - x² is level.
fn shows_slope(found: Bounds) -> Bool {
  found.extent is :throughout and found.series.slope().width().is_finite()
}

fn Curve.within_span(self, position: Number) -> Number {
  Span { from, to } = @columns else return position
  if position.is_less(from) { return from }
  if to.is_less(position) { to } else { position }
}

// Returns the most work that `column` takes. Its center and its two edges may each need a second
// run for a guess, and at a hole each of its two halves needs a point beside the center.
pub fn Curve.column_work(self) -> Int {
  points = 3 * 2 + 2
  points * @evaluator.work_at_point() + 2 * @evaluator.work_over(Effort { may_respell: false })
}

// Returns the work that `halves` takes, for the piece's middle and its two halves.
pub fn Curve.halving_work(self, piece: Piece) -> Int {
  @evaluator.work_at_point() + 2 * @evaluator.work_over(piece.effort)
}
