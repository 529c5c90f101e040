// Finds a formula's bounds, at a point or over a range. The formula is compiled three ways, and
// this is the only place that chooses among them.
import ./bounds { Bounds }
import ./formula { Formula }
import ./interval { Interval }
import ./program { Program }
import ./series

pub type Evaluator {
  // The formula as it was written, which only guesses about parts with no x. It's always tried
  // first.
  plain: Program,

  // This guesses about parts with x too, so that sqrt(0.09 - x²) has a value at 0.3. It's for a
  // point that the plain program leaves in doubt, and never for a range.
  guessing: Program,

  // This has closer bounds where huge values cancel, but takes more work. It's for a range where
  // the plain program's bounds have turned out to be loose.
  respelled: Program,
}

pub fn Evaluator.new(formula: Formula) -> Evaluator {
  plain = Program.new(formula)
  Evaluator {
    plain,
    guessing: Program.new(formula, guesses_at_x: true),
    respelled: plain.respelled(max_respelled_steps),
  }
}

pub fn Evaluator.at(self, x: Interval) -> Bounds? { @plain.bounds(x, 1) }

// The bounds are none if there's no value.
pub data Reading { bounds: Bounds?, needs_guess: Bool }

// Guesses, unless the plain program shows that there's no value, or finds one whose bounds are
// clear enough for the caller.
pub fn Evaluator.at_or_guess(
  self,
  x: Interval,
  terms: Size,
  is_clear: fn(Bounds) -> Bool,
) -> Reading {
  bounds = @plain.bounds(x, terms)
  if bounds is some(found) and not is_clear(found) {
    return Reading { bounds: @guessing.bounds(x, terms), needs_guess: true }
  }

  Reading { bounds, needs_guess: false }
}

// How hard to try over a range. `terms` is how many of the formula's series to work out.
pub data Effort { terms: Size = slope_terms, may_respell: Bool }

// It takes this many terms to bound the slope as well as the value.
pub const slope_terms = 2

pub fn Evaluator.over(self, range: Interval, effort: Effort) -> Bounds? {
  @program_for(effort).bounds(range, effort.terms)
}

fn Evaluator.program_for(self, effort: Effort) -> read Program {
  if effort.terms > slope_terms and effort.may_respell { @respelled } else { @plain }
}

// Work grows with the square of the terms, so they're added a few at a time, and five raises reach
// `series.max_terms`. Another step would take other work, and so change which graphs are refused.
const terms_per_raise = 3

// A very long formula gets fewer terms, so that one run's bounds take no more than about 3 MB.
const max_total_terms = 10_000

// The respelled program is the longer one, but it gets as many terms as the plain one does. So
// respelling is given up once there'd be no room for the most terms that any formula gets.
pub const max_respelled_steps = max_total_terms / series.max_terms

// Returns what to try next, where this effort's bounds were too loose.
pub fn Evaluator.raised(self, effort: Effort) -> Effort {
  most = (max_total_terms / @plain.size()).clamp(slope_terms, series.max_terms)
  Effort { ..effort, terms: min(effort.terms + terms_per_raise, most) }
}

// These return about how much work one run takes. A guessing run is counted as a plain one.
pub fn Evaluator.work_at_point(self) -> Int { @plain.work(1) }

pub fn Evaluator.work_over(self, effort: Effort) -> Int { @program_for(effort).work(effort.terms) }
