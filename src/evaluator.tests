import ./formula
import ./helpers { exact }

fn evaluator_of(text: Str) -> Evaluator { Evaluator.new(formula.parse(text, 1)) }

test "a guess is only made where the plain program leaves a doubt" {
  (text, needs_guess, has_value) = each(
    ("sqrt(1-x^2)", false, true),
    ("sqrt(-x)", false, false),
    ("sqrt(0.09-x^2)", true, true),
    ("1/(x-0.3)", true, false),
  )
  x = Interval.from_number(exact("0.3"))
  reading = evaluator_of(text).at_or_guess(x, 1, found => found.extent is :throughout)
  expect (reading.needs_guess, reading.bounds is not none) == (needs_guess, has_value)
}

test "a long sum of poles is only respelled if there's room for all the terms that it gets" {
  count = each(1, 20, 40, 120)
  evaluator = evaluator_of(List.filled_by(count, n => "1/(x-{n})^2").join("+"))
  var effort = Effort { may_respell: true }
  for _ in 0..series.max_terms { effort = evaluator.raised(effort) }

  expect effort.terms > slope_terms
  expect effort.terms * evaluator.program_for(effort).size() <= max_total_terms
}
