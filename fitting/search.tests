const guess = Curve { final_height: 10.0, rate: 2.0, midpoint: 5.0 }

// Equations with 4 on the diagonal, so that an undamped step adds a quarter of `pull` to the
// height.
fn sums(squared_error: F64, pull: F64) -> Equations<F64> {
  Equations { ..equations.empty(squared_error, 0.0), a: pull, aa: 4.0, bb: 4.0, cc: 4.0 }
}

fn Search.outcome(self, steps: Int, count: Size, last_day: F64 = 10.0) -> Fit {
  @verdict(steps, count, last_day, @review(count))
}

test "a better trial is accepted, and eases the damping" {
  first = begin(guess).advance(sums(9.0, 4.0))
  expect first.best == guess and first.trial.final_height.is_near(11.0, 0.001)

  second = first.advance(sums(8.0, 1.0))
  expect second.best == first.trial and second.damping < first.damping
}

test "a trial that's no better is rejected, and the next step is shorter" {
  first = begin(guess).advance(sums(9.0, 4.0))
  second = first.advance(sums(each(9.0, 9.5, F64.infinity(), F64.nan()), 1.0))
  expect second.best == guess and second.sums == first.sums
  expect guess.final_height < second.trial.final_height < first.trial.final_height
}

test "a trial that isn't finite is rejected, whatever its error" {
  first = begin(guess).advance(sums(9.0, 4.0))
  wild = Search { ..first, trial: Curve { ..guess, rate: F64.infinity() } }
  expect wild.advance(sums(1.0, 0.0)).best == guess
}

test "a search that's always rejected gets stuck, and doesn't pass for settled" {
  var search = begin(guess).advance(sums(9.0, 4.0))
  for _ in 0..13 {
    expect not search.is_stuck()
    search = search.advance(sums(10.0, 0.0))
  }

  expect search.is_stuck() and search.outcome(13, 40) is :unsettled(_)
}

test "error bars are in each parameter's own units" {
  // The noise is sqrt(9 / (4 - 3)), so each unknown's error is 3 / sqrt(4).
  :settled(_, errors) = begin(guess).advance(sums(9.0, 0.0)).outcome(0, 4) else panic("it settled")
  expect errors == StandardErrors { final_height: 1.5, rate: 0.3, midpoint: 0.075 }
}

test "an error bar that overflows isn't reported" {
  slow = Curve { ..guess, rate: 1e-320 }
  expect begin(slow).advance(sums(9.0, 0.0)).outcome(0, 4) is :undetermined(_)
}

test "a fit that's exactly at both limits keeps its error bars" {
  // The rate is 2 ± 0.5, and the midpoint is 5 ± 0.125.
  at_limits = begin(guess).advance(sums(25.0, 0.0))
  expect at_limits.outcome(0, 4, last_day: 5.25) is :settled(_, _)
  expect at_limits.outcome(0, 4, last_day: 5.249999) is :inconclusive(_)
  expect begin(guess).advance(sums(25.000001, 0.0)).outcome(0, 4) is :inconclusive(_)
}
