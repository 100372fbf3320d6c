// Lemmas for the claims on `fit`. They carry the claims on one step of a search through to its end.

part of proved

import ../fitting/equations

// A search's sums are those of its best curve, unless it has yet to accept a trial.
spec fn is_sound(current: Search, measurements: [Measurement]) -> Bool {
  identical(current.sums, equations.empty(F64.infinity(), 0.0))
    or (identical(current.sums, search_at(current.best, measurements).sums)
      and current.sums.squared_error < F64.infinity()
      and current.best.final_height.is_finite()
      and current.best.rate.is_finite()
      and current.best.midpoint.is_finite())
}

// What's true of every fit that comes from a search.
spec fn is_truthful(one: Fit, measurements: [Measurement], max_steps: Size) -> Bool {
  opaque

  require 4 <= measurements.size <= model.longest_list

  found = one.attempt() else return false
  review = search_at(found.curve, measurements).review(measurements.size)
  has_own_bars = if one is :settled(_, errors) { identical(errors, review.errors) }
  has_own_error = identical(found.squared_error, squared_error(found.curve, measurements))
  never_started = one is :undetermined(_) and found.squared_error == F64.infinity()
  has_first_mark =
    found.squared_error < F64.infinity() and is_first_mark(one, found.curve, measurements)

  0 <= found.steps <= max_steps
    and has_own_bars
    and ((has_own_error and has_first_mark) or never_started)
}

proof fn sums_hold_the_error(curve: Curve, measurements: [Measurement], count: Int) {
  require 0 <= count <= measurements.size
  claim identical(
    model.sums_at(curve, measurements, count).squared_error,
    squared_error(curve, measurements[..count]),
  )

  if count > 0 { sums_hold_the_error(curve, measurements, count - 1) }
}

proof fn last_day_is_latest(measurements: [Measurement], day: F64) {
  require measurements.size > 0, model.is_tidy(measurements)
  claim (day <= model.last_day(measurements)) == any m in measurements { day <= m.day }
}

proof fn verdict_is_truthful(
  last: Search,
  measurements: [Measurement],
  steps: Size,
  max_steps: Size,
) {
  require 4 <= measurements.size <= model.longest_list,
    steps <= max_steps,
    model.is_tidy(measurements),
    is_sound(last, measurements)
  claim is_truthful(
    model.verdict(last, steps, measurements.size, model.last_day(measurements)),
    measurements,
    max_steps,
  )

  review = last.review(measurements.size)
  if identical(last.sums, equations.empty(F64.infinity(), 0.0)) {
    // With no trial accepted, the matrix is all zeros, so the fit can only be undetermined.
    prove not review.is_determined
  } else {
    sums_hold_the_error(last.best, measurements, measurements.size)
    last_day_is_latest(measurements, last.best.midpoint + 2.0 * review.errors.midpoint)
    prove identical(review, search_at(last.best, measurements).review(measurements.size))
  }
}

proof fn outcome_is_truthful(
  before: Search,
  measurements: [Measurement],
  steps: Size,
  max_steps: Size,
) {
  require 4 <= measurements.size <= model.longest_list,
    steps <= max_steps,
    model.is_tidy(measurements),
    is_sound(before, measurements)
  decreases max_steps - steps
  claim is_truthful(model.outcome(before, measurements, steps, max_steps), measurements, max_steps)

  after = model.stepped(before, measurements)
  if model.is_over(after, steps, max_steps) {
    verdict_is_truthful(after, measurements, steps, max_steps)
  } else {
    outcome_is_truthful(after, measurements, steps + 1, max_steps)
  }
}

spec fn first_search(given: [Measurement]) -> Search {
  require 4 <= given.size <= model.longest_list

  search.begin(model.guess(by_day(given)))
}

proof fn searched_or_refused(given: [Measurement], max_steps: Size) {
  require given.size <= model.longest_list

  one = model.fit_one(given, max_steps)
  claim if model.refusal(given) is some(mark) {
    identical(one, mark) and one.attempt() is none
  } else {
    is_enough(given) and one.attempt() is not none and is_truthful(one, by_day(given), max_steps)
  }

  if model.refusal(given) is none {
    outcome_is_truthful(first_search(given), by_day(given), 0, max_steps)
  }
}

proof fn never_erratic(given: [Measurement], max_steps: Size) {
  require given.size <= model.longest_list
  claim model.fit_one(given, max_steps) is not :erratic(_)

  searched_or_refused(given, max_steps)
}

spec fn has_error_at_most(one: Fit, squared_error: F64) -> Bool {
  one.attempt() is some(found) and found.squared_error <= squared_error
}

proof fn outcome_is_no_worse(
  before: Search,
  measurements: [Measurement],
  steps: Size,
  max_steps: Size,
) {
  require 4 <= measurements.size <= model.longest_list,
    steps <= max_steps,
    not before.sums.squared_error.is_nan()
  decreases max_steps - steps

  after = model.stepped(before, measurements)
  claim after.sums.squared_error <= before.sums.squared_error
  claim has_error_at_most(
    model.outcome(before, measurements, steps, max_steps),
    after.sums.squared_error,
  )

  if not model.is_over(after, steps, max_steps) {
    outcome_is_no_worse(after, measurements, steps + 1, max_steps)
  }
}

proof fn longer_search_is_no_worse(
  before: Search,
  measurements: [Measurement],
  steps: Size,
  fewer: Size,
  more: Size,
) {
  require 4 <= measurements.size <= model.longest_list,
    steps <= fewer <= more,
    not before.sums.squared_error.is_nan()
  decreases fewer - steps
  claim model.outcome(before, measurements, steps, fewer).attempt() is some(earlier)
    and has_error_at_most(model.outcome(before, measurements, steps, more), earlier.squared_error)

  after = model.stepped(before, measurements)
  outcome_is_no_worse(before, measurements, steps, more)
  if not model.is_over(after, steps, fewer) {
    longer_search_is_no_worse(after, measurements, steps + 1, fewer, more)
  }
}

proof fn longer_fit_is_no_worse(given: [Measurement], fewer: Size, more: Size) {
  require given.size <= model.longest_list, fewer <= more
  claim if model.fit_one(given, fewer).attempt() is some(earlier) {
    has_error_at_most(model.fit_one(given, more), earlier.squared_error)
  }

  if model.refusal(given) is none {
    longer_search_is_no_worse(first_search(given), by_day(given), 0, fewer, more)
  }
}
