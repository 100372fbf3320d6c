// What a caller can rely on, as claims about the results of `fit` and `fit_robustly` themselves.

import ./fitting/logistic
import ./fitting/model { are_numbers, by_day, has_emerged, is_enough, is_number }
import ./fitting/robust
import ./fitting/rules
import ./fitting/search { Search }
import ./fitting/trusted { TrustedDays }
import ./seedlings { Curve, Fit, Measurement, fit, fit_robustly }

part fitting/proofs/results, fitting/proofs/robust

pub proof fn company_changes_nothing(
  batch: [List<Measurement>],
  i: Size,
  other: [List<Measurement>],
  j: Size,
  max_steps: Size,
) {
  require i < batch.size, j < other.size, identical(batch[i], other[j])
  claim identical(fit(batch, max_steps)[i], fit(other, max_steps)[j])
}

// A seedling is refused for the first reason that applies, and otherwise it's searched.
pub proof fn refusals_are_exact(batch: [List<Measurement>], i: Size, max_steps: Size) {
  require i < batch.size

  (given, one) = (batch[i], fit(batch, max_steps)[i])
  claim (one is :not_finite(_)) == not are_numbers(given)
  claim (one is :too_little_data) == (are_numbers(given) and not is_enough(given))
  claim (one is :never_emerged)
    == (are_numbers(given) and is_enough(given) and not has_emerged(given))
  claim if one is :not_finite(index) {
    0 <= index < given.size and not is_number(given[index]) and are_numbers(given[..index])
  }

  searched_or_refused(given, max_steps)
}

// A curve comes with its own error on its own seedling, unless no trial could be accepted at all.
pub proof fn attempts_are_truthful(batch: [List<Measurement>], i: Size, max_steps: Size) {
  require i < batch.size

  one = fit(batch, max_steps)[i]
  claim if one.attempt() is some(found) { 0 <= found.steps <= max_steps }
  claim if one.attempt() is some(found) {
    identical(found.squared_error, squared_error(found.curve, by_day(batch[i])))
      or (one is :undetermined(_) and found.squared_error == F64.infinity())
  }

  searched_or_refused(batch[i], max_steps)
}

// Error bars only go with a finite, growing curve that meets the stopping rule on its own seedling.
pub proof fn error_bars_are_earned(batch: [List<Measurement>], i: Size, max_steps: Size) {
  require i < batch.size

  one = fit(batch, max_steps)[i]
  claim if one is :settled(found, errors) {
    there = search_at(found.curve, by_day(batch[i]))
    is_enough(batch[i])
      and there.has_settled()
      and identical(errors, there.review(batch[i].size).errors)
  }

  claim if one is :settled(found, errors) {
    is_growing(found.curve) and are_sizes(errors) and found.squared_error < F64.infinity()
  }

  claim if one is :unsettled(found) { not search_at(found.curve, by_day(batch[i])).has_settled() }

  searched_or_refused(batch[i], max_steps)
}

// Error bars only go with measurements that show the growth, and only those that don't are called
// inconclusive.
pub proof fn error_bars_need_growth(batch: [List<Measurement>], i: Size, max_steps: Size) {
  require i < batch.size

  one = fit(batch, max_steps)[i]
  claim if one is :settled(found, errors) { shows_growth(found.curve, errors, batch[i]) }
  claim if one is :inconclusive(found) {
    review = search_at(found.curve, by_day(batch[i])).review(batch[i].size)
    not shows_growth(found.curve, review.errors, batch[i])
  }

  searched_or_refused(batch[i], max_steps)
}

// A search gets the first mark that applies, so a good fit is never denied its error bars. One that
// could accept no trial has no equations to be judged by, and is undetermined.
pub proof fn marks_are_exact(batch: [List<Measurement>], i: Size, max_steps: Size) {
  require i < batch.size

  one = fit(batch, max_steps)[i]
  claim if one.attempt() is some(found) {
    if found.squared_error == F64.infinity() {
      one is :undetermined(_)
    } else {
      is_first_mark(one, found.curve, by_day(batch[i]))
    }
  }

  searched_or_refused(batch[i], max_steps)
}

// No accepted step makes a fit worse, so nor does a longer search.
pub proof fn more_steps_never_hurt(batch: [List<Measurement>], i: Size, fewer: Size, more: Size) {
  require i < batch.size, fewer <= more
  claim if fit(batch, fewer)[i].attempt() is some(earlier) {
    fit(batch, more)[i].attempt() is some(later) and later.squared_error <= earlier.squared_error
  }

  longer_fit_is_no_worse(batch[i], fewer, more)
}

pub proof fn only_robust_fits_are_erratic(batch: [List<Measurement>], i: Size, max_steps: Size) {
  require i < batch.size
  claim fit(batch, max_steps)[i] is not :erratic(_)

  never_erratic(batch[i], max_steps)
}

pub proof fn company_changes_no_robust_fit(
  batch: [List<Measurement>],
  i: Size,
  other: [List<Measurement>],
  j: Size,
  tolerance: F64,
  max_steps: Size,
  trusted_days: [F64],
) {
  require i < batch.size, j < other.size, identical(batch[i], other[j]), tolerance > 0.0
  claim identical(
    fit_robustly(batch, tolerance, max_steps, trusted_days)[i],
    fit_robustly(other, tolerance, max_steps, trusted_days)[j],
  )
}

// Deleting the readings that were set aside and calling `fit` gives the same result, apart from the
// mark `erratic`.
pub proof fn deleting_gives_the_same_fit(
  batch: [List<Measurement>],
  i: Size,
  cleaned: [List<Measurement>],
  j: Size,
  tolerance: F64,
  max_steps: Size,
  trusted_days: [F64],
) {
  require i < batch.size, j < cleaned.size
  claim if fit_robustly(batch, tolerance, max_steps, trusted_days) returns results {
    if identical(cleaned[j], rules.without(batch[i], results[i].set_aside)) {
      is_same_but_for_erratic(results[i].fit, fit(cleaned, max_steps)[j])
    }
  }

  if fit_robustly(batch, tolerance, max_steps, trusted_days) returns results {
    fit_is_of_what_remains(results[i].fit, results[i].set_aside, batch[i], tolerance, max_steps)
  }
}

// Error bars never rest on a reading that's out of tolerance, and no good reading is thrown away.
pub proof fn readings_are_judged_fairly(
  batch: [List<Measurement>],
  i: Size,
  position: Size,
  tolerance: F64,
  max_steps: Size,
  trusted_days: [F64],
) {
  require i < batch.size, position < batch[i].size

  m = batch[i][position]
  claim if fit_robustly(batch, tolerance, max_steps, trusted_days) returns results {
    one = results[i]
    if one.set_aside.has(position) {
      not is_number(m)
        or (one.fit is :settled(found, _) and not rules.is_within(m, found.curve, tolerance))
    } else {
      is_number(m)
        and if one.fit is :settled(found, _) { rules.is_within(m, found.curve, tolerance) }
    }
  }
}

// A usable reading on a trusted day is never set aside.
pub proof fn trusted_readings_stay(
  batch: [List<Measurement>],
  i: Size,
  position: Size,
  tolerance: F64,
  max_steps: Size,
  trusted_days: [F64],
) {
  require i < batch.size, position < batch[i].size

  m = batch[i][position]
  claim if fit_robustly(batch, tolerance, max_steps, trusted_days) returns results {
    if is_number(m) and rules.is_listed(m.day, trusted_days) {
      not results[i].set_aside.has(position)
    }
  }
}

// A seedling with no usable reading on a trusted day fares as if no day were trusted.
pub proof fn other_days_change_nothing(
  batch: [List<Measurement>],
  i: Size,
  tolerance: F64,
  max_steps: Size,
  trusted_days: [F64],
) {
  require i < batch.size, tolerance > 0.0
  require every m in batch[i] { not (is_number(m) and rules.is_listed(m.day, trusted_days)) }
  claim if fit_robustly(batch, tolerance, max_steps, trusted_days) returns results {
    if fit_robustly(batch, tolerance, max_steps) returns usual { identical(results[i], usual[i]) }
  }

  revise_ignores_other_days(batch[i], tolerance, max_steps, TrustedDays(trusted_days))
}

// A seedling with a lone culprit loses at most one usable reading. If that culprit gives a settled
// fit, it loses exactly one, and gets error bars.
pub proof fn one_bad_reading_costs_no_others(
  batch: [List<Measurement>],
  i: Size,
  culprit: Size,
  tolerance: F64,
  max_steps: Size,
  trusted_days: [F64],
) {
  require i < batch.size

  usable = rules.usable(batch[i])

  require rules.may_have_culprit(usable, tolerance, max_steps), culprit < usable.size
  require rules.is_lone_culprit(usable, culprit, tolerance, max_steps, trusted_days)

  claim if fit_robustly(batch, tolerance, max_steps, trusted_days) returns results {
    blamed = results[i].set_aside.count(position => is_number(batch[i][position]))
    blamed <= 1
      and if model.fit_one(rules.all_but(usable, culprit), max_steps) is :settled(_, _) {
        results[i].fit is :settled(_, _) and blamed == 1
      }
  }

  if fit_robustly(batch, tolerance, max_steps, trusted_days) returns results {
    one = results[i]
    counting_positions(batch[i], one.set_aside, one.fit, tolerance)
    robust.one_reading_goes_at_most(one.fit, usable, culprit, tolerance, max_steps, trusted_days)
  }
}

pub spec fn is_same_but_for_erratic(robust: Fit, usual: Fit) -> Bool {
  :erratic(found) = robust else return identical(robust, usual)
  usual is :settled(same, _) | :inconclusive(same) and identical(same, found)
}

// The sum of the squared distances from a curve to the heights, with floats' rounding.
pub spec fn squared_error(curve: Curve, measurements: [Measurement]) -> F64 {
  last = measurements.last() else return 0.0
  share = logistic.share(logistic.position(last.day, curve.rate, curve.midpoint))
  distance = (-curve.final_height).mul_add(share, last.height)
  distance.mul_add(distance, squared_error(curve, measurements[..measurements.size - 1]))
}

// A search that stands at a curve, with its equations worked out afresh.
pub spec fn search_at(curve: Curve, measurements: [Measurement]) -> Search {
  Search {
    best: curve,
    sums: model.sums_at(curve, measurements, measurements.size),
    trial: curve,
    damping: 0.0,
  }
}

// Whether a fit has the one mark that its curve deserves on these measurements.
pub spec fn is_first_mark(one: Fit, curve: Curve, measurements: [Measurement]) -> Bool {
  require measurements.size >= 4

  there = search_at(curve, measurements)
  review = there.review(measurements.size)
  if not review.is_determined { return one is :undetermined(_) }
  if not there.has_settled() { return one is :unsettled(_) }
  if not is_growing(curve) { return one is :not_growing(_) }
  if not are_sizes(review.errors) { return one is :undetermined(_) }
  if not shows_growth(curve, review.errors, measurements) { return one is :inconclusive(_) }
  one is :settled(_, _)
}

// Whether a seedling was measured at least two standard errors past its midpoint, and its rate is
// known to within a quarter. The measurements may be in any order.
pub spec fn shows_growth(
  curve: Curve,
  errors: seedlings.StandardErrors,
  measurements: [Measurement],
) -> Bool {
  4.0 * errors.rate <= curve.rate
    and any m in measurements { curve.midpoint + 2.0 * errors.midpoint <= m.day }
}

pub spec fn is_growing(curve: Curve) -> Bool {
  0.0 < curve.final_height < F64.infinity()
    and 0.0 < curve.rate < F64.infinity()
    and curve.midpoint.is_finite()
}

pub spec fn are_sizes(errors: seedlings.StandardErrors) -> Bool {
  every error in [errors.final_height, errors.rate, errors.midpoint] {
    0.0 <= error < F64.infinity()
  }
}
