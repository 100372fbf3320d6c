// What a caller can rely on from `fit_robustly`.

part of proved

pub proof fn company_changes_no_robust_fit(
  batch: [List<Measurement>],
  i: Size,
  other: [List<Measurement>],
  j: Size,
  tolerance: F64,
  max_steps: Size,
  trusted_days: [F64],
) {
  require i < batch.size, j < other.size, identical(batch[i], other[j]), tolerance > 0.0
  claim identical(
    fit_robustly(batch, tolerance, max_steps, trusted_days)[i],
    fit_robustly(other, tolerance, max_steps, trusted_days)[j],
  )
}

// Deleting the readings that were set aside and calling `fit` gives the same result, apart from the
// mark `erratic`.
pub proof fn deleting_gives_the_same_fit(
  batch: [List<Measurement>],
  i: Size,
  cleaned: [List<Measurement>],
  j: Size,
  tolerance: F64,
  max_steps: Size,
  trusted_days: [F64],
) {
  require i < batch.size, j < cleaned.size
  claim if fit_robustly(batch, tolerance, max_steps, trusted_days) returns results {
    if identical(cleaned[j], rules.without(batch[i], results[i].set_aside)) {
      is_same_but_for_erratic(results[i].fit, fit(cleaned, max_steps)[j])
    }
  }

  if fit_robustly(batch, tolerance, max_steps, trusted_days) returns results {
    fit_is_of_what_remains(results[i].fit, results[i].set_aside, batch[i], tolerance, max_steps)
  }
}

// Error bars never rest on a reading that's out of tolerance, and no good reading is thrown away.
pub proof fn readings_are_judged_fairly(
  batch: [List<Measurement>],
  i: Size,
  position: Size,
  tolerance: F64,
  max_steps: Size,
  trusted_days: [F64],
) {
  require i < batch.size, position < batch[i].size

  m = batch[i][position]
  claim if fit_robustly(batch, tolerance, max_steps, trusted_days) returns results {
    one = results[i]
    if one.set_aside.has(position) {
      not is_number(m)
        or (one.fit is :settled(found, _) and not rules.is_within(m, found.curve, tolerance))
    } else {
      is_number(m)
        and if one.fit is :settled(found, _) { rules.is_within(m, found.curve, tolerance) }
    }
  }
}

// A usable reading on a trusted day is never set aside.
pub proof fn trusted_readings_stay(
  batch: [List<Measurement>],
  i: Size,
  position: Size,
  tolerance: F64,
  max_steps: Size,
  trusted_days: [F64],
) {
  require i < batch.size, position < batch[i].size

  m = batch[i][position]
  claim if fit_robustly(batch, tolerance, max_steps, trusted_days) returns results {
    if is_number(m) and rules.is_listed(m.day, trusted_days) {
      not results[i].set_aside.has(position)
    }
  }
}

// A seedling with no usable reading on a trusted day fares as if no day were trusted.
pub proof fn other_days_change_nothing(
  batch: [List<Measurement>],
  i: Size,
  tolerance: F64,
  max_steps: Size,
  trusted_days: [F64],
) {
  require i < batch.size, tolerance > 0.0
  require every m in batch[i] { not (is_number(m) and rules.is_listed(m.day, trusted_days)) }
  claim if fit_robustly(batch, tolerance, max_steps, trusted_days) returns results {
    if fit_robustly(batch, tolerance, max_steps) returns usual { identical(results[i], usual[i]) }
  }

  revise_ignores_other_days(batch[i], tolerance, max_steps, TrustedDays(trusted_days))
}

// A seedling with a lone culprit loses at most one usable reading. If that culprit gives a settled
// fit, it loses exactly one, and gets error bars.
pub proof fn one_bad_reading_costs_no_others(
  batch: [List<Measurement>],
  i: Size,
  culprit: Size,
  tolerance: F64,
  max_steps: Size,
  trusted_days: [F64],
) {
  require i < batch.size

  usable = rules.usable(batch[i])

  require rules.may_have_culprit(usable, tolerance, max_steps), culprit < usable.size
  require rules.is_lone_culprit(usable, culprit, tolerance, max_steps, trusted_days)

  claim if fit_robustly(batch, tolerance, max_steps, trusted_days) returns results {
    blamed = results[i].set_aside.count(position => is_number(batch[i][position]))
    blamed <= 1
      and if model.fit_one(rules.all_but(usable, culprit), max_steps) is :settled(_, _) {
        results[i].fit is :settled(_, _) and blamed == 1
      }
  }

  if fit_robustly(batch, tolerance, max_steps, trusted_days) returns results {
    one = results[i]
    counting_positions(batch[i], one.set_aside, one.fit, tolerance)
    robust.one_reading_goes_at_most(one.fit, usable, culprit, tolerance, max_steps, trusted_days)
  }
}
