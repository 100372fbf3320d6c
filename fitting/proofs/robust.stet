// Lemmas for the rule on lone culprits. Most show that a culprit whose fit is settled is the same
// thing as a set of one that qualifies. The last two are for the claims on `fit_robustly` itself.

part of robust

proof fn deleting_the_one_miss(curve: Curve, readings: [Measurement], k: Int, tolerance: F64) {
  require 0 <= k < readings.size, rules.misses_only(curve, readings, k, tolerance)
  claim readings.count(m => not rules.is_within(m, curve, tolerance)) == 1
  claim identical(
    readings.filter(m => rules.is_within(m, curve, tolerance)),
    rules.all_but(readings, k),
  )
}

proof fn finding_the_one_miss(curve: Curve, readings: [Measurement], tolerance: F64) {
  require readings.count(m => not rules.is_within(m, curve, tolerance)) == 1
  claim any k in 0..readings.size { rules.misses_only(curve, readings, k, tolerance) }

  last = readings.size - 1
  if rules.is_within(readings[last], curve, tolerance) {
    finding_the_one_miss(curve, readings[..last], tolerance)
  }
}

proof fn one_blamed_is_culprit(
  fit: Fit,
  readings: [Measurement],
  tolerance: F64,
  max_steps: Size,
  days: [F64],
) {
  require readings.size <= model.longest_list, model.are_numbers(readings)
  require rules.qualifies(fit, readings, tolerance, max_steps),
    rules.keeps_days(fit, readings, tolerance, days)
  require fit is :settled(found, _)
    and readings.count(m => not rules.is_within(m, found.curve, tolerance)) == 1
  claim rules.is_culprits_fit(fit, readings, tolerance, max_steps, days)

  if fit is :settled(found, _) {
    finding_the_one_miss(found.curve, readings, tolerance)
    prove every k in 0..readings.size {
      if rules.misses_only(found.curve, readings, k, tolerance) {
        identical(fit, model.fit_one(rules.all_but(readings, k), max_steps))
          and rules.is_lone_culprit(readings, k, tolerance, max_steps, days)
      }
    } by {
      deleting_the_one_miss(found.curve, readings, k, tolerance)
    }
  }
}

proof fn culprits_fit_qualifies(
  fit: Fit,
  readings: [Measurement],
  tolerance: F64,
  max_steps: Size,
  days: [F64],
) {
  require rules.may_have_culprit(readings, tolerance, max_steps), fit is :settled(_, _)
  require rules.is_culprits_fit(fit, readings, tolerance, max_steps, days)
  claim rules.qualifies(fit, readings, tolerance, max_steps)
  claim rules.keeps_days(fit, readings, tolerance, days)

  if fit is :settled(found, _) {
    prove every k in 0..readings.size {
      if rules.misses_only(found.curve, readings, k, tolerance) {
        readings.count(m => not rules.is_within(m, found.curve, tolerance)) == 1
          and identical(
            readings.filter(m => rules.is_within(m, found.curve, tolerance)),
            rules.all_but(readings, k),
          )
      }
    } by {
      // The readings within tolerance are just those that the culprit's fit was made from.
      deleting_the_one_miss(found.curve, readings, k, tolerance)
    }
  }
}

// Only the days that match a reading matter, so sorting the caller's list changes no culprit.
pub proof fn other_days_make_no_culprits(
  fit: Fit,
  readings: [Measurement],
  tolerance: F64,
  max_steps: Size,
  days: [F64],
  others: [F64],
) {
  require every m in readings {
    rules.is_listed(m.day, days) == rules.is_listed(m.day, others)
  }

  require rules.heeds_culprits(fit, readings, tolerance, max_steps, days)
  claim rules.heeds_culprits(fit, readings, tolerance, max_steps, others)
}

// A seedling with a lone culprit loses one usable reading if it ends up settled, and otherwise
// none.
pub proof fn one_reading_goes_at_most(
  fit: Fit,
  readings: [Measurement],
  culprit: Size,
  tolerance: F64,
  max_steps: Size,
  days: [F64],
) {
  require model.are_numbers(readings),
    rules.may_have_culprit(readings, tolerance, max_steps),
    culprit < readings.size
  require rules.is_lone_culprit(readings, culprit, tolerance, max_steps, days)
  require rules.heeds_culprits(fit, readings, tolerance, max_steps, days)
  claim readings.count(m => not rules.keeps(fit, m, tolerance)) == Int(fit is :settled(_, _))
}
