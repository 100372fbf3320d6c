// Checks `fit_robustly` on batches that are too large for the tests. It stops at the first check
// that fails, and says which season that was and what went wrong.

import seedlings { Curve, Measurement, RobustFit }
import ./coverage { Coverage }
import ./exact { fingerprint }
import ./seasons { Season, blip_position, tolerance }

data FailedCheck { season: Text, problem: Text }

FailedCheck is Shown {
  fn text(self) -> Text { "{@season}: {@problem}" }
}

fn check(season: Season, holds: Bool, problem: Str) {
  if not holds { fail FailedCheck { season: season.name, problem } }
}

fn is_within(m: Measurement, curve: Curve) -> Bool {
  (m.height - curve.height_at(m.day)).abs() <= tolerance
}

// Each settled result is the fit of the readings that were kept, which are those within tolerance.
fn check_kept_readings(season: Season, results: [RobustFit]) {
  for i, one in results {
    :settled(found, _) = one.fit else continue
    var kept = List<Measurement>(), others = List<Int>()
    for position, m in season.batch[i] {
      if is_within(m, found.curve) { kept.push(m) } else { others.push(position) }
    }

    check(season, others == one.set_aside, "seedling {i} didn't lose just those out of tolerance")
    is_same = fingerprint(seedlings.fit([kept])[0]) == fingerprint(one.fit)
    check(season, is_same, "seedling {i} doesn't have the fit of the readings that it kept")
  }
}

// At least 99% settle, with bars that hold the truth about two times in three.
fn check_rescue_rate(season: Season) {
  results = seedlings.fit_robustly(season.batch, tolerance)
  Coverage { settled, hits } = Coverage(results.map(one => one.fit), season.truths)
  count = season.batch.size
  check(season, 100 * settled >= 99 * count, "only {settled} of {count} settled")

  percents = hits.map(held => 100 * held / count)
  is_honest = percents.all(percent => 64 <= percent <= 70)
  check(season, is_honest, "the bars hold the truth {percents} times in 100")
  check_kept_readings(season, results)
}

// Trusted readings stay. That costs hardly any seedling its bars, unless they came from blaming
// one.
fn check_trust(season: Season) {
  before = seedlings.fit_robustly(season.batch, tolerance)
  after = seedlings.fit_robustly(season.batch, tolerance, trusted_days: season.trusted_days)

  var lost = 0
  for i, readings in season.batch {
    is_blamed = blames_trusted(after[i], readings, season.trusted_days)
    check(season, not is_blamed, "seedling {i} lost a trusted reading")
    if blames_trusted(before[i], readings, season.trusted_days) { continue }
    lost += Int(before[i].fit is :settled(_, _) and after[i].fit is not :settled(_, _))
  }

  check(season, 1000 * lost <= season.batch.size, "trust cost {lost} seedlings their bars")
  check_kept_readings(season, after)
}

fn blames_trusted(one: RobustFit, readings: [Measurement], trusted_days: [F64]) -> Bool {
  one.set_aside.any(position => trusted_days.has(readings[position].day))
}

// Wherever the blip is a lone culprit that gives a settled fit, it goes by itself.
fn check_lone_culprits(season: Season) {
  results = seedlings.fit_robustly(season.batch, tolerance)
  mended = seedlings.fit(season.batch.map(all => all[..blip_position] + all[blip_position + 1..]))

  var culprits = 0
  for i, readings in season.batch {
    :settled(found, _) = mended[i] else continue
    if readings.filter(m => not is_within(m, found.curve)) != [readings[blip_position]] { continue }

    culprits += 1
    lost = results[i].set_aside
    check(season, lost == [blip_position], "seedling {i} lost {lost}, and not just its blip")
  }

  // Otherwise the loop above shows little.
  check(season, 10 * culprits >= 9 * season.batch.size, "only {culprits} blips are lone culprits")
  check_kept_readings(season, results)
}

// The seedling settles near the truth, with or without trust.
fn check_long_seedling(season: Season) {
  for days in [List<F64>(), season.trusted_days] {
    results = seedlings.fit_robustly(season.batch, tolerance, trusted_days: days)
    fit = results[0].fit
    is_near = fit is :settled(found, errors)
      and found.curve.final_height.is_near(season.truths[0].final_height, 5.0 * errors.final_height)
    check(season, is_near, "with {days.size} days trusted, it's {fit}")
    check_kept_readings(season, results)
  }
}

fn main() {
  for season in seasons.daily() { check_rescue_rate(season) }
  for season in seasons.with_trusted_days() { check_trust(season) }
  check_lone_culprits(seasons.with_blips())
  check_long_seedling(seasons.one_long_seedling())
}
