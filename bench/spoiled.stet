// Times `fit_robustly` against `fit` on whole seasons, clean and spoiled, and on one very long
// seedling, with and without trusted days. It fails if too few are rescued, if a trusted reading is
// set aside, if a lone culprit costs others, or if a result isn't the fit of what was kept.

import random
import seedlings { Curve, Measurement, RobustFit }
import ../demo/made_up
import ./coverage { Coverage }
import ./exact { fingerprint }

const tolerance = 10.0

// Returns the results, and prints the best time of several runs of each call.
fn timed(name: Str, batch: [List<Measurement>], trusted_days: [F64] = []) -> List<RobustFit> {
  var results = List<RobustFit>(), usual = 24h, robust = 24h, settled = 0
  for _ in 0..10 {
    start = Clock.monotonic()
    fits = seedlings.fit(batch)
    middle = Clock.monotonic()
    results = seedlings.fit_robustly(batch, tolerance, trusted_days: trusted_days)
    (usual, robust) = (min(usual, middle - start), min(robust, Clock.monotonic() - middle))
    settled = fits.count(fit => fit is :settled(_, _))
  }

  rescued = results.count(one => one.fit is :settled(_, _))
  Console.print("{name}: {rescued} settle in {robust}, where fit settles {settled} in {usual}")
  results
}

// Whether each result is the fit of the readings that were kept, which are those within tolerance.
fn are_consistent(results: [RobustFit], batch: [List<Measurement>]) -> Bool {
  for i, one in results {
    :settled(found, _) = one.fit else continue
    var kept = List<Measurement>(), others = List<Int>()
    for position, m in batch[i] {
      is_within = (m.height - found.curve.height_at(m.day)).abs() <= tolerance
      if is_within { kept.push(m) } else { others.push(position) }
    }

    if others != one.set_aside or fingerprint(seedlings.fit([kept])[0]) != fingerprint(one.fit) {
      Log.line("seedling {i} doesn't have the fit of its readings that are within tolerance")
      return false
    }
  }

  true
}

// Whether 99% settled, with bars that hold the truth about two times in three.
fn are_trustworthy(results: [RobustFit], truths: [Curve]) -> Bool {
  Coverage { settled, hits } = Coverage(results.map(one => one.fit), truths)
  percents = hits.map(count => 100 * count / truths.size)
  Console.print("  their bars hold the truth {percents} times in 100")
  100 * settled >= 99 * truths.size and percents.all(percent => 64 <= percent <= 70)
}

fn rescues_season(name: Str, spoil: fn(edit random.Rng, edit List<Measurement>)) -> Bool {
  var rng = random.new(2027)
  truths = List.filled_by(50_000, _ => made_up.curve(edit rng))
  season = truths.map(truth => {
    var readings = made_up.measure(edit rng, truth, 2.0)
    spoil(edit rng, edit readings)
    readings
  })

  results = timed(name, season)
  are_trustworthy(results, truths) and are_consistent(results, season)
}

// A slip may fall on a trusted day too, where it costs the search the most.
fn keeps_trusted(
  name: Str,
  trusted_days: [F64],
  measure: fn(edit random.Rng, Curve, F64) -> List<Measurement>,
) -> Bool {
  var rng = random.new(2027)
  season = List.filled_by(50_000, _ => {
    truth = made_up.curve(edit rng)
    var readings = measure(edit rng, truth, 2.0)
    for edit m in readings { m.day = m.day.floor() }
    made_up.slip_decimal_point(edit rng, edit readings[..readings.size - 1])
    readings
  })

  before = timed("{name}, with no day trusted", season)
  after = timed("{name}, with {trusted_days} trusted", season, trusted_days)

  // Trust should cost hardly any seedling its bars, unless they came from blaming a trusted
  // reading.
  var lost = 0
  for i, readings in season {
    if blames_trusted(after[i], readings, trusted_days) { return false }
    if blames_trusted(before[i], readings, trusted_days) { continue }
    lost += Int(before[i].fit is :settled(_, _) and after[i].fit is not :settled(_, _))
  }

  1000 * lost <= season.size and are_consistent(after, season)
}

fn blames_trusted(one: RobustFit, readings: [Measurement], trusted_days: [F64]) -> Bool {
  one.set_aside.any(position => trusted_days.has(readings[position].day))
}

// These seedlings are the longest that the rule on lone culprits covers. A camera reads each 195
// times in its first week, with one blip, and then a ruler takes over.
fn blames_one_blip() -> Bool {
  var rng = random.new(2027)
  days = List.filled_by(195, i => F64(i) / 28.0) + [14.0, 21.0, 28.0, 35.0, 42.0]
  blip = 48
  season = List.filled_by(2000, _ => {
    truth = made_up.curve(edit rng)
    var readings = days.map(day => {
      Measurement { day, height: truth.height_at(day) + 2.0 * rng.normal() }
    })

    readings[blip].height += 20.0
    readings
  })

  results = timed("200 readings with a blip", season)
  mended = seedlings.fit(season.map(readings => readings[..blip] + readings[blip + 1..]))
  var culprits = 0
  for i, readings in season {
    :settled(found, _) = mended[i] else continue
    outside = readings.filter(m => (m.height - found.curve.height_at(m.day)).abs() > tolerance)
    if outside != [readings[blip]] { continue }

    culprits += 1
    if results[i].set_aside != [blip] {
      Log.line("seedling {i} lost {results[i].set_aside}, where the blip is a lone culprit")
      return false
    }
  }

  10 * culprits >= 9 * season.size and are_consistent(results, season)
}

fn rescues_long_seedling() -> Bool {
  var rng = random.new(1)
  truth = made_up.curve(edit rng)
  batch = [
    List.filled_by(100_000, _ => {
      day = F64(made_up.days_in_season) * rng.float()
      height = truth.height_at(day) + 2.0 * rng.normal()
      bad_heights = [0.0, 10.0 * height, 1e300]
      Measurement { day, height: if rng.chance(0.05) { bad_heights[rng.below(3)] } else { height } }
    }),
  ]

  good_days = batch[0].filter(m => m.height.is_near(truth.height_at(m.day), 4.0)).map(m => m.day)
  usual = timed("100,000 readings", batch)
  trusting = timed("100,000 readings, most of them trusted", batch, good_days)
  [usual, trusting].all(results => {
    results[0].fit is :settled(found, errors)
      and found.curve.final_height.is_near(truth.final_height, 5.0 * errors.final_height)
      and are_consistent(results, batch)
  })
}

fn main() -> u8 {
  is_good = rescues_season("clean", (edit _rng, edit _readings) => {})
    and rescues_season("slipped decimal points", (edit rng, edit readings) => {
      made_up.slip_decimal_point(edit rng, edit readings)
    })
    and rescues_season("slipped on the last day", (edit _rng, edit readings) => {
      readings[readings.size - 1].height *= 10.0
    })
    and rescues_season("dropped frames", (edit rng, edit readings) => {
      made_up.drop_frames(edit rng, edit readings)
    })
    and keeps_trusted(
      "twenty days and a harvest",
      [made_up.harvest_day],
      made_up.measure_to_harvest,
    )
    and keeps_trusted("forty days", [10.0, 20.0, 30.0], made_up.measure)
    and blames_one_blip()
    and rescues_long_seedling()

  if is_good { 0 } else { 1 }
}
