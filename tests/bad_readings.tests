// Checks `fit_robustly` against its rules, and counts how many spoiled seedlings it rescues.

import random
import seedlings { Curve, Measurement, RobustFit }
import ../bench/coverage { Coverage }
import ../bench/exact { fingerprint }
import ../demo/made_up
import ./alone
import ./readings { any_misread, any_tolerance, on_curve }
import ./robust_rules { Call, expect_allowed, is_usable }

test "trusted readings stay, the other rules hold, and other seedlings don't change" (seed: u32) {
  var rng = random.new(seed)
  tolerance = any_tolerance(edit rng)
  batch = List.filled_by(3, _ => any_misread(edit rng))
  share = [0.05, 0.3, 1.0][rng.below(3)]
  var days = (batch[0] + batch[1]).map(m => m.day).filter(_ => rng.chance(share))
  rng.shuffle(edit days)

  for i, one in seedlings.fit_robustly(batch, tolerance, trusted_days: days) {
    given = batch[i]
    expect_allowed(one, given, Call { tolerance, trusted_days: days })
    expect not one.set_aside.any(k => is_usable(given[k]) and days.has(given[k].day))
    if not given.any(m => is_usable(m) and days.has(m.day)) {
      usual = seedlings.fit_robustly([given], tolerance)[0]
      expect fingerprint(one.fit) == fingerprint(usual.fit) and one.set_aside == usual.set_aside
    }
  }
}

// The days of a season that's even, cut short, bunched into visits, or starts under a camera.
fn any_days(edit rng: random.Rng) -> List<F64> {
  count = 8 + rng.below(17)
  match rng.below(4) {
    0 => List.filled_by(count, i => F64(7 * i))
    1 => List.filled_by(count, i => F64(i + 20 - count))
    2 => List.filled_by(count, i => F64(7 + 7 * (5 * i / count)))
    else => List.filled_by(count, i => 0.5 * F64(i)) + [14.0, 21.0, 28.0, 35.0, 42.0]
  }
}

// A healthy seedling with one bad reading, which may be shuffled, and may have a NaN too.
fn misread_once(edit rng: random.Rng) -> List<Measurement> {
  truth = made_up.curve(edit rng)
  var readings = any_days(edit rng).map(day => {
    Measurement { day, height: truth.height_at(day) + 2.0 * rng.normal() }
  })

  edit bad = readings[rng.below(readings.size)]
  bad.height = [0.0, 10.0 * bad.height, bad.height + 20.0][rng.below(3)]
  if rng.chance(0.2) { readings.push(Measurement { day: 1.0, height: F64.nan() }) }
  if rng.chance(0.5) { rng.shuffle(edit readings) }
  readings
}

test "a lone culprit costs no other reading, on any schedule and with any trust" (seed: u32) {
  var rng = random.new(seed)
  batch = List.filled_by(10, _ => misread_once(edit rng))
  days = [14.0, 21.0, 35.0, 42.0].filter(_ => rng.chance(0.3))
  for i, one in seedlings.fit_robustly(batch, 10.0, trusted_days: days) {
    expect_allowed(one, batch[i], Call { tolerance: 10.0, trusted_days: days })
  }
}

test "a seedling's result and positions are the same alone as in any company" {
  var rng = random.new(1)
  batch = List.filled_by(100, _ => any_misread(edit rng))
  together = seedlings.fit_robustly(batch, 10.0)
  reversed = seedlings.fit_robustly(batch.reversed(), 10.0).reversed()

  for i, given in batch {
    expected = alone.fit_robustly(given)
    for one in [together[i], reversed[i]] {
      expect fingerprint(one.fit) == fingerprint(expected.fit)
        and one.set_aside == expected.set_aside
    }
  }
}

// A healthy seedling with no noise, whose readings are spread over the season.
fn exact_readings(count: Size) -> List<Measurement> {
  truth = Curve { final_height: 100.0, rate: 0.25, midpoint: 18.0 }
  on_curve(truth, List.filled_by(count, i => 40.0 * F64(i) / F64(count)))
}

test "one reading in five can be set aside, rounded down, and no more" {
  count = each(8, 9, 10, 14, 15, 39, 40, 41, 200)
  var readings = exact_readings(count), bad = List.filled_by(count, i => i)
  var rng = random.new(count)
  rng.shuffle(edit bad)

  for i in bad[..count / 5] { readings[i].height = 1e300 }
  one = alone.fit_robustly(readings)
  expect one.fit is :settled(_, _) and one.set_aside == bad[..count / 5].sorted()

  readings[bad[count / 5]].height = 1e300
  expect alone.fit_robustly(readings).set_aside == []
}

test "a week of bad frames is set aside, wherever it falls and in any order" {
  (first, height) = (each(0..34), each(-50.0, 1000.0))
  var readings = exact_readings(40), rng = random.new(first)
  for edit m in readings[first..first + 7] { m.height = height }
  rng.shuffle(edit readings)

  one = alone.fit_robustly(readings)
  expect one.fit is :settled(_, _)
  expect one.set_aside == List.filled_by(40, i => i).filter(i => readings[i].height == height)
}

// Spoils each of many healthy seedlings. Nearly all have to settle, with honest error bars.
fn expect_rescued(spoil: fn(edit random.Rng, edit List<Measurement>)) {
  var rng = random.new(1)
  truths = List.filled_by(1000, _ => made_up.curve(edit rng))
  batch = truths.map(truth => {
    var readings = made_up.measure(edit rng, truth, 2.0)
    spoil(edit rng, edit readings)
    readings
  })

  fits = seedlings.fit_robustly(batch, 10.0).map(one => one.fit)
  Coverage { settled, hits } = Coverage(fits, truths)
  expect settled >= 990

  // Student's t gives about 676 of 1,000, with a deviation of 15.
  for count in hits { expect 630 <= count <= 720 }
}

test "seedlings with a slipped decimal point settle, with bars that hold the truth" {
  expect_rescued((edit rng, edit readings) => made_up.slip_decimal_point(edit rng, edit readings))
}

test "seedlings whose last height slipped settle, with bars that hold the truth" {
  expect_rescued((edit _rng, edit readings) => { readings[readings.size - 1].height *= 10.0 })
}

test "seedlings with dropped frames settle, with bars that hold the truth" {
  expect_rescued((edit rng, edit readings) => made_up.drop_frames(edit rng, edit readings))
}

test "seedlings whose camera failed for the last eight days settle, with bars that hold the truth" {
  expect_rescued((edit _rng, edit readings) => {
    for edit m in readings[readings.size - 8..] { m.height = 0.0 }
  })
}

test "as many seedlings settle with their harvest trusted, and those that had lost it are mended" {
  set_time_limit(120s)
  slips = each(1, 2)
  var rng = random.new(3)
  truths = List.filled_by(1000, _ => made_up.curve(edit rng))
  batch = truths.map(truth => {
    var readings = made_up.measure_to_harvest(edit rng, truth, 2.0)
    for _ in 0..slips {
      made_up.slip_decimal_point(edit rng, edit readings[..made_up.camera_days])
    }

    readings
  })

  before = seedlings.fit_robustly(batch, 10.0)
  after = seedlings.fit_robustly(batch, 10.0, trusted_days: [made_up.harvest_day])
  expect not after.any(one => one.set_aside.has(made_up.camera_days))
  expect after.count(one => one.fit is :settled(_, _))
    >= before.count(one => one.fit is :settled(_, _))

  var blamed = 0, mended = 0
  for i, truth in truths {
    if not before[i].set_aside.has(made_up.camera_days) { continue }
    blamed += 1
    :settled(found, _) = after[i].fit else continue
    mended += Int(found.curve.final_height.is_near(truth.final_height, 6.0))  // Thrice the noise.
  }

  expect if slips == 1 { blamed == 0 } else { blamed >= 40 and 100 * mended >= 95 * blamed }
}

test "five times the noise touches no clean seedling" {
  var rng = random.new(2)
  batch = List.filled_by(4000, _ => {
    truth = made_up.curve(edit rng)
    made_up.measure(edit rng, truth, 2.0)
  })

  untouched = seedlings.fit(batch).map(fit => RobustFit { fit, set_aside: [] })
  expect seedlings.fit_robustly(batch, 10.0) == untouched
}
