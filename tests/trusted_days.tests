// Checks that the readings of trusted days stay, and what else trust does and doesn't change.

import random
import seedlings { BadTolerance, Measurement, RobustFit }
import ../bench/exact { fingerprint }
import ../demo/made_up
import ./alone
import ./figures { final_height, midpoint, rate }
import ./readings {
  any_misread, any_tolerance, days_to_harvest, evenly, misread_bean, pea, sunflower,
}
import ./robust_rules { Call, expect_allowed, is_usable }

test "an empty list changes nothing, and nor do days that match no reading" {
  usual = seedlings.fit_robustly([sunflower], 10.0)[0]
  expect alone.fit_robustly(sunflower, trusted_days: []) == usual
  expect alone.fit_robustly(sunflower, trusted_days: [45.5, F64.nan(), F64.infinity()]) == usual
}

test "a trusted harvest stays, and a frame that reads 0 goes" {
  one = alone.fit_robustly(sunflower, trusted_days: [45.0])
  expect one.set_aside == [8]
  expect final_height(one.fit) == "164.3 ± 1.9" and midpoint(one.fit) == "23.90 ± 0.35"
  expect alone.fit_robustly(sunflower, trusted_days: [45.0, 0.0, 100.0, 45.0]) == one
  expect alone.fit_robustly(sunflower.reversed(), trusted_days: [45.0])
    == RobustFit { fit: one.fit, set_aside: [1] }
}

test "a trusted harvest stays, and a slipped decimal point goes" {
  one = alone.fit_robustly(pea, trusted_days: [45.0])
  expect one.set_aside == [5]
  expect final_height(one.fit) == "145.1 ± 3.1" and rate(one.fit) == "0.241 ± 0.013"
}

test "trust changes nothing for a clean pea" {
  var readings = copy pea
  readings[5].height = 46.8
  one = alone.fit_robustly(readings)
  expect one.set_aside == [] and final_height(one.fit) == "145.0 ± 2.8"
  expect alone.fit_robustly(readings, trusted_days: [45.0]) == one
    and alone.fit_robustly(readings, trusted_days: days_to_harvest) == one
}

test "a NaN is set aside, even on a trusted day" {
  var readings = copy sunflower
  readings[1].height = F64.nan()
  one = alone.fit_robustly(readings, trusted_days: [45.0])
  expect one.set_aside == [1, 8] and final_height(one.fit) == "164.3 ± 2.1"
  expect alone.fit_robustly(readings, trusted_days: [3.0, 45.0]) == one
}

test "a bean with no reading on the trusted day still loses its last one" {
  bean = misread_bean([(27, 893.0)])
  usual = alone.fit_robustly(bean)
  expect usual.set_aside == [9] and final_height(usual.fit) == "90.1 ± 1.1"
  expect seedlings.fit_robustly([sunflower, bean, pea], 10.0, trusted_days: [45.0]) == [
    alone.fit_robustly(sunflower, trusted_days: [45.0]),
    usual,
    alone.fit_robustly(pea, trusted_days: [45.0]),
  ]
}

expect seedlings.fit_robustly([sunflower], 0.0, trusted_days: [45.0]) fails BadTolerance { .. }
expect seedlings.fit_robustly([], 10.0, trusted_days: [45.0]) == []

test "several readings on a trusted day all stay" {
  readings = sunflower + [Measurement { day: 45.0, height: 160.0 }]
  rest = readings[..8] + readings[9..]
  expect alone.fit_robustly(readings, trusted_days: [45.0])
    == RobustFit { fit: alone.fit(rest), set_aside: [8] }
}

test "a trusted reading counts towards the eight that are needed to blame one" {
  expect alone.fit_robustly(copy pea[2..], trusted_days: [45.0]).set_aside == [3]
  expect alone.fit_robustly(copy pea[3..], trusted_days: [45.0]).set_aside == []
}

test "trusted readings that can't both be within tolerance stay, and there are no error bars" {
  var readings = pea + [Measurement { day: 45.0, height: 176.4 }]
  readings[5].height = 46.8
  expect alone.fit_robustly(readings).set_aside == [10]

  :settled(found, _) = alone.fit(readings) else panic("it should settle")
  expect alone.fit_robustly(readings, trusted_days: [45.0])
    == RobustFit { fit: :erratic(found), set_aside: [] }
}

test "a slipped decimal point on a trusted day stays, and there are no error bars" {
  whole = alone.fit(pea)
  expect whole is not :settled(_, _)
  for one in [
    alone.fit_robustly(pea, trusted_days: [15.0]),
    alone.fit_robustly(pea, trusted_days: days_to_harvest),
  ] {
    expect one.set_aside == [] and one.fit.attempt() == whole.attempt()
    expect one.fit is not :settled(_, _)
  }
}

test "trusting day -0 keeps a bad height on day 0" {
  one = alone.fit_robustly(misread_bean([(0, 41.0)]), trusted_days: [-0.0])
  expect one.set_aside == []
  expect one.fit is :erratic(found) and found.curve.final_height.to_fixed(1) == "101.1"
}

test "two bad readings can cost a good harvest, unless it's trusted" {
  camera = [3.2, 5.0, 5.1, 9.4, 16.1, 18.2, 22.6, 34.1, 42.9, 604.0, 73.4, 0.0, 108.0, 124.0]
  readings = evenly(2.0, camera) + [Measurement { day: 45.0, height: 171.9 }]

  usual = alone.fit_robustly(readings)
  expect usual.set_aside == [9, 11, 14] and final_height(usual.fit) == "199.5 ± 14.1"

  one = alone.fit_robustly(readings, trusted_days: [45.0])
  expect one.set_aside == [9, 11] and final_height(one.fit) == "174.4 ± 1.9"
}

// Here the search gets nowhere with day 28 forced into its fits, and tries again without trust.
test "a set that's found without trust is taken if its curve meets the trusted reading" {
  early = [3.5, 0.3, F64.nan(), 64.1, 149.2, 15.6, 156.0, 152.9, 156.2, 157.7, 154.1, 155.0]
  late = [157.4, 158.0, 154.8, 156.1, 156.0, 153.7, 155.3, 0.0, 157.4, 154.2, 153.8, 158.0]
  readings = evenly(7.0, early[..] + late[..])

  one = alone.fit_robustly(readings, trusted_days: [28.0])
  expect one.set_aside == [2, 5, 19] and final_height(one.fit) == "155.7 ± 0.4"
}

// If the search went on to its other starts, it would blame days 12 and 15.
test "the search gives up if a set that's found without trust holds the trusted reading" {
  heights = [2.0, 8.0, 12.0, 51.0, 51.0, 74.0, 114.0, 104.0, 110.0, 108.0, 109.0, 115.0]
  readings = evenly(3.0, heights)

  one = alone.fit_robustly(readings, trusted_days: [9.0])
  expect one.set_aside == [] and one.fit is :erratic(_)
}

test "trusted readings stay, the other rules hold, and other seedlings don't change" (seed: u32) {
  var rng = random.new(seed)
  tolerance = any_tolerance(edit rng)
  batch = List.filled_by(3, _ => any_misread(edit rng))
  share = [0.05, 0.3, 1.0][rng.below(3)]
  var days = (batch[0] + batch[1]).map(m => m.day).filter(_ => rng.chance(share))
  rng.shuffle(edit days)

  for i, one in seedlings.fit_robustly(batch, tolerance, trusted_days: days) {
    given = batch[i]
    expect_allowed(one, given, Call { tolerance, trusted_days: days })
    expect not one.set_aside.any(k => is_usable(given[k]) and days.has(given[k].day))
    if not given.any(m => is_usable(m) and days.has(m.day)) {
      usual = seedlings.fit_robustly([given], tolerance)[0]
      expect fingerprint(one.fit) == fingerprint(usual.fit) and one.set_aside == usual.set_aside
    }
  }
}

test "as many seedlings settle with their harvest trusted, and those that had lost it are mended" {
  set_time_limit(120s)
  slips = each(1, 2)
  var rng = random.new(3)
  truths = List.filled_by(1000, _ => made_up.curve(edit rng))
  batch = truths.map(truth => {
    var readings = made_up.measure_to_harvest(edit rng, truth, 2.0)
    for _ in 0..slips {
      made_up.slip_decimal_point(edit rng, edit readings[..made_up.camera_days])
    }

    readings
  })

  before = seedlings.fit_robustly(batch, 10.0)
  after = seedlings.fit_robustly(batch, 10.0, trusted_days: [made_up.harvest_day])
  expect not after.any(one => one.set_aside.has(made_up.camera_days))
  expect after.count(one => one.fit is :settled(_, _))
    >= before.count(one => one.fit is :settled(_, _))

  var blamed = 0, mended = 0
  for i, truth in truths {
    if not before[i].set_aside.has(made_up.camera_days) { continue }
    blamed += 1
    :settled(found, _) = after[i].fit else continue
    mended += Int(found.curve.final_height.is_near(truth.final_height, 6.0))  // Thrice the noise.
  }

  expect if slips == 1 { blamed == 0 } else { blamed >= 40 and 100 * mended >= 95 * blamed }
}
