// Checks the rule on lone culprits: one bad reading costs a seedling no good ones, even on
// schedules where it easily could.

import random
import seedlings { Measurement, RobustFit }
import ../demo/made_up
import ./alone
import ./figures { final_height, midpoint, rate }
import ./readings { bean, evenly, misread_bean, pea, sunflower }
import ./robust_rules { Call, expect_allowed }

test "a last height that's far too large is set aside, wherever it comes in the list" {
  readings = misread_bean([(27, each(893.0, 1e300))])
  one = alone.fit_robustly(readings)
  expect one == RobustFit { fit: alone.fit(copy bean[..9]), set_aside: [9] }
  expect final_height(one.fit) == "90.1 ± 1.1" and rate(one.fit) == "0.297 ± 0.009"
  expect alone.fit_robustly(readings.reversed()) == RobustFit { fit: one.fit, set_aside: [0] }
}

expect alone.fit(misread_bean([(27, 893.0)])) is :unsettled(found)
  and found.curve.final_height > 30_000.0

test "a frame that reads 0 is set aside" {
  one = alone.fit_robustly(misread_bean([(15, 0.0)]))
  expect one.set_aside == [5] and final_height(one.fit) == "90.7 ± 0.8"
}

test "a mistyped height in mid-growth is set aside" {
  one = alone.fit_robustly(misread_bean([(12, 120.0)]))
  expect one.set_aside == [4] and final_height(one.fit) == "90.4 ± 0.8"
}

test "a bad first height is set aside" {
  one = alone.fit_robustly(misread_bean([(0, 41.0)]))
  expect one.set_aside == [0] and final_height(one.fit) == "90.5 ± 0.8"
}

test "one bad reading doesn't cost a harvest, even if that isn't trusted" {
  one = alone.fit_robustly(sunflower)
  expect one.set_aside == [8] and final_height(one.fit) == "164.3 ± 1.9"

  other = alone.fit_robustly(pea)
  expect other.set_aside == [5] and final_height(other.fit) == "145.1 ± 3.1"
}

// A reading a week, from day 14.
fn by_ruler(heights: [F64]) -> List<Measurement> {
  evenly(7.0, heights).map(m => Measurement { ..m, day: m.day + 14.0 })
}

test "an early blip from the camera costs no ruler reading" {
  var camera = List.filled(41, 0.0) + List.filled(11, 1.0) + List.filled(4, 2.0)
  camera[8] = 20.0
  readings = evenly(0.25, camera) + by_ruler([2.0, 34.0, 154.0, 196.0, 200.0])

  one = alone.fit_robustly(readings)
  expect one.set_aside == [8] and final_height(one.fit) == "199.9 ± 0.2"
  expect alone.fit_robustly(readings, trusted_days: [21.0]) == one
}

test "a blip costs no ruler reading among 200 usable ones, whatever else is listed" {
  var camera = List.filled(144, 0.0) + List.filled(37, 1.0) + List.filled(14, 2.0)
  camera[8] = 20.0
  holes = List.filled(5, Measurement { day: 1.0, height: F64.nan() })
  readings = evenly(0.07, camera) + by_ruler([2.0, 34.0, 154.0, 196.0, 200.0]) + holes

  one = alone.fit_robustly(readings)
  expect one.set_aside == [8, 200, 201, 202, 203, 204] and one.fit is :settled(_, _)
}

test "a seedling that's still growing keeps its readings and is marked, if a frame reads 0" {
  early = [0.0, 3.3, -2.6, 1.1, 1.7, 0.9, 2.5, 3.8, 6.1, 7.0]
  late = [8.4, 16.2, 20.6, 26.6, 0.0, 35.0, 42.5, 57.9, 67.1, 74.8]
  readings = evenly(1.0, early[..] + late[..])

  whole = alone.fit(readings).attempt() else panic("it should have a curve")
  expect alone.fit_robustly(readings) == RobustFit { fit: :erratic(whole), set_aside: [] }
  expect whole.curve.final_height.to_fixed(1) == "196.7"

  // A NaN still goes, and changes nothing else.
  with_nan = [Measurement { day: 5.0, height: F64.nan() }] + readings
  expect alone.fit_robustly(with_nan) == RobustFit { fit: :erratic(whole), set_aside: [0] }
}

test "a seedling that's still growing keeps its readings and its mark, if its last height slips" {
  early = [3.7, -0.8, -0.8, 1.8, -1.7, -1.7, 1.2, 0.2, 0.9, 3.1]
  late = [5.6, 6.6, 15.4, 21.1, 29.1, 36.4, 52.6, 71.9, 86.1, 1012.0]
  readings = evenly(1.0, early[..] + late[..])

  expect alone.fit_robustly(readings) == RobustFit { fit: alone.fit(readings), set_aside: [] }
  expect alone.fit(readings) is :unsettled(_)
}

test "trusting a good harvest costs no ruler reading" {
  var camera = List.filled_by(168, i => {
    Measurement { day: F64(i) / 24.0, height: if i < 150 { 0.0 } else { 1.0 } }
  })

  camera[48].height = 20.0
  readings = camera + by_ruler([14.0, 79.0, 99.0, 100.0, 100.0])

  one = alone.fit_robustly(readings)
  expect one.set_aside == [48]
  expect rate(one.fit) == "0.454 ± 0.003" and midpoint(one.fit) == "18.06 ± 0.03"
  expect alone.fit_robustly(readings, trusted_days: [42.0]) == one
}

fn fast_grower() -> List<Measurement> {
  early = [3, 0, -1, 4, 1, 0, -2, 9, 51, 82, 0, 91, 92, 91, 92, 87, 90, 90, 90, 92]
  late = [93, 93, 97, 92, 92, 94, 92, 93, 91, 91, 94, 94, 93, 94, 90, 93, 96, 96, 90, 92]
  evenly(3.0, (early[..] + late[..]).map(height => F64(height)))
}

test "a dropped frame costs a fast grower no other reading" {
  one = alone.fit_robustly(fast_grower())
  expect one.set_aside == [10]
  expect one.fit is :settled(found, errors)
    and "{found.curve.rate.to_fixed(2)} ± {errors.rate.to_fixed(2)}" == "0.75 ± 0.06"
    and "{found.curve.midpoint.to_fixed(1)} ± {errors.midpoint.to_fixed(1)}" == "23.8 ± 0.1"
}

test "a dropped frame on a trusted day stays, and there are no error bars" {
  one = alone.fit_robustly(fast_grower(), trusted_days: [30.0])
  expect one.set_aside == []
  expect one.fit is :erratic(found) and found.curve.final_height.to_fixed(1) == "92.8"
}

test "a slipped decimal point is found wherever it's listed on its day" {
  visits = [
    [0.0, 1.4, -1.9],
    [-1.7, -0.6, 3.9],
    [32.5, 334.0, 31.5],
    [152.5, 150.2, 150.8],
    [185.3, 182.9, 186.6],
  ]

  var readings = List<Measurement>()
  for week, heights in visits {
    for height in heights {
      readings.push(Measurement { day: F64(7 * week + 7), height })
    }
  }

  position = each(6, 7, 8)
  readings.swap(7, position)

  one = alone.fit_robustly(readings)
  expect one.set_aside == [position] and final_height(one.fit) == "187.0 ± 1.2"
}

test "of two lone culprits, the one whose fit is closer goes, whichever is listed first" {
  readings = evenly(4.0, [0.0, 2.0, 2.0, 4.0, 38.0, 60.0, 132.0, 158.0, 159.0, 162.0])
  expect alone.fit_robustly(readings).set_aside == [4]
    and alone.fit_robustly(readings.reversed()).set_aside == [5]

  // The next reading is a lone culprit too.
  expect alone.fit_robustly(readings, trusted_days: [16.0]).set_aside == [5]
}

test "a dropped frame just after the growth is set aside, though the readings are weekly" {
  heights = [1.0, 2.9, 1.4, 25.8, 79.3, 0.0, 104.1, 105.1, 103.7, 101.6, 103.6, 104.4]
  one = alone.fit_robustly(evenly(7.0, heights))
  expect one.set_aside == [5] and final_height(one.fit) == "103.8 ± 0.6"
}

// The days of a season that's even, cut short, bunched into visits, or starts under a camera.
fn any_days(edit rng: random.Rng) -> List<F64> {
  count = 8 + rng.below(17)
  match rng.below(4) {
    0 => List.filled_by(count, i => F64(7 * i))
    1 => List.filled_by(count, i => F64(i + 20 - count))
    2 => List.filled_by(count, i => F64(7 + 7 * (5 * i / count)))
    else => List.filled_by(count, i => 0.5 * F64(i)) + [14.0, 21.0, 28.0, 35.0, 42.0]
  }
}

// A healthy seedling with one bad reading, which may be shuffled, and may have a NaN too.
fn misread_once(edit rng: random.Rng) -> List<Measurement> {
  truth = made_up.curve(edit rng)
  var readings = any_days(edit rng).map(day => {
    Measurement { day, height: truth.height_at(day) + 2.0 * rng.normal() }
  })

  edit bad = readings[rng.below(readings.size)]
  bad.height = [0.0, 10.0 * bad.height, bad.height + 20.0][rng.below(3)]
  if rng.chance(0.2) { readings.push(Measurement { day: 1.0, height: F64.nan() }) }
  if rng.chance(0.5) { rng.shuffle(edit readings) }
  readings
}

test "a lone culprit costs no other reading, on any schedule and with any trust" (seed: u32) {
  var rng = random.new(seed)
  batch = List.filled_by(10, _ => misread_once(edit rng))
  days = [14.0, 21.0, 35.0, 42.0].filter(_ => rng.chance(0.3))
  for i, one in seedlings.fit_robustly(batch, 10.0, trusted_days: days) {
    expect_allowed(one, batch[i], Call { tolerance: 10.0, trusted_days: days })
  }
}
