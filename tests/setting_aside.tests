// Checks how many readings `fit_robustly` may set aside, and what a seedling gets if they all stay.

import random
import seedlings { Curve, Measurement, RobustFit }
import ./alone
import ./figures { final_height, rate }
import ./readings { bean, days_to_harvest, evenly, measured, misread_bean, on_curve }

const nan = F64.nan()

test "two bad readings in ten are set aside" {
  one = alone.fit_robustly(misread_bean([(6, 91.0), (21, 0.0)]))
  expect one.set_aside == [2, 7]
  expect final_height(one.fit) == "90.5 ± 0.7" and rate(one.fit) == "0.288 ± 0.007"
}

test "two readings are set aside where no one reading is to blame" {
  one = alone.fit_robustly(measured(days_to_harvest, [
    3.4, 5.4, 0.0, 17.6, 32.0, 0.0, 72.6, 0.0, 91.7, 93.9,
  ]))
  expect one.set_aside == [5, 7] and final_height(one.fit) == "94.4 ± 2.9"
}

test "three bad readings in ten are too many" {
  readings = misread_bean([(6, 91.0), (15, 0.0), (21, 0.0)])
  one = alone.fit_robustly(readings)
  expect one == RobustFit { fit: alone.fit(readings), set_aside: [] }
  expect one.fit is :unsettled(_)
}

test "eight usable readings are enough to blame one" {
  one = alone.fit_robustly(misread_bean([(0, nan), (3, nan), (21, 63.5)]))
  expect one.set_aside == [0, 1, 7]
  expect final_height(one.fit) == "90.1 ± 0.8" and rate(one.fit) == "0.296 ± 0.009"
}

test "seven usable readings are too few to blame one" {
  one = alone.fit_robustly(misread_bean([(0, nan), (3, nan), (6, nan), (21, 63.5)]))
  expect one.set_aside == [0, 1, 2]
  expect one.fit is :erratic(found)
    and found.curve.final_height.to_fixed(1) == "88.9"
    and found.curve.rate.to_fixed(3) == "0.239"
}

test "positions count the readings that aren't numbers" {
  one = alone.fit_robustly(misread_bean([(3, nan), (12, 379.0)]))
  expect one.set_aside == [1, 4] and final_height(one.fit) == "90.3 ± 0.8"
}

test "the limit on steps holds for the fit of the remaining readings" {
  readings = misread_bean([(15, 0.0)])
  cut_short = alone.fit(readings, max_steps: 1)
  expect seedlings.fit_robustly([readings], 10.0, 1)
    == [RobustFit { fit: cut_short, set_aside: [] }]
  expect seedlings.fit_robustly([readings], 10.0, 1 << 56) == [alone.fit_robustly(readings)]
}

test "with no steps allowed, nothing is set aside" {
  one = alone.fit_robustly(misread_bean([(15, 0.0)]), max_steps: 0)
  expect one.set_aside == []
  expect one.fit is :unsettled(found)
    and found.steps == 0
    and found.curve.final_height.to_fixed(1) == "89.3"
}

test "seedlings that get no curve, or a falling one, keep their marks" {
  var short = copy bean[..5]
  short[1].height = nan
  short[2].day = F64.infinity()
  dead = bean.map(m => Measurement { ..m, height: 0.0 })
  falling = evenly(3.0, bean.reversed().map(m => m.height))

  results = seedlings.fit_robustly([short, [], dead, falling], 10.0)
  expect results.size == 4
  expect results[0] == RobustFit { fit: :too_little_data, set_aside: [1, 2] }
  expect results[1] == RobustFit { fit: :too_little_data, set_aside: [] }
  expect results[2] == RobustFit { fit: :never_emerged, set_aside: [] }
  expect results[3].fit is :not_growing(_) and results[3].set_aside == []
}

// A healthy seedling with no noise, whose readings are spread over the season.
fn exact_readings(count: Size) -> List<Measurement> {
  truth = Curve { final_height: 100.0, rate: 0.25, midpoint: 18.0 }
  on_curve(truth, List.filled_by(count, i => 40.0 * F64(i) / F64(count)))
}

test "one reading in five can be set aside, rounded down, and no more" {
  count = each(8, 9, 10, 14, 15, 39, 40, 41, 200)
  var readings = exact_readings(count), bad = List.filled_by(count, i => i)
  var rng = random.new(count)
  rng.shuffle(edit bad)

  for i in bad[..count / 5] { readings[i].height = 1e300 }
  one = alone.fit_robustly(readings)
  expect one.fit is :settled(_, _) and one.set_aside == bad[..count / 5].sorted()

  readings[bad[count / 5]].height = 1e300
  expect alone.fit_robustly(readings).set_aside == []
}

test "a week of bad frames is set aside, wherever it falls and in any order" {
  (first, height) = (each(0..34), each(-50.0, 1000.0))
  var readings = exact_readings(40), rng = random.new(first)
  for edit m in readings[first..first + 7] { m.height = height }
  rng.shuffle(edit readings)

  one = alone.fit_robustly(readings)
  expect one.fit is :settled(_, _)
  expect one.set_aside == List.filled_by(40, i => i).filter(i => readings[i].height == height)
}
