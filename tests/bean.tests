// Checks `fit_robustly` on one bean, with different things wrong with its readings.

import seedlings { BadTolerance, Measurement, RobustFit }
import ./alone
import ./figures { final_height, rate }
import ./readings { bean, evenly, misread_bean }

const nan = F64.nan()

test "a clean bean keeps its readings and its fit" {
  one = alone.fit_robustly(bean)
  expect one == RobustFit { fit: alone.fit(bean), set_aside: [] }
  expect final_height(one.fit) == "90.5 ± 0.7" and rate(one.fit) == "0.296 ± 0.008"
}

test "a tolerance that's below the noise makes it erratic" {
  :settled(found, _) = alone.fit(bean) else panic("it should settle")
  expect alone.fit_robustly(bean, 0.1) == RobustFit { fit: :erratic(found), set_aside: [] }
}

test "a height that's exactly the tolerance away is within it" {
  :settled(found, _) = alone.fit(bean) else panic("it should settle")
  furthest = bean.map(m => (m.height - found.curve.height_at(m.day)).abs()).max() else never
  expect alone.fit_robustly(bean, furthest) == RobustFit { fit: alone.fit(bean), set_aside: [] }
  expect alone.fit_robustly(bean, furthest * (1.0 - 1e-15)).fit != alone.fit(bean)
}

test "a bad reading that's within a wide tolerance stays" {
  readings = misread_bean([(15, 0.0)])
  one = alone.fit_robustly(readings, 60.0)
  expect one == RobustFit { fit: alone.fit(readings), set_aside: [] }
  expect one.fit is :inconclusive(found) and found.curve.final_height.to_fixed(1) == "102.1"
}

test "two bad readings in ten are set aside" {
  one = alone.fit_robustly(misread_bean([(6, 91.0), (21, 0.0)]))
  expect one.set_aside == [2, 7]
  expect final_height(one.fit) == "90.5 ± 0.7" and rate(one.fit) == "0.288 ± 0.007"
}

test "three bad readings in ten are too many" {
  readings = misread_bean([(6, 91.0), (15, 0.0), (21, 0.0)])
  one = alone.fit_robustly(readings)
  expect one == RobustFit { fit: alone.fit(readings), set_aside: [] }
  expect one.fit is :unsettled(_)
}

test "eight usable readings are enough to blame one" {
  one = alone.fit_robustly(misread_bean([(0, nan), (3, nan), (21, 63.5)]))
  expect one.set_aside == [0, 1, 7]
  expect final_height(one.fit) == "90.1 ± 0.8" and rate(one.fit) == "0.296 ± 0.009"
}

test "seven usable readings are too few to blame one" {
  one = alone.fit_robustly(misread_bean([(0, nan), (3, nan), (6, nan), (21, 63.5)]))
  expect one.set_aside == [0, 1, 2]
  expect one.fit is :erratic(found)
    and found.curve.final_height.to_fixed(1) == "88.9"
    and found.curve.rate.to_fixed(3) == "0.239"
}

test "positions count the readings that aren't numbers" {
  one = alone.fit_robustly(misread_bean([(3, nan), (12, 379.0)]))
  expect one.set_aside == [1, 4] and final_height(one.fit) == "90.3 ± 0.8"
}

test "the limit on steps holds for the fit of the remaining readings" {
  readings = misread_bean([(15, 0.0)])
  cut_short = alone.fit(readings, max_steps: 1)
  expect seedlings.fit_robustly([readings], 10.0, 1)
    == [RobustFit { fit: cut_short, set_aside: [] }]
  expect seedlings.fit_robustly([readings], 10.0, 1 << 56) == [alone.fit_robustly(readings)]
}

test "an infinite tolerance sets aside only what isn't a number" {
  readings = misread_bean([(3, nan), (12, 379.0)])
  one = alone.fit_robustly(readings, F64.infinity())
  expect one.set_aside == [1] and one.fit is :undetermined(_)
  expect alone.fit(readings) == :not_finite(1)
}

test "seedlings that get no curve, or a falling one, keep their marks" {
  var short = copy bean[..5]
  short[1].height = nan
  short[2].day = F64.infinity()
  dead = bean.map(m => Measurement { ..m, height: 0.0 })
  falling = evenly(3.0, bean.reversed().map(m => m.height))

  results = seedlings.fit_robustly([short, [], dead, falling], 10.0)
  expect results.size == 4
  expect results[0] == RobustFit { fit: :too_little_data, set_aside: [1, 2] }
  expect results[1] == RobustFit { fit: :too_little_data, set_aside: [] }
  expect results[2] == RobustFit { fit: :never_emerged, set_aside: [] }
  expect results[3].fit is :not_growing(_) and results[3].set_aside == []
}

test "a tolerance has to be above zero, even for an empty batch" {
  tolerance = each(0.0, -0.0, -1.0, nan, -F64.infinity())
  expect seedlings.fit_robustly([], tolerance) fails BadTolerance { .. }
  expect seedlings.fit_robustly([bean], tolerance) fails BadTolerance { .. }
}

expect seedlings.fit_robustly([], 10.0) == []

test "with no steps allowed, nothing is set aside" {
  one = alone.fit_robustly(misread_bean([(15, 0.0)]), max_steps: 0)
  expect one.set_aside == []
  expect one.fit is :unsettled(found)
    and found.steps == 0
    and found.curve.final_height.to_fixed(1) == "89.3"
}

test "a bad tolerance is named in its failure" {
  _ = seedlings.fit_robustly([bean], -1.5) catch e {
    expect "{e}" == "the tolerance has to be above zero, but it's -1.5"
    return
  }

  panic("it should fail")
}
