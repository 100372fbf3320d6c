// Checks that readings within tolerance stay, and that a tolerance has to be above zero.

import random
import seedlings { BadTolerance, RobustFit }
import ../demo/made_up
import ./alone
import ./figures { final_height, rate }
import ./readings { bean, misread_bean }

test "a clean bean keeps its readings and its fit" {
  one = alone.fit_robustly(bean)
  expect one == RobustFit { fit: alone.fit(bean), set_aside: [] }
  expect final_height(one.fit) == "90.5 ± 0.7" and rate(one.fit) == "0.296 ± 0.008"
}

test "a tolerance that's below the noise makes it erratic" {
  :settled(found, _) = alone.fit(bean) else panic("it should settle")
  expect alone.fit_robustly(bean, 0.1) == RobustFit { fit: :erratic(found), set_aside: [] }
}

test "a height that's exactly the tolerance away is within it" {
  :settled(found, _) = alone.fit(bean) else panic("it should settle")
  furthest = bean.map(m => (m.height - found.curve.height_at(m.day)).abs()).max() else never
  expect alone.fit_robustly(bean, furthest) == RobustFit { fit: alone.fit(bean), set_aside: [] }
  expect alone.fit_robustly(bean, furthest * (1.0 - 1e-15)).fit != alone.fit(bean)
}

test "a bad reading that's within a wide tolerance stays" {
  readings = misread_bean([(15, 0.0)])
  one = alone.fit_robustly(readings, 60.0)
  expect one == RobustFit { fit: alone.fit(readings), set_aside: [] }
  expect one.fit is :inconclusive(found) and found.curve.final_height.to_fixed(1) == "102.1"
}

test "an infinite tolerance sets aside only what isn't a number" {
  readings = misread_bean([(3, F64.nan()), (12, 379.0)])
  one = alone.fit_robustly(readings, F64.infinity())
  expect one.set_aside == [1] and one.fit is :undetermined(_)
  expect alone.fit(readings) == :not_finite(1)
}

test "five times the noise touches no clean seedling" {
  var rng = random.new(2)
  batch = List.filled_by(4000, _ => {
    truth = made_up.curve(edit rng)
    made_up.measure(edit rng, truth, 2.0)
  })

  untouched = seedlings.fit(batch).map(fit => RobustFit { fit, set_aside: [] })
  expect seedlings.fit_robustly(batch, 10.0) == untouched
}

test "a tolerance has to be above zero, even for an empty batch" {
  tolerance = each(0.0, -0.0, -1.0, F64.nan(), -F64.infinity())
  expect seedlings.fit_robustly([], tolerance) fails BadTolerance { .. }
  expect seedlings.fit_robustly([bean], tolerance) fails BadTolerance { .. }
}

expect seedlings.fit_robustly([], 10.0) == []

test "a bad tolerance is named in its failure" {
  _ = seedlings.fit_robustly([bean], -1.5) catch e {
    expect "{e}" == "the tolerance has to be above zero, but it's -1.5"
    return
  }

  panic("it should fail")
}
