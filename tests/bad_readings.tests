// Checks `fit_robustly` against its rules, and counts how many spoiled seedlings it rescues.

import random
import seedlings { Curve, Measurement, RobustFit }
import ../bench/coverage { Coverage }
import ../bench/exact { fingerprint }
import ../demo/made_up
import ./alone
import ./figures { final_height }
import ./readings { any_misread, days_to_harvest, measured, on_curve }

test "a seedling's result and positions are the same alone as in any company" {
  var rng = random.new(1)
  batch = List.filled_by(100, _ => any_misread(edit rng))
  together = seedlings.fit_robustly(batch, 10.0)
  reversed = seedlings.fit_robustly(batch.reversed(), 10.0).reversed()

  for i, given in batch {
    expected = alone.fit_robustly(given)
    for one in [together[i], reversed[i]] {
      expect fingerprint(one.fit) == fingerprint(expected.fit)
        and one.set_aside == expected.set_aside
    }
  }
}

// A healthy seedling with no noise, whose readings are spread over the season.
fn exact_readings(count: Size) -> List<Measurement> {
  truth = Curve { final_height: 100.0, rate: 0.25, midpoint: 18.0 }
  on_curve(truth, List.filled_by(count, i => 40.0 * F64(i) / F64(count)))
}

test "one reading in five can be set aside, rounded down, and no more" {
  count = each(8, 9, 10, 14, 15, 39, 40, 41, 200)
  var readings = exact_readings(count), bad = List.filled_by(count, i => i)
  var rng = random.new(count)
  rng.shuffle(edit bad)

  for i in bad[..count / 5] { readings[i].height = 1e300 }
  one = alone.fit_robustly(readings)
  expect one.fit is :settled(_, _) and one.set_aside == bad[..count / 5].sorted()

  readings[bad[count / 5]].height = 1e300
  expect alone.fit_robustly(readings).set_aside == []
}

test "a week of bad frames is set aside, wherever it falls and in any order" {
  (first, height) = (each(0..34), each(-50.0, 1000.0))
  var readings = exact_readings(40), rng = random.new(first)
  for edit m in readings[first..first + 7] { m.height = height }
  rng.shuffle(edit readings)

  one = alone.fit_robustly(readings)
  expect one.fit is :settled(_, _)
  expect one.set_aside == List.filled_by(40, i => i).filter(i => readings[i].height == height)
}

// Spoils each of many healthy seedlings. Nearly all have to settle, with honest error bars.
fn expect_rescued(spoil: fn(edit random.Rng, edit List<Measurement>)) {
  var rng = random.new(1)
  truths = List.filled_by(1000, _ => made_up.curve(edit rng))
  batch = truths.map(truth => {
    var readings = made_up.measure(edit rng, truth, 2.0)
    spoil(edit rng, edit readings)
    readings
  })

  fits = seedlings.fit_robustly(batch, 10.0).map(one => one.fit)
  Coverage { settled, hits } = Coverage(fits, truths)
  expect settled >= 990

  // Student's t gives about 676 of 1,000, with a deviation of 15.
  for count in hits { expect 630 <= count <= 720 }
}

test "seedlings with a slipped decimal point settle, with bars that hold the truth" {
  expect_rescued((edit rng, edit readings) => made_up.slip_decimal_point(edit rng, edit readings))
}

test "seedlings whose last height slipped settle, with bars that hold the truth" {
  expect_rescued((edit _rng, edit readings) => { readings[readings.size - 1].height *= 10.0 })
}

test "seedlings with dropped frames settle, with bars that hold the truth" {
  expect_rescued((edit rng, edit readings) => made_up.drop_frames(edit rng, edit readings))
}

test "seedlings whose camera failed for the last eight days settle, with bars that hold the truth" {
  expect_rescued((edit _rng, edit readings) => {
    for edit m in readings[readings.size - 8..] { m.height = 0.0 }
  })
}

test "five times the noise touches no clean seedling" {
  var rng = random.new(2)
  batch = List.filled_by(4000, _ => {
    truth = made_up.curve(edit rng)
    made_up.measure(edit rng, truth, 2.0)
  })

  untouched = seedlings.fit(batch).map(fit => RobustFit { fit, set_aside: [] })
  expect seedlings.fit_robustly(batch, 10.0) == untouched
}

test "two readings are set aside where no one reading is to blame" {
  one = alone.fit_robustly(measured(days_to_harvest, [
    3.4, 5.4, 0.0, 17.6, 32.0, 0.0, 72.6, 0.0, 91.7, 93.9,
  ]))
  expect one.set_aside == [5, 7] and final_height(one.fit) == "94.4 ± 2.9"
}
