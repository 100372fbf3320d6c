import ./tests/alone
import ./tests/readings { days_apart, evenly, measured, on_curve }

test "a curve rises from nothing, through half its height, to all of it" {
  curve = Curve { final_height: 80.0, rate: 0.25, midpoint: 20.0 }
  expect curve.height_at(-200.0).is_near(0.0, 1e-12)
  expect curve.height_at(20.0) == 40.0
  expect curve.height_at(24.0).is_near(58.48468629040039, 1e-12)
  expect curve.height_at(200.0) == 80.0
}

fn is_close(found: F64, expected: F64, share: F64) -> Bool {
  (found - expected).abs() <= share * expected.abs()
}

// Ratkowsky's pasture yields, which are Rat42 in NIST's reference data for nonlinear regression.
const pasture = measured(
  [9.0, 14.0, 21.0, 28.0, 42.0, 57.0, 63.0, 70.0, 79.0],
  [8.93, 10.8, 18.59, 22.33, 39.35, 56.11, 61.73, 64.62, 67.08],
)

test "it finds NIST's certified values, in any units" {
  (day, height) = each((1.0, 1.0), (86_400.0, 0.001), (1e-100, 1e100), (1e100, 1e-100))
  scaled = pasture.map(m => Measurement { day: m.day * day, height: m.height * height })
  :settled(found, errors) = alone.fit(scaled) else panic("it should settle")

  // NIST writes the curve as b1 / (1 + exp(b2 - b3 * x)), so the midpoint is b2 / b3.
  expect is_close(found.curve.final_height / height, 72.462237576, 1e-5)
  expect is_close(found.curve.rate * day, 0.067359200066, 1e-5)
  expect is_close(found.curve.midpoint / day, 2.6180768402 / 0.067359200066, 1e-5)
  expect is_close(found.squared_error / height / height, 8.0565229338, 2e-8)
  expect is_close(errors.final_height / height, 1.7340283401, 1e-4)
  expect is_close(errors.rate * day, 0.0034465663377, 1e-4)
}

test "exact heights give back their curve" {
  truth = Curve { final_height: 120.0, rate: each(0.1, 0.3, 1.0), midpoint: each(5.0, 20.5, 35.0) }
  readings = on_curve(truth, days_apart(1.0, 40))
  :settled(found, errors) = alone.fit(readings) else panic("it should settle")

  expect is_close(found.curve.final_height, truth.final_height, 1e-7)
  expect is_close(found.curve.rate, truth.rate, 1e-7)
  expect is_close(found.curve.midpoint, truth.midpoint, 1e-7)
  expect errors.final_height < 1e-6
}

test "days may be out of order, or be timestamps" {
  epoch = 1_800_000_000.0
  stamped = pasture.reversed().map(m => Measurement { ..m, day: epoch + m.day * 86_400.0 })
  :settled(found, _) = alone.fit(stamped) else panic("it should settle")
  expect is_close((found.curve.midpoint - epoch) / 86_400.0, 2.6180768402 / 0.067359200066, 1e-5)
}

test "a harvest long after the other measurements gives the final height" {
  truth = Curve { final_height: 100.0, rate: each(0.2, 0.25), midpoint: 22.0 }
  days = days_apart(1.0, 20) + [365.0]
  heights = days.map(day => (10.0 * truth.height_at(day)).round() / 10.0)

  expect alone.fit(measured(days, heights)) is :settled(found, _)
    and is_close(found.curve.final_height, truth.final_height, 0.01)
    and is_close(found.curve.rate, truth.rate, 0.01)
    and is_close(found.curve.midpoint, truth.midpoint, 0.01)
}

test "readings that are a minute apart get about the fit that they would at one time" {
  visits = [
    [-1.0, -1.0, 0.0, -1.0],
    [8.0, 6.0, 9.0, 8.0],
    [79.0, 77.0, 81.0, 82.0],
    [143.0, 143.0, 143.0, 145.0],
    [148.0, 151.0, 149.0, 151.0],
  ]

  interval = each(0.0, 1.0 / 1440.0)
  readings = List.filled_by(20, i => {
    Measurement { day: F64(i / 4 * 10) + F64(i % 4) * interval, height: visits[i / 4][i % 4] }
  })

  expect alone.fit(readings) is :settled(found, _)
    and is_close(found.curve.final_height, 149.85, 0.001)
    and is_close(found.curve.rate, 0.303, 0.001)
    and is_close(found.curve.midpoint, 19.58, 0.001)
}

test "the order of different days changes nothing" {
  cut = each(1..pasture.size)
  expect alone.fit(pasture[cut..].reversed() + pasture[..cut]) == alone.fit(pasture)
}

test "heights whose squares overflow or vanish get no error bars" {
  scale = each(1e-300, 1e-161, 1e153, 1e300)
  scaled = pasture.map(m => Measurement { ..m, height: m.height * scale })
  expect alone.fit(scaled) is :undetermined(_) | :unsettled(_)
}

test "error bars need four measurements on three days" {
  expect alone.fit(copy pasture[..each(0..4)]) == :too_little_data
  expect alone.fit(measured([5.0; 5], [1.0, 2.0, 3.0, 4.0, 5.0])) == :too_little_data
  expect alone.fit(measured([1.0, 9.0, 1.0, 9.0], [1.0, 8.0, 2.0, 9.0])) == :too_little_data
  expect alone.fit(measured([1.0, 9.0, 1.0, 5.0], [1.0, 9.0, 2.0, 5.0])) is :inconclusive(_)
  expect alone.fit(measured([1.0, 9.0, 1.0, 5.0], [1.4, 9.0, 1.5, 5.0])) is :settled(_, _)
}

test "a repeated row counts as a new measurement" {
  three = measured([7.0, 14.0, 21.0], [5.0, 40.0, 90.0])
  expect alone.fit(three) == :too_little_data
  expect alone.fit(three + [three[2]]) is :settled(found, errors)
    and found.curve.final_height.to_fixed(2) == "100.87"
    and errors.final_height < 1e-6
}

test "a measurement that isn't a number is named" {
  bad = each(F64.nan(), F64.infinity(), -F64.infinity())
  var spoiled = copy pasture
  if each(true, false) { spoiled[6].day = bad } else { spoiled[6].height = bad }
  spoiled[8].height = bad
  expect alone.fit(spoiled) == :not_finite(6)
}

test "a search that's cut short is unsettled" {
  limit = each(0..3)
  expect alone.fit(pasture, limit) is :unsettled(found) and found.steps == limit
}

test "the largest limit on steps changes nothing for a search that settles" {
  expect alone.fit(pasture, 1 << 56) == alone.fit(pasture)
}

test "heights that show no S-shaped growth get no error bars" {
  expect alone.fit(evenly(1.0, [0.0, 0.0, -0.1, 0.0, 0.0])) == :never_emerged
  expect alone.fit(evenly(1.0, [5.0; 12])) is :undetermined(_)
  expect alone.fit(evenly(1.0, [0.0, 0.0, 0.0, 7.0, 7.0, 7.0])) is :undetermined(_)
  expect alone.fit(evenly(1.0, List.filled_by(12, day => (0.3 * F64(day)).exp()))) is :unsettled(_)
  expect alone.fit(evenly(1.0, [9.9, 9.5, 8.9, 7.2, 5.0, 2.8, 1.1, 0.5])) is :not_growing(_)
}

// The first sixteen days of a seedling that's heading for 120 mm.
const barely_emerged = evenly(1.0, [
  0.1, 1.1, 1.3, -0.8, 1.8, 1.1, -1.1, -2.1, -1.6, -0.2, 2.0, 4.6, 6.2, 9.6, 9.9, 11.5,
])

test "noise that looks like the end of growth gets no error bars" {
  expect alone.fit(barely_emerged) is :inconclusive(found)
    and found.curve.final_height.to_fixed(1) == "11.2"
    and found.curve.rate.to_fixed(2) == "1.15"
    and found.curve.midpoint.to_fixed(1) == "11.6"
}

test "a search that's cut short is unsettled, though it would have been inconclusive" {
  expect alone.fit(barely_emerged, 1) is :unsettled(_)
}

// Its rate is known well enough, but two standard errors past its midpoint is day 15.9.
const still_growing =
  evenly(1.0, [0.8, 0.2, 1.2, 1.2, 1.7, 1.4, 1.9, 1.8, 5.1, 3.0, 6.7, 10.3, 10.7, 19.7, 19.4, 23.1])

test "measurements that end too near the midpoint are inconclusive" {
  expect alone.fit(still_growing) is :inconclusive(found)
    and found.curve.final_height.to_fixed(1) == "34.2"
    and found.curve.rate.to_fixed(3) == "0.425"
    and found.curve.midpoint.to_fixed(2) == "13.17"
}

test "a harvest earns error bars, wherever it comes in the list" {
  var harvested = copy still_growing
  harvested.insert(each(0, 7, 16), Measurement { day: 60.0, height: 130.0 })
  :settled(found, errors) = alone.fit(harvested) else panic("it should settle")

  expect found.curve.final_height.to_fixed(1) == "130.0"
    and errors.final_height.to_fixed(1) == "1.6"
  expect found.curve.rate.to_fixed(3) == "0.280" and errors.rate.to_fixed(3) == "0.023"
  expect found.curve.midpoint.to_fixed(1) == "20.2" and errors.midpoint.to_fixed(1) == "0.6"
}

test "even exact heights are inconclusive until they pass the midpoint" {
  truth = Curve { final_height: 100.0, rate: 0.3, midpoint: 20.0 }
  readings = on_curve(truth, days_apart(1.0, 22))

  expect alone.fit(readings) is :settled(_, _)
  expect alone.fit(copy readings[..20]) is :inconclusive(found)
    and found.curve.final_height.to_fixed(3) == "100.000"
    and found.curve.rate.to_fixed(6) == "0.300000"
    and found.curve.midpoint.to_fixed(4) == "20.0000"
}

test "heights that are only noise are inconclusive" {
  heights = [2.1, 2.9, 2.4, 3.6, 2.8, 3.9, 2.7, 3.4]
  expect alone.fit(evenly(4.0, heights)) is :inconclusive(found)
    and found.curve.final_height.to_fixed(2) == "3.28"
}

test "a whole season is settled, and in reverse it isn't growing" {
  heights = [2.1, 6.0, 17.9, 41.2, 66.3, 81.0, 86.8, 89.5]
  :settled(found, errors) = alone.fit(evenly(4.0, heights)) else panic("it should settle")

  expect found.curve.final_height.to_fixed(1) == "89.9" and errors.final_height.to_fixed(1) == "0.3"
  expect found.curve.rate.to_fixed(3) == "0.302" and errors.rate.to_fixed(3) == "0.003"
  expect alone.fit(evenly(4.0, heights.reversed())) is :not_growing(_)
}

expect fit([]) == []

test "fits stay in order when the seedlings are shared out among cores" {
  count = 2 * smallest_job + each(0, 1, 2 * smallest_job + 3)
  fits = fit(List.filled_by(count, i => {
    truth = Curve { final_height: F64(i + 1), rate: 1.0, midpoint: 2.0 }
    on_curve(truth, days_apart(1.0, 5))
  }))

  expect fits.size == count
  for i, one in fits {
    expect one is :settled(found, _) and found.curve.final_height.is_near(F64(i + 1), 0.01)
  }
}
