import ../seedlings { Curve, Measurement }
import ../tests/readings { days_apart, on_curve }

fn guess(measurements: [Measurement]) -> Curve {
  var columns = Columns.new()
  tally = columns.fill([measurements; width])
  curves(columns, tally).get(0)
}

test "the guess is near the truth, rising or falling, even with a day that's far away" {
  truth = Curve { final_height: 100.0, rate: each(0.3, 0.6, -0.3), midpoint: each(15.0, 22.5) }
  days = days_apart(1.0, 40) + [each(40.0, 365.0)]
  guessed = guess(on_curve(truth, days))

  expect guessed.final_height.is_near(100.0, 2.0)
  expect (guessed.rate / truth.rate).is_near(1.0, 0.1)
  expect guessed.midpoint.is_near(truth.midpoint, 0.5)
}

test "the guess has a rate when all the measurements near the midpoint share a day" {
  truth = Curve { final_height: 100.0, rate: 1.0, midpoint: 10.0 }
  guessed = guess(on_curve(truth, [0.0, 10.0, 10.0, 10.0, 10.0, 10.0, 10.0, 10.0, 10.0, 20.0]))
  expect 0.0 < guessed.rate < 10.0 and guessed.midpoint == 10.0
}
