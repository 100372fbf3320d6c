// Counts how many spoiled seedlings `fit_robustly` rescues, and how often their bars hold the
// truth.

import random
import seedlings { Measurement }
import ../bench/coverage { Coverage }
import ../demo/made_up

// Spoils each of many healthy seedlings. Nearly all have to settle, with honest error bars.
fn expect_rescued(spoil: fn(edit random.Rng, edit List<Measurement>)) {
  var rng = random.new(1)
  truths = List.filled_by(1000, _ => made_up.curve(edit rng))
  batch = truths.map(truth => {
    var readings = made_up.measure(edit rng, truth, 2.0)
    spoil(edit rng, edit readings)
    readings
  })

  fits = seedlings.fit_robustly(batch, 10.0).map(one => one.fit)
  Coverage { settled, hits } = Coverage(fits, truths)
  expect settled >= 990

  // Student's t gives about 676 of 1,000, with a deviation of 15.
  for count in hits { expect 630 <= count <= 720 }
}

test "seedlings with a slipped decimal point settle, with bars that hold the truth" {
  expect_rescued((edit rng, edit readings) => made_up.slip_decimal_point(edit rng, edit readings))
}

test "seedlings whose last height slipped settle, with bars that hold the truth" {
  expect_rescued((edit _rng, edit readings) => { readings[readings.size - 1].height *= 10.0 })
}

test "seedlings with dropped frames settle, with bars that hold the truth" {
  expect_rescued((edit rng, edit readings) => made_up.drop_frames(edit rng, edit readings))
}

test "seedlings whose camera failed for the last eight days settle, with bars that hold the truth" {
  expect_rescued((edit _rng, edit readings) => {
    for edit m in readings[readings.size - 8..] { m.height = 0.0 }
  })
}
