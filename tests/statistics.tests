// Checks the fits against what least squares means, with the library's exponential and none of the
// package's arithmetic.

import random
import seedlings { Curve, Measurement }
import ../bench/coverage { Coverage }
import ../demo/made_up
import ./alone
import ./least_squares { squared_error }

test "the truth is within one standard error about two times in three" {
  var rng = random.new(1)
  truths = List.filled_by(2000, _ => made_up.curve(edit rng))
  fits = seedlings.fit(truths.map(truth => made_up.measure(edit rng, truth, 2.0)))

  Coverage { settled, hits } = Coverage(fits, truths)
  expect settled == 2000

  // Student's t with 37 degrees of freedom gives 1,352 of 2,000, with a deviation of 21.
  for count in hits { expect 1290 <= count <= 1415 }
}

test "with few measurements, error bars hold the truth as often as Student's t says" {
  // These are the shares within 1 of zero, for 1, 2 and 5 degrees of freedom.
  (count, share) = each((4, 0.5), (5, 0.5774), (8, 0.6368))
  truth = Curve { final_height: 100.0, rate: 0.25, midpoint: 20.0 }

  var rng = random.new(1)
  fits = seedlings.fit(List.filled_by(2000, _ => List.filled_by(count, i => {
    day = 8.0 + 30.0 * F64(i) / F64(count - 1)
    Measurement { day, height: truth.height_at(day) + 0.5 * rng.normal() }
  })))

  Coverage { settled, hits } = Coverage(fits, List.filled(2000, truth))
  expect settled == 2000

  // Each count has a deviation of about 22.
  for held in hits { expect F64(held).is_near(2000.0 * share, 66.0) }
}

test "however early the measuring stops, under one seedling in 100 gets bars that are far out" {
  days = each(8, 12, 16, 20)
  var rng = random.new(4), misled = 0
  truths = List.filled_by(2000, _ => made_up.curve(edit rng))
  fits = seedlings.fit(truths.map(truth => copy made_up.measure(edit rng, truth, 2.0)[..days]))

  for i, truth in truths {
    :settled(found, errors) = fits[i] else continue
    reach = 10.0 * errors.final_height
    misled += Int(not found.curve.final_height.is_near(truth.final_height, reach))
  }

  expect misled < 20
}

test "under one seedling in 100 gets error bars for heights that are only noise" {
  var rng = random.new(5)
  fits = seedlings.fit(List.filled_by(1000, _ => List.filled_by(made_up.days_in_season, day => {
    Measurement { day: F64(day), height: 3.0 + rng.normal() }
  })))

  expect fits.count(fit => fit is :settled(_, _)) < 10
}

test "no nearby curve beats a settled one, and nor does the truth" (seed: u32) {
  var rng = random.new(seed)
  truth = made_up.curve(edit rng)
  measurements = made_up.measure(edit rng, truth, 2.0)
  :settled(found, errors) = alone.fit(measurements) else panic("it should settle")

  best = squared_error(found.curve, measurements)
  expect found.squared_error.is_near(best, 1e-10 * best)
  expect best <= squared_error(truth, measurements)
  for nudge in [-0.01, 0.01] {
    curve = found.curve
    neighbors = [
      Curve { ..curve, final_height: curve.final_height + nudge * errors.final_height },
      Curve { ..curve, rate: curve.rate + nudge * errors.rate },
      Curve { ..curve, midpoint: curve.midpoint + nudge * errors.midpoint },
    ]

    expect neighbors.all(neighbor => best < squared_error(neighbor, measurements))
  }
}

test "allowing one more step never gives a worse fit" {
  var rng = random.new(2), season = made_up.season(2, 48)
  for edit measurements in season[..36] { made_up.spoil(edit rng, edit measurements) }

  var before = seedlings.fit(season, 0), rejected = 0
  for max_steps in 1..=30 {
    after = seedlings.fit(season, max_steps)
    for i, measurements in season {
      earlier = before[i].attempt() else continue
      later = after[i].attempt() else panic("a longer search should start too")
      expect later.squared_error <= earlier.squared_error
      expect squared_error(later.curve, measurements)
        <= squared_error(earlier.curve, measurements) * (1.0 + 1e-10)

      rejected += Int(later.steps > earlier.steps and later.curve == earlier.curve)
    }

    before = after
  }

  expect rejected > 20  // Otherwise no bad step was ever proposed, and this shows nothing.
}

test "healthy seedlings settle near the truth on uneven schedules" {
  daily = List.filled_by(40, i => F64(i))
  days = each(
    daily + [365.0],   // It's measured once more at harvest.
    [-100.0] + daily,  // It's recorded when it's sown.
    List.filled_by(30, i => F64(i) / 100.0) + List.filled_by(10, i => F64(4 * i + 4)),
    // Four people measure it, and list theirs in turn.
    List.filled_by(40, i => F64(i % 10 * 4 + 2)),
  )

  var rng = random.new(3)
  truths = List.filled_by(100, _ => made_up.curve(edit rng))
  fits = seedlings.fit(truths.map(truth => {
    days.map(day => Measurement { day, height: truth.height_at(day) + 2.0 * rng.normal() })
  }))

  for i, truth in truths {
    :settled(found, errors) = fits[i] else panic("every healthy seedling should settle")
    expect found.curve.final_height.is_near(truth.final_height, 5.0 * errors.final_height)
    expect found.curve.rate.is_near(truth.rate, 5.0 * errors.rate)
  }
}
