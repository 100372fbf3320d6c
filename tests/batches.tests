// Checks that a seedling's result is the same whatever shares its batch, and that `fit` gives it
// the plain version's.

import random
import seedlings { Fit, Measurement }
import ../bench/exact
import ../demo/made_up
import ../fitting/plain
import ./alone
import ./readings { any_misread }

fn exactly(fits: [Fit]) -> List<Text> { fits.map(exact.fingerprint) }

test "any batch gets the plain version's fits" (seed: u32, count: u8, max_steps: u8) {
  var rng = random.new(seed)
  batch = List.filled_by(count % 40, _ => made_up.any_seedling(edit rng))
  expect exactly(seedlings.fit(batch, max_steps)) == exactly(plain.fit(batch, max_steps))
}

test "a seedling's fit is the same alone as in any company" (seed: u32) {
  var rng = random.new(seed)
  batch = List.filled_by(20, _ => made_up.any_seedling(edit rng))
  expected = batch.map(measurements => alone.fit(measurements))

  expect exactly(seedlings.fit(batch)) == exactly(expected)
  expect exactly(seedlings.fit(batch.reversed())) == exactly(expected.reversed())
}

test "a short seedling isn't affected by what a long one left in its lane" {
  var rng = random.new(4)
  huge = List.filled_by(60, i => Measurement { day: F64(i) * 1e300, height: 1e300 })
  truth = made_up.curve(edit rng)
  long = made_up.measure(edit rng, truth, 2.0)
  short = List.filled_by(8, i => long[5 * i])

  batch = List.filled(8, huge) + [long, short, long, short]
  fits = seedlings.fit(batch)
  expect fits[8..].all(fit => fit is :settled(_, _))
  expect exactly(fits) == exactly(plain.fit(batch, 100))
}

test "an untidy season gets the plain version's fits, though stragglers pile up" {
  var rng = random.new(5), season = made_up.untidy_season(5, 200)
  for edit measurements in season[100..160] { made_up.spoil(edit rng, edit measurements) }
  expect exactly(seedlings.fit(season)) == exactly(plain.fit(season, 100))
}

test "each seedling is judged by its own last day, though stragglers change lanes" {
  var rng = random.new(7)
  batch = List.filled_by(200, _ => {
    truth = made_up.curve(edit rng)
    var measurements = made_up.measure(edit rng, truth, 2.0)
    measurements.truncate(12 + rng.below(20))
    measurements
  })

  fits = seedlings.fit(batch)
  expect fits.count(fit => fit is :settled(_, _)) > 50
  expect fits.count(fit => fit is :inconclusive(_)) > 50
  expect exactly(fits) == exactly(plain.fit(batch, 100))
}

test "a long seedling among short ones changes no fit, whether it comes early or late" {
  size = each(128, 129, 1001)
  var rng = random.new(size), batch = made_up.untidy_season(6, 24)
  batch[each(0, 11, 23)] = made_up.any_of_size(edit rng, size)
  expect exactly(seedlings.fit(batch, 20)) == exactly(plain.fit(batch, 20))
}

test "a seedling's result and positions are the same alone as in any company" {
  var rng = random.new(1)
  batch = List.filled_by(100, _ => any_misread(edit rng))
  together = seedlings.fit_robustly(batch, 10.0)
  reversed = seedlings.fit_robustly(batch.reversed(), 10.0).reversed()

  for i, given in batch {
    expected = alone.fit_robustly(given)
    for one in [together[i], reversed[i]] {
      expect exact.fingerprint(one.fit) == exact.fingerprint(expected.fit)
        and one.set_aside == expected.set_aside
    }
  }
}
