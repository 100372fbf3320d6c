// Fits a whole season with both versions, checks that every result is the same, and times them.

import random
import seedlings { Fit, Measurement }
import ../demo/made_up
import ../fitting/plain
import ./exact

// Returns the fits, and the best time of several runs.
fn timed(run: fn() -> List<Fit>) -> (List<Fit>, Duration) {
  var fits = List<Fit>(), best = 24h
  for _ in 0..10 {
    start = Clock.monotonic()
    fits = run()
    best = min(best, Clock.monotonic() - start)
  }

  (fits, best)
}

fn agree(fits: [Fit], expected: [Fit]) -> Bool {
  for index, fit in expected {
    if exact.fingerprint(fits[index]) != exact.fingerprint(fit) {
      Log.line("seedling {index} differs from the plain version")
      return false
    }
  }

  fits.size == expected.size
}

// Ordinary seedlings, mixed with several of each size up to 300 and a few that are very long.
fn all_sizes(edit rng: random.Rng) -> List<List<Measurement>> {
  var batch = made_up.untidy_season(1, 3000)
  for size in 0..=300 {
    for _ in 0..8 { batch.push(made_up.any_of_size(edit rng, size)) }
  }

  for size in [1023, 4096, 20_001, 70_002] {
    for _ in 0..6 { batch.push(made_up.any_of_size(edit rng, size)) }
  }

  rng.shuffle(edit batch)
  batch
}

fn main() -> u8 {
  season = made_up.untidy_season(2027, 50_000)
  (expected, plain_time) = timed(() => plain.fit(season, 100))
  (fits, time) = timed(() => seedlings.fit(season))
  Console.print("{season.size} seedlings: {time} in lanes, {plain_time} one at a time")

  // Vector and scalar instructions are likeliest to differ on NaNs, overflows and subnormal
  // numbers.
  var rng = random.new(1)
  awkward = List.filled_by(50_000, _ => made_up.any_seedling(edit rng))
  tidy = made_up.season(2027, 50_000)
  uneven = all_sizes(edit rng)

  is_same = agree(fits, expected)
    and agree(seedlings.fit(tidy), plain.fit(tidy, 100))
    and [0, 3, 100].all(limit => agree(seedlings.fit(awkward, limit), plain.fit(awkward, limit)))
    and [0, 3, 100].all(limit => agree(seedlings.fit(uneven, limit), plain.fit(uneven, limit)))

  if is_same { 0 } else { 1 }
}
