// Fits a whole season with both versions, checks that every result is the same, and times them.

import random
import seedlings { Fit }
import ../demo/made_up
import ../fitting/plain

// Returns the fits, and the best time of several runs.
fn timed(run: fn() -> List<Fit>) -> (List<Fit>, Duration) {
  var fits = List<Fit>(), best = 24h
  for _ in 0..10 {
    start = Clock.monotonic()
    fits = run()
    best = min(best, Clock.monotonic() - start)
  }

  (fits, best)
}

// It compares their text, which gives every float exactly, and finds a NaN equal to itself.
fn agree(fits: [Fit], expected: [Fit]) -> Bool {
  for index, fit in expected {
    if "{fits[index]}" != "{fit}" {
      Log.line("seedling {index} differs from the plain version")
      return false
    }
  }

  fits.size == expected.size
}

fn main() -> u8 {
  season = made_up.untidy_season(2027, 50_000)
  (expected, plain_time) = timed(() => plain.fit(season, 100))
  (fits, time) = timed(() => seedlings.fit(season))
  Console.print("{season.size} seedlings: {time} in lanes, {plain_time} one at a time")

  // Vector and scalar instructions are likeliest to differ on NaNs, overflows and subnormal
  // numbers.
  var rng = random.new(1)
  awkward = List.filled_by(50_000, _ => made_up.any_seedling(edit rng))
  tidy = made_up.season(2027, 50_000)

  is_same = agree(fits, expected)
    and agree(seedlings.fit(tidy), plain.fit(tidy, 100))
    and [0, 3, 100].all(limit => agree(seedlings.fit(awkward, limit), plain.fit(awkward, limit)))

  if is_same { 0 } else { 1 }
}
