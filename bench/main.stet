// Fits a whole season with both versions, checks that every result is the same, and times them.

import seedlings { Fit }
import ../demo/made_up
import ../fitting/plain

// Returns the fits, and the best time of several runs.
fn timed(run: fn() -> List<Fit>) -> (List<Fit>, Duration) {
  var fits = List<Fit>(), best = 24h
  for _ in 0..10 {
    start = Clock.monotonic()
    fits = run()
    best = min(best, Clock.monotonic() - start)
  }

  (fits, best)
}

fn main() -> u8 {
  season = made_up.season(2027, 50_000)
  (expected, plain_time) = timed(() => plain.fit(season, 100))
  (fits, time) = timed(() => seedlings.fit(season))
  Console.print("{season.size} seedlings: {time} in lanes, {plain_time} one at a time")

  for index, fit in expected {
    if "{fits[index]}" != "{fit}" {
      Log.line("seedling {index} differs from the plain version")
      return 1
    }
  }

  0
}
