// Times `fit_robustly` against `fit` on whole seasons, clean and spoiled, and on one very long
// seedling, with and without trusted days. check_spoiled.stet checks the results.

import seedlings { Measurement }
import ./seasons { Season, tolerance }

// Prints the best time of several runs of each call.
fn time(name: Str, batch: [List<Measurement>], trusted_days: [F64]) {
  var usual = 24h, robust = 24h, settled = 0, rescued = 0
  for _ in 0..10 {
    start = Clock.monotonic()
    fits = seedlings.fit(batch)
    middle = Clock.monotonic()
    results = seedlings.fit_robustly(batch, tolerance, trusted_days: trusted_days)
    (usual, robust) = (min(usual, middle - start), min(robust, Clock.monotonic() - middle))
    settled = fits.count(fit => fit is :settled(_, _))
    rescued = results.count(one => one.fit is :settled(_, _))
  }

  Console.print("{name}: {rescued} settle in {robust}, where fit settles {settled} in {usual}")
}

fn time_season(season: Season) {
  time(season.name, season.batch, [])
  if not season.trusted_days.is_empty() {
    time("{season.name}, with trusted days", season.batch, season.trusted_days)
  }
}

fn main() {
  for season in seasons.daily() { time_season(season) }
  for season in seasons.with_trusted_days() { time_season(season) }
  time_season(seasons.with_blips())
  time_season(seasons.one_long_seedling())
}
