// The load that the package is tuned on: 500 calls, each on an untidy season of 50,000 seedlings.

import seedlings
import ../demo/made_up

const calls = 500

fn main() {
  season = made_up.untidy_season(2027, 50_000)

  var settled = 0, best = 24h, total = 0s
  for _ in 0..calls {
    start = Clock.monotonic()
    fits = seedlings.fit(season)
    time = Clock.monotonic() - start

    (best, total) = (min(best, time), total + time)
    settled += fits.count(fit => fit is :settled(_, _))
  }

  Console.print("{settled} fits settled")
  Log.line("{total / calls} a call, and {best} at best")
}
