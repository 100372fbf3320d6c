# seedlings
A Stet package that fits a growth curve to each of thousands of seedlings, and returns each plant's
final height, growth rate and midpoint with their standard errors. The curve is the logistic:

    height = final_height / (1 + exp(-rate * (day - midpoint)))

It uses Levenberg-Marquardt on eight seedlings at a time, one in each vector lane, on every core.

## Using it
Add this folder to your project with `stet add DIR lab/seedlings`, where DIR is its path.

```stet
import lab/seedlings { Measurement }

fn main() {
  days = [0.0, 4.0, 8.0, 12.0, 16.0, 20.0, 24.0, 28.0]
  heights = [2.1, 6.0, 17.9, 41.2, 66.3, 81.0, 86.8, 89.5]
  bean = List.filled_by(days.size, i => Measurement { day: days[i], height: heights[i] })
  pea: List<Measurement> = [Measurement { day: 0.0, height: 1.5 }]

  for fit in seedlings.fit([bean, pea]) {
    if fit is :settled(found, errors) {
      height = "{found.curve.final_height.to_fixed(1)} ± {errors.final_height.to_fixed(1)}"
      rate = "{found.curve.rate.to_fixed(3)} ± {errors.rate.to_fixed(3)}"
      Console.print("final height {height}, rate {rate}")
    } else {
      Console.print("no error bars: {fit}")
    }
  }
}
```
```text
final height 89.9 ± 0.3, rate 0.302 ± 0.003
no error bars: too_little_data
```

`fit(seedlings, max_steps = 100)` returns one result for each seedling, in order. Each seedling has
its own days, in any order and any units. Leave out a measurement that's missing.

| Result | Meaning |
|-|-|
| `:settled(found, errors)` | A least-squares fit. Only this has error bars. |
| `:unsettled(found)` | The search ran out of steps or got stuck, as it may if growth hasn't yet slowed. |
| `:undetermined(found)` | Very different curves fit just as well, as when the heights never change. |
| `:not_growing(found)` | The best curve falls, or lies below zero. |
| `:inconclusive(found)` | The measurements don't show the growth. Measure for longer, earlier or more often. |
| `:erratic(found)` | Only from `fit_robustly`, below. Some readings are out of tolerance, and weren't set aside. |
| `:never_emerged` | No height is above zero. |
| `:too_little_data` | There are fewer than four measurements, or fewer than three different days. |
| `:not_finite(index)` | That measurement holds a NaN or an infinity. |

`found` has the best `curve`, its `squared_error` and the number of `steps` that were tried.
`curve.height_at(day)` gives a point on it.

The error bars are the usual linearized ones. They take the noise from the seedling's own residuals,
and assume that it's independent and about the same size on every day. A settled fit can still have
wide ones, so look at them. Few measurements say little about the noise, so the truth is then within
one standard error less often than two times in three. With four, it's half the time.

Noise in a seedling's last few heights can look like the end of its growth. So a fit that would
otherwise be settled is **inconclusive** unless both of these hold:
- Its midpoint plus twice the midpoint's standard error is no later than its latest measured day.
- Its rate's standard error is at most a quarter of its rate.

If you get that mark, measure for longer, earlier or more often. One more measurement at harvest can
be enough. With daily measurements and noise of 2 mm, the demo's healthy seedlings all keep their bars
over a full season. About a quarter lose them if they're first measured on day 22, or last on day 24.

**A few seedlings that have barely emerged still settle far too low.** Of 10,000 healthy ones that are
cut off after sixteen days, about 1,200 settle, and 40 to 50 of those have a final height that's over
ten standard errors below the truth. After ten days only about 60 settle, but nine in ten of them are
that far out. So don't trust the few error bars in a young batch that's nearly all marked.

Each search starts from one guess, and finds the best curve near it. If the measurements miss most of
the growth, a quite different curve may fit better.

## Setting aside bad readings
One slipped decimal point, dropped frame or NaN can cost a seedling its fit. `fit_robustly` leaves
such readings out, and tells you which they were.

```stet
import lab/seedlings { Measurement }

fn main() {
  heights = [1.4, 5.2, 9.1, 21.8, 37.9, 58.7, 72.6, 83.5, 86.4, 893.0]
  bean = List.filled_by(heights.size, i => Measurement { day: F64(3 * i), height: heights[i] })

  for one in seedlings.fit_robustly([bean], tolerance: 10.0) {
    Console.print("set aside {one.set_aside}")
    if one.fit is :settled(found, errors) {
      height = "{found.curve.final_height.to_fixed(1)} ± {errors.final_height.to_fixed(1)}"
      Console.print("final height {height}")
    } else {
      Console.print("no error bars: {one.fit}")
    }
  }
}
```
```text
set aside [9]
final height 90.1 ± 1.1
```

`fit_robustly(seedlings, tolerance, max_steps = 100, trusted_days = [])` returns a `fit` and a list
`set_aside` for each seedling, in order. The positions count from 0 in your list, and ascend. It fails
with `BadTolerance` unless the tolerance is above zero. A reading is *within tolerance* of a curve if
its height differs from `curve.height_at(day)` by no more than that.
1. Readings that hold a NaN or an infinity are always set aside. The others are *usable*.
2. If `fit` gives the usable readings no curve, or has them all within tolerance, that's the result.
3. Otherwise, if there are eight or more, it looks for up to one in five to set aside. The rest have
   to settle on a curve that has all of them within tolerance, and none of those that went. That fit
   is the result, and its error bars come from the remaining readings alone. Readings on trusted days
   (below) count among the usable ones, but never go.
4. If it finds none, the result is the fit of all the usable readings. But settled or inconclusive
   becomes **erratic**, which has no error bars. Check the tolerance, and then the readings.
5. With 8 to 200 usable readings, a **lone culprit** comes before any larger set. That's a usable
   reading whose day isn't trusted, and without which the fit is settled or inconclusive, and has it
   out of tolerance and all the others within. If any lone culprit gives a settled fit, exactly one
   such reading is set aside, and that fit is the result. If they all give inconclusive fits, no usable
   reading is set aside, and the seedling is marked as in rule 4. Longer seedlings don't get this rule.

**Choose a tolerance of about five times the noise,** in the heights' units. For the noise, take
`sqrt(squared_error / (readings - 3))` from a few clean seedlings. The demo's is 2 mm, and 10 mm
touched none of 4,000 clean seedlings. A tight tolerance throws good readings away, and makes the bars
too narrow: at twice the noise, they held the truth only 58% of the time. A wide one lets bad readings
stay. With `F64.infinity()`, only NaNs and infinities are set aside.

At 10 mm, over 99.9% of the demo's healthy seedlings settle though one height is ten times too large,
or one frame in twenty reads 0. Their bars hold the truth about two times in three. The limits are:
- **Where several readings are bad, good ones can still be blamed.** Trusting a good reading, or the
  order of one day's readings, can then still change the result. With two slips in ten readings, a good
  one was set aside for one or two seedlings in 100. A good reading can even be the lone culprit, if
  the curve bends to meet the bad ones. And a seedling with two bad readings loses its bars if deleting
  just one gives an inconclusive fit that has all the rest within tolerance.
- **Even one bad reading can, rarely, get a good one blamed.** A good neighbor can be a lone culprit
  too, or the bad one may not be. With one slip in ten or twenty evenly spaced readings, a good one was
  set aside for at most 6 seedlings in 10,000. With eight weekly readings, it was 37. Past 200 readings,
  one blip can still cost several good ones.
- **A lone late reading can be blamed if several others are bad,** since no other reading backs it up.
  With twenty daily readings, two of which slipped, a harvest on day 45 was set aside for about one
  seedling in 20. Those still settle, but their final heights miss by a median of 15%. So trust that day.
  With one slip, it happened to one in 10,000.
- **A steady offset, such as a pot's rim, isn't caught.** With 10 mm added to every height, nearly all
  seedlings still settle, about 14 mm too tall, and half have a reading blamed for it.
- It doesn't try every set of two or more, and takes the first that qualifies. Long runs of bad
  readings are the hardest. With eight zeros in a row among forty readings, about one seedling in eight
  gets no bars, and about as many have a good reading blamed.

## Trusting a harvest
If you're sure of some readings, such as those that you took by hand, give their days as
`trusted_days`. This sunflower's frame on day 24 reads 0, and its harvest is on day 45.

```stet
import lab/seedlings { Measurement }

fn main() {
  days = [0.0, 3.0, 6.0, 9.0, 12.0, 15.0, 18.0, 21.0, 24.0, 45.0]
  heights = [1.3, 1.5, 0.6, 4.1, 12.1, 22.6, 37.2, 56.1, 0.0, 162.6]
  sunflower = List.filled_by(days.size, i => Measurement { day: days[i], height: heights[i] })

  for one in seedlings.fit_robustly([sunflower], tolerance: 10.0, trusted_days: [45.0]) {
    Console.print("set aside {one.set_aside}")
    if one.fit is :settled(found, errors) {
      height = "{found.curve.final_height.to_fixed(1)} ± {errors.final_height.to_fixed(1)}"
      Console.print("final height {height}")
    } else {
      Console.print("no error bars: {one.fit}")
    }
  }
}
```
```text
set aside [8]
final height 164.3 ± 1.9
```

This sunflower gets the same result without `trusted_days`, since its 0 is a lone culprit. Trust also
keeps a harvest where several readings are bad, or there are over 200.
- One list serves the whole batch. It may be in any order, and may repeat a day. A reading's day has to
  equal an entry exactly, and an entry that matches nothing, or is a NaN or an infinity, is ignored.
- Every usable reading on a trusted day stays in the fit, with the same weight as any other. Bad
  readings on other days are still set aside.
- A trusted reading still has to be within tolerance for there to be error bars. If no set is found
  that brings it within, the seedling keeps all its usable readings and is marked, as in rule 4.
- **Check the readings that you trust.** The curve can often bend to meet a wrong harvest, and then it
  settles on a wrong final height, and good readings may be blamed.

## The demo and the benchmarks
Each makes up 50,000 seedlings with 40 measurements each, of which one in twenty has a mishap. In the
benchmarks, one in five has also missed a few measurements, and one in ten has them shuffled.

    stet build demo/main.stet -o tmp/demo && tmp/demo      # a few fits, a tally and a rescue
    stet build bench/main.stet -o tmp/bench && tmp/bench   # times it against the plain version
    stet build bench/load.stet -o tmp/load && tmp/load     # times 500 calls

| One call on a quiet Xeon server | One core | Four cores |
|-|-:|-:|
| Lanes, with AVX-512 | 17 ms | 4.3 ms |
| Lanes, with AVX2 | 29 ms | 8 ms |
| The plain version | 75 ms | |

The results take 72 bytes for each seedling. A batch of over 512 seedlings is shared among the cores.

bench/spoiled.stet times `fit_robustly`, on healthy seedlings with bad readings. A rescue takes
several more fits, of that seedling alone. Unless those blame exactly one reading, rule 5 takes another
fit for each untrusted reading. These are from a busier machine, with four cores.

| 50,000 seedlings | `fit` | `fit_robustly` |
|-|-:|-:|
| Clean | 5.1 ms | 8.0 ms |
| One frame in twenty reads 0 | 9 ms | 320 ms |
| One height is ten times too large | 45 ms | 180 ms |
| The last height is | 95 ms | 240 ms |

One seedling of 100,000 readings, with one in twenty bad, takes about 0.1 s. A search that finds
nothing is slower: about 1.6 s for a whole season with far too tight a tolerance, and 5 to 12 s for
100,000 readings.

Rule 5 costs most where seedlings have several bad readings each, and its cost grows with the square of
their length. With two slips apiece, allow 50 µs for each seedling of 40 readings, and 0.4 to 2 ms for
each of 200. That's 10 to 70 times as long as the search alone. Raising `max_steps` slows those fits too.

A few trusted days add no time if their readings are good. With three of forty days trusted, and a
slipped decimal point that may fall on those too, a season takes about twice as long.

## What's proved
These hold of `fit` itself, for any batch and any `max_steps`. The claims are in seedlings.stet and
proved.stet, and the one on a single step is in fitting/search.stet.
- Each seedling gets one result, in order. It's the same, bit for bit, as that of the plain version
  in fitting/plain.stet, whichever plants share its batch and wherever it comes in the list. All NaNs
  count as one value.
- `fit` always returns, and never panics.
- A seedling is marked as not finite, as having too little data or as never emerged exactly when the
  table of results says so. If several apply, it gets the first that's named here. `not_finite` gives
  the index of the first bad measurement. Every other seedling gets a curve.
- `steps` is at most `max_steps`, and `squared_error` is the computed error of that curve on that
  seedling. The exception is a search that could accept no curve, not even its guess, as when the
  squares overflow. That's undetermined, and its error is infinite.
- Any other curve gets the first of these marks that applies: undetermined, unsettled, not growing,
  inconclusive. If none does, it has error bars. They're worked out at that curve, and are finite and
  not negative.
- A seedling with error bars was measured at least two standard errors past its fitted midpoint, and
  its rate's standard error is at most a quarter of its rate. An inconclusive one fails at least one of
  those tests, with the error bars that it would have had.
- A step is accepted only if it lowers the squared error, and allowing more steps never gives a
  larger one.
- `fit` never gives the mark `erratic`.

These hold of `fit_robustly`, for any batch, tolerance, `max_steps` and trusted days. The claims are in
seedlings.stet and proved.stet, and use the terms in fitting/rules.stet.
- It fails exactly when the tolerance isn't above zero. It always ends, and never panics.
- Each seedling gets one result, in order. Its fit and positions are the same whichever plants share
  its batch.
- Deleting the readings that were set aside and calling `fit` gives the same result, bit for bit,
  except that an erratic fit is then settled or inconclusive.
- If it gives error bars, every reading that it kept is within tolerance. A usable reading is set
  aside only if there are error bars, and it's out of tolerance of their curve.
- The positions ascend and are in the list, and include every NaN and infinity.
- A usable reading on a trusted day is never set aside.
- A seedling with no usable reading on a trusted day gets the same fit and positions, bit for bit, as
  when no day is trusted.
- A seedling with 8 to 200 usable readings, whose fit of them all leaves some out of tolerance, loses
  at most one of them if it has a lone culprit. If a lone culprit gives a settled fit, it loses exactly
  one, and gets error bars.
- Every result follows the five numbered rules under "Setting aside bad readings". The search checks
  each set of readings against rule 3 before it takes it.

**Where the proofs stop.**
- They don't say that a search ever accepts a curve or settles, that a settled curve is the best one,
  or how often its error bars hold the truth.
- They don't say that a bad reading is a lone culprit, or which of several culprits goes. Where there's
  none, they don't say that `fit_robustly` finds the bad readings, or blames only those. That's only
  tested, and it sometimes fails. Good readings can be set aside if the rest settle on a wrong curve.
- They use the package's own curve, equations, stopping rule, test for an undetermined fit and formula
  for error bars. A mistake that was made in both those and the plain version would pass.
- "Within tolerance" is measured by `curve.height_at`. That this gives the fitted curve's height is
  only tested.
- They're about floats as they're computed, with their rounding. They don't cover time, or running out
  of memory. They trust the compiler and Stet's library, which sorts long seedlings and shares the work
  among cores.

## What's only tested
- The arithmetic is right: the exponential, the derivatives, the Cholesky solve and the error bars,
  and that the stopping rule means a minimum. Fits match NIST's certified values for its Rat42 data.
- Healthy seedlings whose growth was measured settle, on a curve that fits at least as well as the
  true one. The schedules include readings that are bunched into visits, and days long before or after
  the season.
- Flat or falling heights get no error bars if they have no noise, and nor does growth that's short of
  its midpoint. With noise, under one seedling in 100 gets bars for 40 flat heights, or gets bars that
  are ten standard errors out when it's cut off after 8, 12, 16 or 20 days.
- The truth is within one standard error about two times in three with 40 measurements, and as often
  as Student's t says with 4, 5 and 8.
- `fit_robustly` rescues at least 99% of healthy seedlings with a slipped decimal point or dropped
  frames, with bars that hold the truth about two times in three. test/spoiled_season.sh checks that
  on seasons of 50,000, and rescues a seedling of 100,000 readings. It prints its times, but doesn't
  check them.
- With their harvest trusted, at least as many seedlings with one or two slipped decimal points settle,
  and nearly all of those that had lost their harvest get a final height within 6 mm of the truth.
- Rule 5 changes nothing for a seedling with no lone culprit, or one whose search blames just one
  reading.
- The built program's vector instructions give the plain version's results. test/full_season.sh
  compares over 250,000 fits, both with AVX-512 (where the processor has it) and without. They include
  every size up to 300 measurements, and seedlings of up to 70,002 among short ones.

## The code
| In fitting/ | What it does |
|-|-|
| schedule.stet | Decides which seedlings share a vector: eight newcomers, or eight stragglers |
| start.stet | Screens a seedling |
| order.stet | Sorts one that's out of order |
| columns.stet | Lays out eight seedlings' measurements, with a column for each lane |
| tallies.stet | Adds up their heights, for the guess |
| guess.stet | Guesses their curves |
| lanes.stet | Runs eight searches side by side |
| sums.stet | Adds up their equations, which takes most of the time |
| rows.stet | Moves one lane's numbers into vectors and out |
| logistic.stet | The curve and its exponential, in plain arithmetic |
| equations.stet | The normal equations and their Cholesky solve |
| search.stet | Damping, accepting a step, stopping and marking the result |
| robust.stet | Decides which of a seedling's readings `fit_robustly` sets aside |
| outliers.stet | Searches for a few readings without which the rest settle |
| culprits.stet | Deletes each reading in turn, to find a lone culprit |
| trusted.stet | Says whether a day is trusted |
| rules.stet | The rules for setting readings aside, for claims only |
| plain.stet | The same arithmetic, written separately for one seedling at a time |
| model.stet | What becomes of one seedling, for claims only. Both versions are proved to match it |
| proofs/ | Lemmas |

To change the arithmetic, change plain.stet first, and then the fast code and model.stet.
`stet prove` fails until all three agree.
