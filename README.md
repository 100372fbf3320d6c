# seedlings
This Stet package turns a season of height measurements into a growth curve for each of thousands of
seedlings. It returns each plant's final height, growth rate and midpoint with their error bars, or
a mark that says why there are none. The curve is the logistic:

    height = final_height / (1 + exp(-rate * (day - midpoint)))

It uses Levenberg-Marquardt on eight seedlings at a time, one in each vector lane, on every core.

## Fitting a season
Add this folder to your project with `stet add DIR lab/seedlings`, where DIR is its path. Then give
`fit` a list of measurements for each seedling.

```stet
import lab/seedlings { Measurement }

fn main() {
  heights = [2.1, 6.0, 17.9, 41.2, 66.3, 81.0, 86.8, 89.5]
  bean = List.filled_by(heights.size, i => Measurement { day: F64(4 * i), height: heights[i] })
  pea: List<Measurement> = [Measurement { day: 0.0, height: 1.5 }]

  for fit in seedlings.fit([bean, pea]) {
    if fit is :settled(found, errors) {
      height = "{found.curve.final_height.to_fixed(1)} ± {errors.final_height.to_fixed(1)}"
      rate = "{found.curve.rate.to_fixed(3)} ± {errors.rate.to_fixed(3)}"
      Console.print("final height {height}, rate {rate}")
    } else {
      Console.print("no error bars: {fit}")
    }
  }
}
```
```text
final height 89.9 ± 0.3, rate 0.302 ± 0.003
no error bars: too_little_data
```

`fit(seedlings, max_steps = 100)` returns one result for each seedling, in order. Each seedling has
its own days, in any order and any units. Leave out a measurement that's missing. A seedling gets the
first of these results that applies.

| Result | Meaning |
|-|-|
| `:not_finite(index)` | That measurement is the first that holds a NaN or an infinity. |
| `:too_little_data` | There are fewer than four measurements, or fewer than three different days. |
| `:never_emerged` | No height is above zero. |
| `:undetermined(found)` | Very different curves fit just as well, as when the heights never change. |
| `:unsettled(found)` | The search ran out of steps or got stuck, as it may if growth hasn't yet slowed. |
| `:not_growing(found)` | The best curve falls, or lies below zero. |
| `:inconclusive(found)` | The measurements don't show the growth. Measure for longer, earlier or more often. |
| `:settled(found, errors)` | This is a least-squares fit, and the only result with error bars. |

`found` has the best `curve`, its `squared_error` and the number of `steps` that were tried.
`curve.height_at(day)` gives a point on the curve. Each error bar is one standard error.

A fit is inconclusive unless the seedling was measured at least two standard errors past its midpoint,
and its rate's standard error is at most a quarter of its rate. One more measurement at harvest can be
enough to mend that.

## Setting aside bad readings
One slipped decimal point, dropped frame or NaN can cost a seedling its fit. `fit_robustly` leaves
such readings out, and tells you which they were. It never leaves out a finite reading on a day that
you trust, such as a harvest that you measured by hand.

This sunflower's decimal point slipped on day 18, and its frame on day 22 reads 0. Without trust, its
good harvest on day 45 is blamed too, and its final height comes out too large.

```stet
import lab/seedlings { Measurement, RobustFit }

fn show(one: RobustFit) {
  if one.fit is :settled(found, errors) {
    height = "{found.curve.final_height.to_fixed(1)} ± {errors.final_height.to_fixed(1)}"
    Console.print("set aside {one.set_aside}, final height {height}")
  } else {
    Console.print("no error bars: {one.fit}")
  }
}

fn main() {
  camera = [3.2, 5.0, 5.1, 9.4, 16.1, 18.2, 22.6, 34.1, 42.9, 604.0, 73.4, 0.0, 108.0, 124.0]
  sunflower = List.filled_by(camera.size, i => Measurement { day: F64(2 * i), height: camera[i] })
    + [Measurement { day: 45.0, height: 171.9 }]

  show(seedlings.fit_robustly([sunflower], tolerance: 10.0)[0])
  show(seedlings.fit_robustly([sunflower], tolerance: 10.0, trusted_days: [45.0])[0])
}
```
```text
set aside [9, 11, 14], final height 199.5 ± 14.1
set aside [9, 11], final height 174.4 ± 1.9
```

`fit_robustly(seedlings, tolerance, max_steps = 100, trusted_days = [])` returns a `fit` and a list
`set_aside` for each seedling, in order. The positions count from 0, and ascend. It fails with
`BadTolerance` unless the tolerance is above zero. A reading is *within tolerance* of a curve if its
height differs from the curve's by no more than that.
1. Readings that hold a NaN or an infinity are always set aside. The others are *usable*.
2. If `fit` gives the usable readings no curve, or has them all within tolerance, that's the result.
3. Otherwise, if there are eight or more, it looks for up to one in five to set aside. The rest have to
   settle on a curve that has all of them within tolerance, and none of those that went. The result is
   the fit of the rest.
4. If it finds none, the result is the fit of all the usable readings, but settled or inconclusive
   becomes `:erratic(found)`, which has no error bars. Check the tolerance, and then the readings.
5. With 8 to 200 usable readings, a *lone culprit* comes before any larger set. That's an untrusted
   reading without which the fit is settled or inconclusive, and has only that one out of tolerance.
   If any lone culprit gives a settled fit, just one such reading goes. If they all give inconclusive
   fits, none goes, and rule 4 applies.

**Choose a tolerance of about five times the noise.** For the noise, take
`sqrt(squared_error / (readings - 3))` from a few clean seedlings. With `F64.infinity()`, only NaNs and
infinities are set aside.

**One list of trusted days serves the whole batch.** It may be in any order, and may repeat a day. A
reading's day has to equal an entry exactly, and other entries are ignored. A trusted reading counts and
weighs like any other, and has to be within tolerance for there to be error bars.

## Limits
The figures are for made-up seedlings, with noise of 2 mm and a tolerance of 10 mm.

**Error bars can mislead.**
- They're linearized, and assume that the noise is independent and about the same size on every day. A
  coarse ruler narrows them, and a repeated row counts as a new reading.
- They hold the truth about two times in three with many measurements, but only half the time with
  four. A settled fit can still have wide ones, so look at them.
- A few seedlings that have barely emerged settle far too low. After ten days under one in 100 settles,
  but nine in ten of those are over ten standard errors out. So don't trust the few error bars in a
  young batch that's nearly all marked.
- A steady offset, such as a pot's rim, isn't caught. With 10 mm added to every height, nearly all
  seedlings settle about 14 mm too tall, and half have a reading blamed for it.
- A tight tolerance throws good readings away and makes the bars too narrow. A wide one lets bad
  readings stay.

**A healthy seedling can be marked.**
- Measurements have to cover the growth. About a quarter of seedlings lose their bars if they're first
  measured on day 22, or last on day 24.
- Each search finds the best curve near one guess. If the measurements miss most of the growth, a quite
  different curve may fit better. On very lopsided schedules, the guess can fail altogether.
- `fit_robustly` doesn't try every set of readings, and takes the first that qualifies. Runs of bad ones
  are the hardest. With eight zeros in a row among forty, about one seedling in eight gets no bars, and
  about as many have a good reading blamed.
- If a camera dies for its last four frames before a ruler takes over, over half the seedlings get no
  bars.
- A seedling with two bad readings loses its bars if deleting just one gives an inconclusive fit that
  has all the rest within tolerance.

**The wrong reading can be blamed.**
- With two slips in ten readings, a good one goes for one or two seedlings in 100. It can even be the
  lone culprit, if the curve bends to meet the slips. Where several readings are bad, trusting a good
  one or reordering one day's readings can change the result.
- Even one bad reading can get a good one blamed, since a good neighbor can be a lone culprit too, or
  the bad one may not be. That's rare among ten or twenty closely spaced readings. But with eight weekly
  ones, a reading that's ten times too small in mid-growth puts about a quarter of seedlings ten
  standard errors out. Past 200 readings, one blip can cost several good ones.
- A lone late reading has no other to back it up. With two slips in twenty daily readings, about one
  seedling in 20 loses its harvest, and then typically misses its final height by 15%. So trust that day.
- The curve can bend to meet a wrong harvest, and good readings may then be blamed, so check those that
  you trust. A harvest that's ten times too large usually settles on a wrong height, even untrusted. A
  slip just before a harvest can pass for a spurt.

**Bad readings take time.** On four cores, `fit` takes under 10 ms for 50,000 healthy seedlings with 40
measurements each, and the results take 72 bytes apiece. `fit_robustly` takes up to about 0.3 s if each
has one slip or a few dropped frames.
- It takes about twice as long if bad readings can fall on trusted days, and 1.6 s if the tolerance is
  far too tight.
- Rule 5 may make a fit for each reading, so its cost grows with the square of a seedling's length, and
  with `max_steps`. With two slips apiece, allow 50 µs for a seedling of 40 readings, and 2 ms for 200.
- A seedling of 100,000 readings takes about 0.1 s to rescue, but 5 to 12 s if the search finds nothing.

## What's proved
These hold for any batch and any arguments. The claims are in seedlings.stet and claims/, and the one on
a single step is in fitting/search.stet.
- Both calls always end, and never panic. `fit_robustly` fails exactly when the tolerance isn't above
  zero.
- Each seedling gets one result, in order, which is the same whichever plants share its batch. From
  `fit`, it's bit for bit that of the plain version in fitting/plain.stet. All NaNs count as one value.
- `fit` gives each seedling the first result in the table that applies, and never `erratic`. A seedling
  with error bars was measured two standard errors past its fitted midpoint, and has its rate known to
  within a quarter. Its bars are worked out at its curve, and are finite and not negative.
- `steps` is at most `max_steps`, and `squared_error` is the computed error of that curve. The exception
  is a search that could accept no curve at all, which is undetermined and has an infinite error.
- A step is accepted only if it lowers the squared error, and allowing `fit` more steps never gives a
  larger one.
- `fit_robustly` follows its five rules, and its positions ascend and are in the list. The search checks
  each set of readings against rule 3 before it takes it.
- Deleting the readings that were set aside and calling `fit` gives the same result, bit for bit, except
  that an erratic fit is then settled or inconclusive.
- A usable reading on a trusted day is never set aside. A seedling with no such reading gets the same
  result as when no day is trusted.

The proofs don't say that a search ever settles, that its curve is the best one, or that the readings
which it blames are the bad ones. They use the package's own curve, equations, stopping rule, test for
an undetermined fit and formula for error bars, so a mistake in both those and the plain version would
pass. They're about floats as they're computed, and don't cover time or running out of memory. They
trust the compiler and Stet's library.

## What's only tested
- The arithmetic is right, `height_at` gives the fitted curve's height, and the stopping rule means a
  minimum. Fits match NIST's certified values for its Rat42 data.
- Healthy seedlings whose growth was measured settle, on a curve that fits at least as well as the true
  one. The schedules include bunched visits, and days long before or after the season.
- Flat or falling heights get no error bars if they have no noise, and nor does growth that's short of
  its midpoint. With noise, under one seedling in 100 gets bars for 40 flat heights, or gets bars that
  are ten standard errors out when its season is cut short.
- The bars hold the truth as often as Student's t says, with 4, 5, 8 and 40 measurements.
- `fit_robustly` rescues at least 99% of seedlings with forty readings and a slipped decimal point or
  dropped frames, and touches no clean one at five times the noise. Trusting a harvest mends nearly all
  of those that had lost it.
- If several lone culprits give settled fits, the choice among them is as NOTES.md says. If there's no
  culprit, any set that the search finds is taken.
- The built program's vector instructions give the plain version's results, with and without AVX-512.

## Working on the package
Run `stet prove` and `stet test --scripts` after a change. To change the arithmetic, change
fitting/plain.stet first, and then the fast code and fitting/model.stet. The proofs fail until all three
agree. Those two files, fitting/rules.stet and tests/robust_rules.tests check the fast code, so keep
them separate from it.

| Where | What's there |
|-|-|
| seedlings.stet | It has the two calls and their types. |
| fitting/schedule.stet | `fit` starts here. It screens seedlings, and runs their searches in lanes.stet. |
| fitting/robust.stet | It picks the readings to set aside, by the searches in outliers.stet and culprits.stet. |
| fitting/proofs/ | Each file has lemmas for the module of the same name. |
| claims/ | These parts of proved.stet say what a caller can rely on. |
| tests/ | Each file checks one topic, or holds helpers that the tests share. |
| test/ | These scripts check the built code on whole seasons. |
| demo/ | main.stet fits a made-up season, and prints a few results. |
| bench/ | main.stet and load.stet time `fit`, and spoiled.stet times `fit_robustly`. |

Build the demo or a benchmark with a command such as `stet build demo/main.stet -o tmp/demo`.
