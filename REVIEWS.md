# Reviews
The five bugs below are fixed, and their inputs are in tests/one_bad_reading.tests. The figures are
from before that.

## 2027-01-06, at 00febc9
I called the built library on seedlings made from the demo's known curves, mostly 10,000 at a time.
Below, the noise is 2 mm and the tolerance is 10.
- `fit`: some 35 schedules, units and kinds of noise, including Unix times, many readings on one day
  and a million readings, and `max_steps` up to 2^56. It matched the plain version bit for bit in
  600,000 fits of mixed and odd seedlings. I found no bug in it.
- `fit_robustly`: slipped decimal points, zeros, 9999, a stuck camera and mistyped days, with and without
  trusted days, and in reverse order. I compared its results with deleting just the bad readings. I also
  tried 100,000 readings with every day trusted. Nothing panicked or hung.

### Bugs
**1. A seedling that's still growing loses its latest good readings, and settles far too low.**
- Input: `fit_robustly` on days 0 to 19, where only day 14's frame is bad. The heights are 0, 3.3, -2.6,
  1.1, 1.7, 0.9, 2.5, 3.8, 6.1, 7.0, 8.4, 16.2, 20.6, 26.6, 0, 35.0, 42.5, 57.9, 67.1, 74.8.
- Right: a mark, with no error bars, and days 17 to 19 kept. The true final height is 135.8, and with
  day 14 deleted the fit is inconclusive, at 131.6.
- Seen: it sets aside [14, 17, 18, 19], and is **settled at 53.6 ± 6.4**. The plant had been measured
  taller than that on three days in a row, and was still rising.
- Likewise for 3.7, -0.8, -0.8, 1.8, -1.7, -1.7, 1.2, 0.2, 0.9, 3.1, 5.6, 6.6, 15.4, 21.1, 29.1, 36.4,
  52.6, 71.9, 86.1, 1012. It sets aside [16, 17, 18, 19], and settles at 48.1 ± 7.7. The truth is 148.4,
  and without the last reading it's inconclusive, at 152.9.
- README.md says that with one bad reading in twenty evenly spaced ones, a good one was blamed for "none
  of 10,000". That holds on days 0, 2, … 38. On days 0 to 19, with one slipped decimal point each, it's
  35 of 10,000, and 20 of those settle over ten standard errors from the truth. The warnings about a lone
  late reading and about seedlings that have barely emerged don't cover these.

**2. The order of one day's readings decides whether a seedling is rescued.** This is minor, since the
result is marked.
- Input: `fit_robustly` on three readings on each of days 7, 14, 21, 28 and 35. The heights are
  0, 1.4, -1.9; -1.7, -0.6, 3.9; 32.5, 334, 31.5; 152.5, 150.2, 150.8; 185.3, 182.9, 186.6.
- Right: the 334 is set aside, and it's settled at 187.0 ± 1.2. That's what it returns if the 334 is
  listed before the 32.5, and NOTES.md says that order matters as little as it does to `fit`.
- Seen: it's erratic, at 168.2, with nothing set aside. With three or four readings at each weekly visit
  and one slip, reversing the list gives or takes away the bars of 14 to 19 seedlings in 10,000.

### For the owner to decide
These keep to the written rules, or are gaps that README.md or NOTES.md names, but could hurt a user.
- **A wrong harvest usually settles, even if it isn't trusted.** With twenty daily readings and a harvest
  that's ten times too large, 59% settle at over five times their true height, and 72% if it's trusted.
  README.md warns only about trusted ones.
- **A slip in the last camera reading can pass for a spurt.** On days 0 to 19 and 45, take 1.4, -0.7, 1.5,
  -0.8, 1.3, -1, 1.1, -0.4, 1.1, -3.1, -0.4, 0.2, 2.3, 1.8, 2.6, 7.1, 5.1, 6.6, 11.6, 115, 124.1. Nothing
  is set aside, and the rate settles at 4.8 ± 0.5, where the truth is 0.31. Trusting day 45 doesn't help.
- **Weekly readings fare worse than README.md's figures suggest.** With twenty of them and one slip, a good
  reading is blamed for 1.5% of seedlings. With eight, and day 21's ten times too small, over a fifth
  settle with a parameter that's more than ten standard errors out.
- **One plain dropped frame can be missed.** Weekly from day 0, the heights 1, 2.9, 1.4, 25.8, 79.3, 0,
  104.1, 105.1, 103.7, 101.6, 103.6, 104.4 are erratic, though without the 0 they settle at 103.8 ± 0.6.
  With the 0 on that day, about one seedling in 22 is missed.
- **Trusting a good harvest can cost a rescue,** though I saw that at most 7 times in 10,000. On days 0, 3,
  … 24 and 45, the heights 3.4, 5.4, 0, 17.6, 32, 0, 72.6, 0, 91.7, 93.9 settle at 94.4 ± 2.9 without
  [5, 7]. With day 45 trusted they're erratic, though the ticket says that bad readings on other days
  are still set aside.
- **One guess isn't always enough.** Measured daily for a year from day 20, 156 of 10,000 healthy seedlings
  are `not_growing`. With ten readings during growth, and then one a minute for ten days from day 50,
  179 of 500 are unsettled, and `fit_robustly` takes 27 s over that batch, where `fit` takes 1 s.
- **Young batches and pot rims give wrong heights with no mark,** as README.md says. After ten days, 47 of
  the 52 that settle are over ten standard errors out. With a rim of 10 mm, 31% of a full season are.

### What's called proved
The rules in README.md match their claims, but it left out two gaps, which it now names. The claims
share `height_at` with the code, and none ties it to the curve that's fitted. They also take the test
for `undetermined` from the code.

## 2027-01-07, at 4ca355b
I added the package to a fresh project with `stet add`, and called it on seedlings made from known
curves. I looked where the last review didn't, and its two bugs are still open. Unless I say otherwise,
the curves are the demo's, the noise is 2 mm and the tolerance is 10.
- `fit`: fast, slow, early, late and tiny growers on nine schedules, gaps over the growth, empty pots,
  coarse rulers, repeated rows, and long seedlings among short ones. I found no bug in it.
- `fit_robustly`: a frequent camera followed by a ruler, cameras that die, error codes from -9999 to
  1.7e308 as heights, codes and timestamps as days, ten schedules with trusted days, and `max_steps`
  from 0 to 10^9. I compared it with deleting just the bad readings. Nothing panicked or hung.

### Bugs
All three are in `fit_robustly`. Each result meets the proved rules, which don't say which readings are
the right ones to blame. Each input has one bad reading, and settles correctly once that's deleted.

**1. One early blip throws away a finished season's ruler readings, and a 200 mm plant settles at 2.5.**
- Input: 56 camera readings, on days 0, 0.25, … 13.75. Positions 0 to 40 read 0, 41 to 51 read 1, and
  52 to 55 read 2, except that position 8 reads 20. Then days 14, 21, 28, 35 and 42 read 2, 34, 154, 196
  and 200. No day is trusted.
- Right: only position 8 is set aside, and it's settled at 199.9 ± 0.2. The truth is 200, and even plain
  `fit` gives 199.9 ± 2.0, with the blip left in.
- Seen: it sets aside [8, 57, 58, 59, 60], and is **settled at 2.5 ± 0.5**. Tolerances of 5 and 15 give
  the same. Trusting day 42 mends it, but trusting day 21 makes it erratic.
- With noise, an hourly camera for a week, those five ruler days and one frame 20 mm too high, 49 of
  10,000 settle at under half their height, and 227 lose a good ruler reading. `fit` has only one of them
  over five standard errors out.
- It's akin to the last review's first bug, but this plant has stopped growing, and its late readings
  back each other up. So README.md's warnings about a lone late reading and a growing seedling miss it.

**2. Trusting a good harvest makes it blame other good readings, and spoils a fit that was right.**
- Input: 168 camera readings, on days 0, 1/24, … 167/24. Positions 0 to 149 read 0, and the rest read 1,
  except that position 48 reads 20. Then days 14, 21, 28, 35 and 42 read 14, 79, 99, 100 and 100. Day 42
  is trusted.
- Right: only position 48 is set aside, with rate 0.454 ± 0.003 and midpoint 18.06 ± 0.03. The truth is
  0.45 and 18. That's what it returns with no day trusted, and it keeps the harvest then too.
- Seen: it sets aside [48, 168, 169], and is **settled with rate 1.69 ± 0.14 and midpoint 9.5 ± 0.2**.
  That curve is at 99.6 on day 14, when the plant measured 14.
- Of the 10,000 noisy seedlings above, 471 have just their blip set aside with no day trusted, and lose
  good ruler readings once day 42 is. Most stay within five standard errors. NOTES.md says that trust
  can change which set is found, but README.md recommends it as the cure for blamed readings. With all
  five ruler days trusted, only one is that far out.

**3. One dropped frame among forty evenly spaced readings can cost a fast grower its growth.**
- Input: days 0, 3, … 117, where only day 30's frame is bad. The heights are 3, 0, -1, 4, 1, 0, -2, 9, 51,
  82, 0, 91, 92, 91, 92, 87, 90, 90, 90, 92, 93, 93, 97, 92, 92, 94, 92, 93, 91, 91, 94, 94, 93, 94, 90,
  93, 96, 96, 90, 92.
- Right: only position 10 is set aside, with rate 0.75 ± 0.06 and midpoint 23.8 ± 0.1. The truth is 0.74
  and 23.84.
- Seen: it sets aside positions 8 to 14, and is **settled with rate 0.22 ± 0.02 and midpoint 33.1 ± 1.1**.
  The plant had been measured at 82 of its 92 mm on day 27.
- With rates from 0.5 to 1 on those days, and one frame that reads 0, good readings are blamed for 180 of
  10,000, and 5 settle over ten standard errors out. With the demo's rates it's 12 and none. README.md
  warns about few readings, late ones and long runs of bad ones, and this is none of those.

### For the owner to decide
These keep to the written rules, or are gaps that README.md or NOTES.md names, but could hurt a user.
- **A coarse ruler gives bars that are far too narrow.** A grown plant reads the same every day, so its
  errors aren't independent. Measured daily for 60 days to the nearest 5 mm, with noise of 1 mm, the final
  height's bar holds the truth 40% of the time. Over 120 days it's 17%. README.md names the assumption,
  but not that rounding breaks it.
- **A repeated row turns too little data into a perfect fit.** Heights 5, 40 and 90 on days 7, 14 and 21
  are `too_little_data`. With the last row listed twice, they settle at 100.87 ± 0.00000003.
- **A camera that dies before the ruler takes over isn't handled well.** Take days 0 to 19, and trusted
  days 30, 45 and 60. If the last two frames read 0, a good reading is blamed for 3% of seedlings. If the
  last four do, 54% lose the bars that they'd have without those frames. README.md's figure for a run of
  zeros is one in eight.
- **A search that finds nothing can outlast README.md's "up to 5 s".** For 100,000 readings of a
  seedling's first six days, with one slip and a tolerance of 3, it took 7 s here, where `fit` took
  0.1 s. With two trusted days it took 12 s. At a tolerance of 10 with `max_steps` of 10,000, it took 99 s.
