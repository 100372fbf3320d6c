# Notes

## Open questions
- Should a seedling get error bars if its growth hasn't clearly slowed? Today it can, and rule 5 then
  fails. Of the demo's healthy seedlings cut off after 16 days, 67% settle, and 13% of those have a
  final height over ten standard errors from the truth. After 25 days, under 0.1% do. Refusing wide
  bars doesn't cure it. Refusing a curve that doesn't clearly beat plain exponential growth removes
  over nine in ten of those, but needs a second search, and denies bars to two thirds of what settles.
- Should a search try a second guess? With one, it can settle on a curve that isn't the best, against
  rule 5, when the measurements miss most of the growth. With one record 100 days before the season
  and no more until day 22, about 2% of the demo's seedlings do. A second would about double the time.
- The spec doesn't say whether a seedling with too little data for error bars should still get a
  curve. It gets none, since a curve through three points fits them exactly and says nothing about
  how wrong it is.
- Should error bars be widened for a seedling with few measurements? Rule 5's "two times in three"
  needs about ten or more. With eight it's 64%, with five 58% and with four 50%, as Student's t says.
  They aren't widened, since the spec asks for standard errors, and NIST's certified ones aren't either.

## Rules that must always hold
1. My seedling gets the same result, to the last bit, as the plain version gives it alone, whichever
   plants share its batch and wherever it comes in the list.
2. A step that is accepted never makes my seedling's fit worse.
3. A fit that didn't settle is marked, and never comes with error bars.
4. A seedling with too little data for error bars is marked.
5. A settled fit is a least-squares fit, and its error bars are honest: the truth is within one
   standard error about two times in three.
6. I get one result for each seedling, in order, and one bad seedling can't crash or hang the batch.

## Other rules that a user would notice
- A search has settled when an undamped step would remove less than 1e-8 of the squared error, or
  would move the curve by less than 1e-9 of its final height. That's a local minimum, from one guess.
- `max_steps` counts rejected steps too. With 0, the curve is the starting guess. Where the growth
  falls in a gap between measurements, a few searches need more than 100, and come back unsettled.
- A step at most halves or doubles the rate, and moves the midpoint by at most 2 / rate. So the guess
  decides whether the rate is positive or negative.
- A seedling gets the first mark that applies: not finite, too little data, never emerged,
  undetermined, unsettled, not growing.
- A fit is undetermined if noise of a millionth of its final height would give the final height or the
  rate a standard error as large as itself, or the midpoint one of 1 / rate. It's judged where the
  search stopped.
- Heights that are only noise around a constant settle up to about one time in four. The error bar on
  the rate is then nearly always over half the rate, and usually larger than it.
- Heights with no noise get error bars near zero, which leave out the stopping rule's own 1e-9.
- Negative heights are fitted like any others, since noise can put a small seedling below zero.
  Outliers aren't discarded.
- Measurements are sorted by day first, so their order only matters among those of the same day, and
  then only through rounding and the starting guess.
- Heights whose squares overflow or vanish (beyond about 1e154, or under about 1e-158) come back
  undetermined or unsettled, and the curve that comes with such a mark may hold a NaN.
- Each core needs 128 to 256 bytes of scratch space for each measurement of its longest seedling, and
  up to 128 more if seedlings that long are out of order.
