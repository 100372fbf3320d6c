// Looks for a few readings that spoil one seedling's fit.
//
// The fit of all the readings is no guide to them, since one wild height drags the curve towards
// itself and away from the good ones. So a search starts from a curve that they're unlikely to have
// moved. It fits the readings near that curve, then those near the new one, and so on until they
// stay the same. Trusted readings are in each of those fits, however far off they are.

import ../seedlings { Curve, Fit, Measurement }
import ./blame { Band, distance, fewest_readings }
import ./rules
import ./schedule { fit_alone }
import ./trusted { TrustedDays }

// Most searches take one round, but thousands of readings and a tight tolerance can take a dozen.
// One that still leaves out too many readings after the first few hardly ever recovers.
const most_rounds = 20
const most_wide_rounds = 3

// This many medians are plenty to start from, however long a seedling is.
const most_medians = 40

fn misses_trusted(band: Band, readings: [Measurement], trusted: TrustedDays) -> Bool {
  trusted.has_any(readings) and readings.any(m => trusted.has(m.day) and not band.has(m))
}

fn most_to_blame(usable: [Measurement]) -> Size { usable.size / 5 }

// A settled fit of just the readings that are within tolerance of it, if one is found that leaves
// few enough out, and none that's trusted.
pub fn fit_without(
  usable: [Measurement],
  tolerance: F64,
  max_steps: Size,
  trusted: TrustedDays,
) -> Fit? {
  claim if result is some(fit) { rules.qualifies(fit, usable, tolerance, max_steps) }
  claim if result is some(fit) { rules.keeps_days(fit, usable, tolerance, trusted.days) }

  if usable.size < fewest_readings { return none }

  sorted = usable.sorted_by(m => m.day)
  if is_falling(sorted, tolerance) { return none }

  for start in starts {
    found = fit_alone(start.readings(sorted), max_steps).attempt() else continue
    if refine(usable, found.curve, tolerance, max_steps, trusted) is some(fit) { return fit }

    // If only trust stood in this start's way, a trusted reading is probably bad. The other starts
    // would hardly ever do better, and each fit that holds a wild height is slow.
    first = Band { curve: found.curve, tolerance }
    if misses_trusted(first, usable, trusted)
        and first.count_outside(usable) <= most_to_blame(usable) {
      fit = refine(usable, found.curve, tolerance, max_steps, TrustedDays([])) else continue
      last = Band { curve: (try fit.attempt()).curve, tolerance }
      return if misses_trusted(last, usable, trusted) { none } else { fit }
    }
  }

  none
}

// Whether the heights fall too far for any growing curve, whichever readings are blamed. This only
// saves time. Over half the readings at each end are kept, so some lie on each side of its median.
fn is_falling(sorted: [Measurement], tolerance: F64) -> Bool {
  require sorted.size >= fewest_readings

  count = 2 * most_to_blame(sorted) + 1
  drop = median_height(sorted.first_items(count)) - median_height(sorted.last_items(count))
  drop > 2.0 * tolerance
}

// Follows one starting curve to a fit that qualifies, or gives up on it.
fn refine(
  usable: [Measurement],
  first: Curve,
  tolerance: F64,
  max_steps: Size,
  trusted: TrustedDays,
) -> Fit? {
  require usable.size >= fewest_readings
  claim if result is some(fit) { rules.qualifies(fit, usable, tolerance, max_steps) }
  claim if result is some(fit) { rules.keeps_days(fit, usable, tolerance, trusted.days) }

  var kept = band_around(first, usable, tolerance)
  for round in 1..=most_rounds {
    fit = fit_alone(usable.filter(m => kept.has(m) or trusted.has(m.day)), max_steps)
    found = try fit.attempt()
    next = band_around(found.curve, usable, tolerance)
    within = Band { curve: found.curve, tolerance }
    is_wide = within.count_outside(usable) > most_to_blame(usable)
    if usable.all(m => next.has(m) == kept.has(m) or trusted.has(m.day)) {
      if misses_trusted(within, usable, trusted) { return none }
      return if fit is :settled(_, _) and not is_wide { fit } else { none }
    }

    if is_wide and round >= most_wide_rounds { return none }
    kept = next
  }

  none
}

// The band of the tolerance, or if that leaves too many readings out, the narrowest that doesn't.
fn band_around(curve: Curve, usable: [Measurement], tolerance: F64) -> Band {
  require usable.size > 0

  band = Band { curve, tolerance }
  if band.count_outside(usable) <= most_to_blame(usable) { return band }

  var distances = usable.map(m => distance(m, curve))
  distances.sort()
  Band { curve, tolerance: distances[usable.size - 1 - most_to_blame(usable)] }
}

type Fifth = Int where 0 <= it < 5

// What a starting curve is fitted to.
type Start =
  // These follow the growth closely, and are nearly always enough.
  | narrow_medians
  // Each of these is of over twice as many heights as can be blamed, so no cluster can outvote it.
  | wide_medians
  // A run of bad readings shifts any median near it, so this leaves out a whole fifth of them.
  | without_fifth(Fifth)

// These are tried in turn. A bad reading does the most harm at the end, so those fifths go first.
const starts = [
  Start.narrow_medians,
  :wide_medians,
  :without_fifth(4),
  :without_fifth(3),
  :without_fifth(2),
  :without_fifth(1),
  :without_fifth(0),
]

fn Start.readings(self, sorted: [Measurement]) -> List<Measurement> {
  require sorted.size >= fewest_readings

  match self {
    :narrow_medians => medians(sorted, max(1, sorted.size / 20))
    :wide_medians => medians(sorted, most_to_blame(sorted))
    :without_fifth(k) => sorted[..sorted.size * k / 5] + sorted[sorted.size * (k + 1) / 5..]
  }
}

// Replaces heights by the median of those within `reach` places. It leaves out the readings that
// are nearer than that to an end.
fn medians(sorted: [Measurement], reach: Size) -> List<Measurement> {
  require sorted.size > 2 * reach

  var smoothed = List<Measurement>()
  for i in reach..sorted.size - reach by sorted.size.ceil_div(most_medians) {
    smoothed.push(Measurement { ..sorted[i], height: median_height(sorted[i - reach..=i + reach]) })
  }

  smoothed
}

fn median_height(readings: [Measurement]) -> F64 {
  require readings.size > 0

  var heights = readings.map(m => m.height)
  heights.sort()
  heights[heights.size / 2]
}
