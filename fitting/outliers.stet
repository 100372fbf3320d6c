// Looks for a few readings that spoil one seedling's fit.
//
// The fit of all the readings is no guide to them, since one wild height drags the curve towards
// itself and away from the good ones. So a search starts from a curve that they're unlikely to have
// moved, and refines it until it's the fit of just the readings near it. Such a fit "qualifies" if
// it's settled, and leaves few enough readings out of tolerance.

import ../seedlings { Curve, Fit, Measurement }
import ./blame { Band, distance, fewest_readings }
import ./rules
import ./schedule { fit_alone }
import ./trusted { TrustedDays }

// Most searches take one round, but thousands of readings and a tight tolerance can take a dozen.
// One that still leaves out too many readings after the first few hardly ever recovers.
const most_rounds = 20
const most_wide_rounds = 3

// This many medians are plenty to start from, however long a seedling is.
const most_medians = 40

// Looks for a set of readings to blame, with none that's trusted. It returns the settled fit of the
// rest, which are just those within tolerance of it, or none if it finds no such set.
pub fn find_set(
  usable: [Measurement],
  tolerance: F64,
  max_steps: Size,
  trusted: TrustedDays,
) -> Fit? {
  claim if result is some(fit) { rules.qualifies(fit, usable, tolerance, max_steps) }
  claim if result is some(fit) { rules.keeps_days(fit, usable, tolerance, trusted.days) }

  if usable.size < fewest_readings { return none }

  sorted = usable.sorted_by(m => m.day)
  if is_falling(sorted, tolerance) { return none }

  for start in starts {
    first = blame.band_around(fit_alone(start.readings(sorted), max_steps), tolerance) else continue
    if refine(usable, first, max_steps, trusted) is some(fit) { return fit }

    // A fit that's found without trust ends the search either way. If its curve has come to meet
    // every trusted reading, it's as valid as any other. If not, one of those is probably bad. The
    // other starts would hardly ever do better, and each fit that holds a wild height is slow.
    if retry_without_trust(usable, first, max_steps, trusted) is some(fit) {
      return if blames_trusted(fit, usable, tolerance, trusted) { none } else { fit }
    }
  }

  none
}

// Fits the readings near a starting curve, then those near the new curve, and so on until they stay
// the same. Trusted readings are in every fit, however far off they are. It returns the last fit if
// that qualifies.
fn refine(usable: [Measurement], first: Band, max_steps: Size, trusted: TrustedDays) -> Fit? {
  require usable.size >= fewest_readings
  claim if result is some(fit) { rules.qualifies(fit, usable, first.tolerance, max_steps) }
  claim if result is some(fit) { rules.keeps_days(fit, usable, first.tolerance, trusted.days) }

  var near = nearby(first, usable)
  for round in 1..=most_rounds {
    fit = fit_alone(usable.filter(m => near.has(m) or trusted.has(m.day)), max_steps)
    band = try blame.band_around(fit, first.tolerance)
    next = nearby(band, usable)
    if usable.all(m => next.has(m) == near.has(m) or trusted.has(m.day)) {
      // A wider reach, or trust, may have put a reading in the fit that's out of tolerance.
      is_all_within = not next.is_widened and not misses_trusted(band, usable, trusted)
      return if fit is :settled(_, _) and is_all_within { fit } else { none }
    }

    if next.is_widened and round >= most_wide_rounds { return none }
    near = next
  }

  none
}

// A starting curve that suits enough readings, but misses a trusted one, may have failed only
// because that one was forced into its fits. This refines such a curve again with nothing forced
// in, so its fit may blame a trusted reading.
fn retry_without_trust(
  usable: [Measurement],
  first: Band,
  max_steps: Size,
  trusted: TrustedDays,
) -> Fit? {
  require usable.size >= fewest_readings
  claim if result is some(fit) { rules.qualifies(fit, usable, first.tolerance, max_steps) }

  if not misses_trusted(first, usable, trusted) or misses_too_many(first, usable) { return none }
  refine(usable, first, max_steps, TrustedDays([]))
}

// The readings that are near enough to a curve to go into the next fit.
data Nearby {
  curve: Curve,
  reach: F64,
  is_widened: Bool,  // Whether the reach had to be more than the tolerance.
}

inline fn Nearby.has(self, m: Measurement) -> Bool {
  claim result == rules.is_within(m, @curve, @reach)

  distance(m, @curve) <= @reach
}

// Reaches as far as the tolerance, or if that leaves too many readings out, just far enough not to.
fn nearby(band: Band, usable: [Measurement]) -> Nearby {
  require usable.size > 0

  if not misses_too_many(band, usable) {
    return Nearby { curve: band.curve, reach: band.tolerance, is_widened: false }
  }

  var distances = usable.map(m => distance(m, band.curve))
  distances.sort()
  reach = distances[usable.size - 1 - most_to_blame(usable)]
  Nearby { curve: band.curve, reach, is_widened: true }
}

fn most_to_blame(usable: [Measurement]) -> Size { usable.size / 5 }

fn misses_too_many(band: Band, usable: [Measurement]) -> Bool {
  band.count_outside(usable) > most_to_blame(usable)
}

fn misses_trusted(band: Band, usable: [Measurement], trusted: TrustedDays) -> Bool {
  not trusted.days.is_empty() and usable.any(m => trusted.has(m.day) and not band.has(m))
}

fn blames_trusted(fit: Fit, usable: [Measurement], tolerance: F64, trusted: TrustedDays) -> Bool {
  blame.band_around(fit, tolerance) is some(band) and misses_trusted(band, usable, trusted)
}

// Whether the heights fall too far for any growing curve, whichever readings are blamed. This only
// saves time. Over half the readings at each end are kept, so some lie on each side of its median.
fn is_falling(sorted: [Measurement], tolerance: F64) -> Bool {
  require sorted.size >= fewest_readings

  count = 2 * most_to_blame(sorted) + 1
  drop = median_height(sorted.first_items(count)) - median_height(sorted.last_items(count))
  drop > 2.0 * tolerance
}

type Fifth = Int where 0 <= it < 5

// What a starting curve is fitted to.
type Start =
  // These follow the growth closely, and are nearly always enough.
  | narrow_medians
  // Each of these is of over twice as many heights as can be blamed, so no cluster can outvote it.
  | wide_medians
  // A run of bad readings shifts any median near it, so this leaves out a whole fifth of them.
  | without_fifth(Fifth)

// These are tried in turn. A bad reading does the most harm at the end, so those fifths go first.
const starts = [
  Start.narrow_medians,
  :wide_medians,
  :without_fifth(4),
  :without_fifth(3),
  :without_fifth(2),
  :without_fifth(1),
  :without_fifth(0),
]

fn Start.readings(self, sorted: [Measurement]) -> List<Measurement> {
  require sorted.size >= fewest_readings

  match self {
    :narrow_medians => medians(sorted, max(1, sorted.size / 20))
    :wide_medians => medians(sorted, most_to_blame(sorted))
    :without_fifth(k) => sorted[..sorted.size * k / 5] + sorted[sorted.size * (k + 1) / 5..]
  }
}

// Replaces heights by the median of those within `reach` places. It leaves out the readings that
// are nearer than that to an end.
fn medians(sorted: [Measurement], reach: Size) -> List<Measurement> {
  require sorted.size > 2 * reach

  var smoothed = List<Measurement>()
  for i in reach..sorted.size - reach by sorted.size.ceil_div(most_medians) {
    smoothed.push(Measurement { ..sorted[i], height: median_height(sorted[i - reach..=i + reach]) })
  }

  smoothed
}

fn median_height(readings: [Measurement]) -> F64 {
  require readings.size > 0

  var heights = readings.map(m => m.height)
  heights.sort()
  heights[heights.size / 2]
}
