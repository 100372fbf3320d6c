// The curve that each lane's search starts from.
//
// If p is the share that's grown, the area under p is the time since the midpoint, and the area
// under p * (1 - p) is 1 / rate. We count both in ranks, as if the measurements were a day apart,
// and only then look up the real days. So a measurement that's far from the others doesn't spoil
// the guess.

import ./columns { Columns }
import ./model
import ./rows { Curves, limited, width, zeros }
import ./tallies { Tally }

type Ranks = [Int; width]

// Every lane has to hold a seedling that wasn't refused.
pub inline fn curves(columns: Columns, tally: Tally) -> Curves {
  proved require every lane in 0..width {
    columns.covers(lane)
      and identical(tally.get(lane), model.totals(columns.seedling(lane), columns.counts[lane]))
  }

  claim every lane in 0..width {
    identical(result.get(lane), model.guess(columns.seedling(lane)))
  }

  // Growth is measured between the ranks `early` and `late`, and `middle` comes after `before`.
  var sign = zeros, middle = zeros, span = zeros
  var early: Ranks = [0; width], late: Ranks = [0; width], before: Ranks = [0; width]
  for lane in 0..width {
    last = columns.counts[lane] - 1
    count = F64(columns.counts[lane])
    grown = tally.total[lane] / tally.peak[lane]
    is_falling = tally.moment[lane] < tally.total[lane] * F64(last) / 2.0
    sign[lane] = if is_falling { -1.0 } else { 1.0 }
    middle[lane] = if is_falling { grown - 0.5 } else { count - 0.5 - grown }

    // A jump has no area and noise can give it less, but the search needs a slope to start from.
    area = grown - tally.squares[lane] / (tally.peak[lane] * tally.peak[lane])
    span[lane] = limited(area, 0.5, count / 4.0)

    // The minutes between one visit's readings say nothing about the rate. If a visit has k of them
    // at a share p, they add k * p * (1 - p) to the area, and `middle` is within k * min(p, 1 - p)
    // of its nearer end. So twice the span reaches another visit.
    reach = 2.0 * span[lane]
    early[lane] = min(rank_at(middle[lane] - reach), last - 1)
    late[lane] = min(max(rank_at(middle[lane] + reach + 1.0), early[lane] + 1), last)
    before[lane] = min(rank_at(middle[lane]), last - 1)
  }

  var early_day = zeros, late_day = zeros, day_before = zeros, day_after = zeros
  for lane in 0..width {
    early_day[lane] = columns.slots[early[lane]].day[lane]
    late_day[lane] = columns.slots[late[lane]].day[lane]
    day_before[lane] = columns.slots[before[lane]].day[lane]
    day_after[lane] = columns.slots[before[lane] + 1].day[lane]
  }

  first_day = columns.slots[0].day
  var guesses = Curves { final_height: tally.peak }
  for lane in 0..width {
    // If those two ranks fall on one day, the whole season stands in for them.
    are_apart = early_day[lane] < late_day[lane]
    days = if are_apart {
      late_day[lane] - early_day[lane]
    } else {
      columns.last_days[lane] - first_day[lane]
    }

    ranks = if are_apart { late[lane] - early[lane] } else { columns.counts[lane] - 1 }
    guesses.rate[lane] = sign[lane] / (span[lane] * (days / F64(ranks)))

    share_of_gap = limited(middle[lane] - F64(before[lane]), 0.0, 1.0)
    guesses.midpoint[lane] = day_before[lane] + (day_after[lane] - day_before[lane]) * share_of_gap
  }

  guesses
}

inline fn rank_at(x: F64) -> Int { x.to_int_clamped(0, 1 << 56) }
