// Sums over eight seedlings' heights, from which their curves are guessed.

import ../seedlings { Measurement }
import ./model { Totals, longest_list }
import ./rows { Lane, Row, Sources, width, zeros }

// The moment weighs each height by its rank.
pub data Tally {
  peak: Row = zeros,
  total: Row = zeros,
  squares: Row = zeros,
  moment: Row = zeros,
  next_rank: Row = zeros,
}

// Adds each lane's next height. A zero changes none of the sums.
pub inline fn Tally.add(
  edit self,
  heights: Row,
  sources: ProofOnly<Sources>,
  rank: ProofOnly<Int>,
) {
  proved require @is_of(sources, rank), rank < longest_list
  proved require every lane in 0..width {
    identical(heights[lane], height_or_zero(sources[lane], rank))
  }

  claim @is_of(sources, rank + 1)

  for lane in 0..width {
    invariant every k in 0..lane {
      identical(@get(k), (old self).get(k).plus(heights[k], F64(rank)))
        and identical(@next_rank[k], F64(rank) + 1.0)
    }

    height = heights[lane]
    @peak[lane] = if height > @peak[lane] { height } else { @peak[lane] }
    @total[lane] += height
    @squares[lane] += height * height
    @moment[lane] += height * @next_rank[lane]
    @next_rank[lane] += 1.0
  }

  prove every lane in 0..width {
    identical(@next_rank[lane], F64(rank + 1))
      and identical(@get(lane), totals_up_to(sources[lane], rank + 1))
  } by {
    one_more_height(sources[lane], rank)
  }
}

pub spec fn Tally.get(self, lane: Lane) -> Totals {
  Totals { peak: @peak[lane], total: @total[lane], squares: @squares[lane], moment: @moment[lane] }
}

// Whether each lane has the totals of its source, up to a rank.
pub spec fn Tally.is_of(self, sources: Sources, rank: Int) -> Bool {
  opaque

  0 <= rank <= longest_list and every lane in 0..width {
    identical(@next_rank[lane], F64(rank))
      and identical(@get(lane), totals_up_to(sources[lane], rank))
  }
}

pub spec fn totals_up_to(source: [Measurement], rank: Int) -> Totals {
  require rank >= 0, source.size <= longest_list

  model.totals(source, min(rank, source.size))
}

pub spec fn height_or_zero(source: [Measurement], rank: Int) -> F64 {
  if 0 <= rank < source.size { source[rank].height } else { 0.0 }
}

proof fn one_more_height(source: [Measurement], rank: Int) {
  require 0 <= rank < longest_list, source.size <= longest_list
  claim identical(
    totals_up_to(source, rank + 1),
    totals_up_to(source, rank).plus(height_or_zero(source, rank), F64(rank)),
  )
  claim identical(F64(rank) + 1.0, F64(rank + 1))

  if rank >= source.size {
    all = model.totals(source, source.size)

    // Past its end, a seedling's lane adds a zero to each of its sums.
    proof {
      zero_adds_nothing(all.total, 0.0)
      zero_adds_nothing(all.squares, 0.0 * 0.0)
      zero_adds_nothing(all.moment, 0.0 * F64(rank))
    }
  }
}

proof fn zero_adds_nothing(total: F64, zero: F64) {
  require not identical(total, -0.0), zero == 0.0
  claim identical(total + zero, total)
}
