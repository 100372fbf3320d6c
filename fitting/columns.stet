// Eight seedlings' measurements, laid out with a column for each lane.

import ../seedlings { Measurement }
import ./model
import ./rows { Lane, LaneSet, Row, Sources, width, zeros }
import ./tallies { Tally }

// The shortest count when no lane is in use. It's the largest Size, so any real count replaces it.
const no_shortest: Size = 1 << 56

// One measurement from each lane's seedling.
pub data Slot { day: Row = zeros, height: Row = zeros }

pub type Columns {
  // A lane's seedling is in the first `counts[lane]` slots. The rest of its column means nothing.
  pub readonly slots: List<Slot> = [],
  pub readonly counts: [Size; width] = [0; width],
  pub readonly last_days: Row = zeros,

  // These cover the counts of all the lanes that are in use.
  pub readonly shortest: Size = no_shortest,
  pub readonly longest: Size = 0,
}

pub fn Columns.new() -> Columns { Columns {} }

pub spec fn Slot.get(self, lane: Lane) -> Measurement {
  Measurement { day: @day[lane], height: @height[lane] }
}

// The measurements in a lane.
pub spec fn Columns.seedling(self, lane: Lane) -> [Measurement] {
  column(@slots, lane, min(@counts[lane], @slots.size))
}

pub spec fn column(slots: [Slot], lane: Lane, count: Int) -> [Measurement] {
  opaque

  require 0 <= count <= slots.size
  claim result.size == count and every i in 0..count { identical(result[i], slots[i].get(lane)) }

  slots[..count].map(slot => slot.get(lane))
}

// Whether a lane holds a whole seedling, and is one of those in use.
pub spec fn Columns.covers(self, lane: Lane) -> Bool {
  count = @counts[lane]
  count >= 4
    and @shortest <= count <= @longest <= @slots.size <= model.longest_list
    and identical(@last_days[lane], @slots[count - 1].day[lane])
}

// Whether a lane's seedling can be searched.
pub spec fn Columns.is_ready(self, lane: Lane) -> Bool {
  @covers(lane) and model.is_tidy(@seedling(lane))
}

// Whether a lane has the first `count` of a source's measurements.
spec fn has_copied(slots: [Slot], lane: Lane, source: [Measurement], count: Int) -> Bool {
  count <= slots.size
    and count <= source.size
    and every i in 0..count { identical(slots[i].get(lane), source[i]) }
}

// Fills each lane from its source. It tallies their heights too, since that arithmetic can overlap
// with the shuffles here.
pub inline fn Columns.fill(edit self, sources: Sources) -> Tally {
  proved require every lane in 0..width { sources[lane].size >= 4 }
  claim every lane in 0..width { @covers(lane) and identical(@seedling(lane), sources[lane]) }
  claim result.is_of(sources, @longest)

  for lane in 0..width { @counts[lane] = sources[lane].size }
  @narrow_to(0xff)
  @reserve(@longest + 3)  // Slots are written four at a time.

  even = @shortest / 4 * 4
  var tally = copy_heads(edit @slots, sources, even)
  copy_fours(edit @slots, sources, even, @longest)
  copy_ends(edit @slots, sources)
  for lane, source in sources { @last_days[lane] = source[source.size - 1].day }

  for i in even..@longest {
    var heights = copy @slots[i].height
    for lane in 0..width {
      heights[lane] = if i < @counts[lane] { heights[lane] } else { 0.0 }
    }

    tally.add(heights, proof_only(sources), proof_only(i))
  }

  tally
}

// Copies and tallies the first `even` measurements, which every source has.
inline fn copy_heads(edit slots: [Slot], sources: Sources, even: Size) -> Tally {
  proved require even % 4 == 0,
    even <= slots.size,
    every lane in 0..width { even <= sources[lane].size }
  claim every lane in 0..width { has_copied(slots, lane, sources[lane], even) }
  claim result.is_of(sources, even)

  var tally = Tally {}
  heads = rows.by_lane(lane => sources[lane][..even])
  for first in 0..even by 4 {
    invariant every lane in 0..width { has_copied(slots, lane, sources[lane], first) }
    invariant tally.is_of(sources, first)

    var fours = [zeros; width]
    for lane in 0..width {
      invariant every k in 0..lane { rows.is_four_at(fours[k], sources[k], first) }

      fours[lane] = rows.four_at(heads[lane], first)
    }

    turned = set_four(edit slots, first, fours)
    for i in 0..4 {
      tally.add(turned[2 * i + 1], proof_only(sources), proof_only(first + i))
    }
  }

  tally
}

// Copies the rest of each source's whole fours. A seedling that has run out repeats its last four,
// so that its lane holds ordinary numbers.
inline fn copy_fours(edit slots: [Slot], sources: Sources, even: Size, longest: Size) {
  proved require even % 4 == 0, longest + 3 <= slots.size
  proved require every lane in 0..width {
    4 <= sources[lane].size <= longest and has_copied(slots, lane, sources[lane], even)
  }

  claim every lane in 0..width {
    has_copied(slots, lane, sources[lane], sources[lane].size / 4 * 4)
  }

  for first in even..longest by 4 {
    invariant every lane in 0..width {
      has_copied(slots, lane, sources[lane], min(first, sources[lane].size / 4 * 4))
    }

    var fours = [zeros; width]
    for lane in 0..width {
      invariant every k in 0..lane {
        rows.is_four_at(fours[k], sources[k], min(first, sources[k].size - 4))
      }

      fours[lane] = rows.four_at(sources[lane], min(first, sources[lane].size - 4))
    }

    _ = set_four(edit slots, first, fours)
    prove first % 4 == 0
  }
}

// If four doesn't divide a seedling's count, `copy_fours` left its last few in the wrong slots.
inline fn copy_ends(edit slots: [Slot], sources: Sources) {
  proved require every lane in 0..width { 4 <= sources[lane].size <= slots.size }
  proved require every lane in 0..width {
    has_copied(slots, lane, sources[lane], sources[lane].size / 4 * 4)
  }

  claim every lane in 0..width { has_copied(slots, lane, sources[lane], sources[lane].size) }

  for lane, source in sources {
    invariant every k in lane..width { has_copied(slots, k, sources[k], sources[k].size / 4 * 4) }

    if source.size % 4 == 0 { continue }
    for i in source.size - 3..source.size {
      slots[i].day[lane] = source[i].day
      slots[i].height[lane] = source[i].height
    }
  }
}

// Writes four slots, given each lane's four measurements. It returns those slots' days and heights,
// in turn.
inline fn set_four(edit slots: [Slot], first: Size, take fours: [Row; width]) -> [Row; width] {
  proved require first + 4 <= slots.size
  claim every i in 0..slots.size {
    first <= i < first + 4 or identical(slots[i], (old slots)[i])
  }

  claim every i in first..first + 4 {
    every lane in 0..width {
      identical(slots[i].get(lane), rows.nth(fours[lane], i - first))
    }
  }

  claim every i in 0..4 {
    every lane in 0..width {
      identical(result[2 * i + 1][lane], rows.nth(fours[lane], i).height)
    }
  }

  turned = transposed(fours)
  edit block = slots[first..first + 4]
  for i in 0..4 {
    block[i] = Slot { day: turned[2 * i], height: turned[2 * i + 1] }
  }

  turned
}

inline fn transposed(take square: [Row; width]) -> [Row; width] {
  claim every i in 0..width {
    every j in 0..width { identical(result[i][j], square[j][i]) }
  }

  for k in 0..4 {
    (square[k], square[k + 4]) = exchanged(square[k], square[k + 4], 4)
  }

  for k in 0..4 {
    i = k + (k & 2)
    (square[i], square[i + 2]) = exchanged(square[i], square[i + 2], 2)
  }

  for k in 0..4 {
    (square[2 * k], square[2 * k + 1]) = exchanged(square[2 * k], square[2 * k + 1], 1)
  }

  square
}

// Cuts two rows into runs of a size, and swaps the first's odd runs with the second's even ones.
inline fn exchanged(a: Row, b: Row, size: Int) -> (Row, Row) {
  require size is 1 | 2 | 4
  claim every k in 0..width {
    identical(result.0[k], if (k & size) == 0 { a[k] } else { b[k ^ size] })
      and identical(result.1[k], if (k & size) == 0 { a[k ^ size] } else { b[k] })
  }

  var first = zeros, second = zeros
  for k in 0..width {
    first[k] = if (k & size) == 0 { a[k] } else { b[k ^ size] }
  }

  for k in 0..width {
    second[k] = if (k & size) == 0 { a[k ^ size] } else { b[k] }
  }

  (first, second)
}

// Copies a seedling from another's lane into one of these.
pub inline fn Columns.copy_lane(edit self, lane: Lane, other: Columns, other_lane: Lane) {
  proved require other.covers(other_lane), @longest <= @slots.size
  claim @covers(lane) and identical(@seedling(lane), other.seedling(other_lane))
  claim every k in 0..width {
    if k != lane and (old self).covers(k) {
      @covers(k) and identical(@seedling(k), (old self).seedling(k))
    }
  }

  count = other.counts[other_lane]
  @reserve(count)
  from = other.slots[..count]
  edit to = @slots[..count]
  for i in 0..count {
    to[i].day[lane] = from[i].day[other_lane]
    to[i].height[lane] = from[i].height[other_lane]
  }

  @counts[lane] = count
  (@shortest, @longest) = (min(@shortest, count), max(@longest, count))
  @last_days[lane] = other.last_days[other_lane]
}

// Says which lanes are in use, so that no time is spent on the others' measurements.
pub inline fn Columns.narrow_to(edit self, lanes: LaneSet) {
  claim every lane in 0..width {
    if rows.has(lanes, lane) { @shortest <= @counts[lane] <= @longest }
  }

  claim @longest == 0
    or any lane in 0..width { rows.has(lanes, lane) and @longest == @counts[lane] }

  var longest: Size = 0, shortest: Size = no_shortest
  for lane in 0..width {
    longest = max(longest, if rows.has(lanes, lane) { @counts[lane] } else { 0 })
    shortest = min(shortest, if rows.has(lanes, lane) { @counts[lane] } else { no_shortest })
  }

  (@shortest, @longest) = (shortest, longest)
}

inline fn Columns.reserve(edit self, count: Int) {
  if @slots.size < count { @slots.grow_to(count, Slot {}) }
}
