// Eight seedlings' measurements, laid out with a column for each lane.

import ../seedlings { Measurement }
import ./rows { Lane, LaneSet, Row, width, zeros }

// No list is longer.
const largest_size: Size = 1 << 56

// One measurement from each lane's seedling.
pub data Slot { day: Row = zeros, height: Row = zeros }

pub type Columns {
  // A lane's seedling is in the first `counts[lane]` slots. The rest of its column means nothing.
  pub readonly slots: List<Slot> = [],
  pub readonly counts: [Size; width] = [0; width],
  pub readonly last_days: Row = zeros,

  // These cover the counts of all the lanes that are in use.
  pub readonly shortest: Size = largest_size,
  pub readonly longest: Size = 0,
}

pub fn Columns.new() -> Columns { Columns {} }

// Fills each lane from its source, which needs at least four measurements. It passes `visit` each
// slot's heights in turn, with zero for a seedling that has run out, since arithmetic on them can
// overlap with the shuffles here.
pub inline fn Columns.fill(edit self, sources: [[Measurement]; width], visit: fn(Row)) {
  for lane in 0..width { @counts[lane] = sources[lane].size }
  @narrow_to(0xff)
  @reserve(@longest + 3)  // Slots are written four at a time.

  even = @shortest / 4 * 4
  heads = rows.by_lane(lane => sources[lane][..even])
  for first in 0..even by 4 {
    turned = transposed(rows.by_lane(lane => rows.four_at(heads[lane], first)))
    @set_four(first, turned)
    for i in 0..4 { visit(turned[2 * i + 1]) }
  }

  // A seedling that has run out repeats its last four, so that its lane holds ordinary numbers.
  for first in even..@longest by 4 {
    fours = rows.by_lane(lane => rows.four_at(sources[lane], min(first, sources[lane].size - 4)))
    @set_four(first, transposed(fours))
  }

  // So if four doesn't divide its count, its last few are in the wrong slots.
  for lane, source in sources {
    if source.size % 4 != 0 {
      for i in source.size - 3..source.size { @set(i, lane, source[i]) }
    }

    @last_days[lane] = source[source.size - 1].day
  }

  for i in even..@longest {
    var heights = copy @slots[i].height
    for lane in 0..width {
      heights[lane] = if i < @counts[lane] { heights[lane] } else { 0.0 }
    }

    visit(heights)
  }
}

// The rows are the days and the heights of four slots, in turn.
inline fn Columns.set_four(edit self, first: Size, turned: [Row; width]) {
  edit block = @slots[first..first + 4]
  for i in 0..4 {
    block[i] = Slot { day: turned[2 * i], height: turned[2 * i + 1] }
  }
}

inline fn transposed(take square: [Row; width]) -> [Row; width] {
  for k in 0..4 {
    (square[k], square[k + 4]) = exchanged(square[k], square[k + 4], 4)
  }

  for k in 0..4 {
    i = k + (k & 2)
    (square[i], square[i + 2]) = exchanged(square[i], square[i + 2], 2)
  }

  for k in 0..4 {
    (square[2 * k], square[2 * k + 1]) = exchanged(square[2 * k], square[2 * k + 1], 1)
  }

  square
}

// Cuts two rows into runs of a size, and swaps the first's odd runs with the second's even ones.
inline fn exchanged(a: Row, b: Row, size: Int) -> (Row, Row) {
  var first = zeros, second = zeros
  for k in 0..width {
    first[k] = if (k & size) == 0 { a[k] } else { b[k ^ size] }
  }

  for k in 0..width {
    second[k] = if (k & size) == 0 { a[k ^ size] } else { b[k] }
  }

  (first, second)
}

// Copies a seedling from another's lane into one of these.
pub inline fn Columns.copy_lane(edit self, lane: Lane, other: Columns, other_lane: Lane) {
  count = other.counts[other_lane]
  @reserve(count)
  from = other.slots[..count]
  edit to = @slots[..count]
  for i in 0..count {
    to[i].day[lane] = from[i].day[other_lane]
    to[i].height[lane] = from[i].height[other_lane]
  }

  @counts[lane] = count
  (@shortest, @longest) = (min(@shortest, count), max(@longest, count))
  @last_days[lane] = other.last_days[other_lane]
}

// Says which lanes are in use, so that no time is spent on the others' measurements.
pub inline fn Columns.narrow_to(edit self, lanes: LaneSet) {
  var longest: Size = 0, shortest: Size = largest_size
  for lane in 0..width {
    longest = max(longest, if rows.has(lanes, lane) { @counts[lane] } else { 0 })
    shortest = min(shortest, if rows.has(lanes, lane) { @counts[lane] } else { largest_size })
  }

  (@shortest, @longest) = (shortest, longest)
}

inline fn Columns.reserve(edit self, count: Int) {
  if @slots.size < count { @slots.grow_to(count, Slot {}) }
}

inline fn Columns.set(edit self, i: Int, lane: Lane, m: Measurement) {
  @slots[i].day[lane] = m.day
  @slots[i].height[lane] = m.height
}
