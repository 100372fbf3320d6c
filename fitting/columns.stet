// Eight seedlings' measurements, laid out with a column for each lane.

import ../seedlings { Measurement }
import ./rows { Lane, Row, width, zeros }

// One measurement from each lane's seedling.
pub data Slot { day: Row = zeros, height: Row = zeros }

pub type Columns {
  // A lane's seedling is in the first `counts[lane]` slots, in order of day. The rest hold whatever
  // was there before.
  pub readonly slots: List<Slot> = [],
  pub readonly counts: [Size; width] = [0; width],  // An idle lane has 0.
  pub readonly last_days: Row = zeros,
}

pub fn Columns.new() -> Columns { Columns {} }

// The measurements have to be in order.
pub fn Columns.put(edit self, lane: Lane, measurements: [Measurement]) {
  require measurements.size > 0

  if @slots.size < measurements.size { @slots.grow_to(measurements.size, Slot {}) }
  for i, m in measurements {
    @slots[i].day[lane] = m.day
    @slots[i].height[lane] = m.height
  }

  @counts[lane] = measurements.size
  @last_days[lane] = measurements[measurements.size - 1].day
}

pub fn Columns.clear(edit self, lane: Lane) { @counts[lane] = 0 }

// The fewest measurements in a busy lane, and the most.
pub inline fn Columns.extent(self) -> (Size, Size) {
  var longest: Size = 0
  for count in @counts { longest = max(longest, count) }

  var shortest = longest
  for count in @counts {
    shortest = min(shortest, if count > 0 { count } else { longest })
  }

  (shortest, longest)
}
