// Adds up each lane's normal equations. Most of the package's time goes here.

import ./columns { Columns, Slot }
import ./equations { Equations }
import ./logistic
import ./rows { Curves, Lane, LaneSet, Row, set_sums, sums_in, width, zeros }

// A share takes a long chain of instructions, which ends in a division. So each is started this
// many slots before it's added, and the additions fill the wait. No seedling is shorter than this.
const lead = 4

// Where a slot's days fall on the lanes' curves.
type Points { x: Row = zeros, share: Row = zeros }

// Each busy lane's equations at its curve. An idle lane's mean nothing.
pub inline fn at(curves: Curves, columns: Columns, busy: LaneSet) -> Equations<Row> {
  slots = columns.slots[..columns.longest]
  first_days = slots[0].day
  near = rows.lanes_where(lane => {
    (rate, midpoint) = (curves.rate[lane], curves.midpoint[lane])
    logistic.is_in_range(first_days[lane], rate, midpoint)
      & logistic.is_in_range(columns.last_days[lane], rate, midpoint)
  })

  // Few curves are so steep that their positions have to be limited.
  if (busy & ~near) == 0 {
    add_up(curves, slots, columns.counts, columns.shortest, false)
  } else {
    add_up(curves, slots, columns.counts, columns.shortest, true)
  }
}

inline fn add_up(
  curves: Curves,
  slots: [Slot],
  counts: [Size; width],
  shortest: Size,
  needs_limits: Bool,
) -> Equations<Row> {
  require slots.size >= lead

  var sums = equations.empty(zeros, zeros)
  var started = [
    points(curves, slots[0], needs_limits),
    points(curves, slots[1], needs_limits),
    points(curves, slots[2], needs_limits),
    points(curves, slots[3], needs_limits),
  ]

  // While every lane has a measurement, there's no need to ask which do.
  even = min(shortest, slots.size - lead)
  for i in 0..even {
    edit pending = started[i % lead]
    next = points(curves, slots[i + lead], needs_limits)
    for lane in 0..width {
      set_sums(edit sums, lane, added(sums_in(sums, lane), curves, slots[i], pending, lane))
    }

    pending = next
  }

  for i in even..slots.size {
    edit pending = started[i % lead]
    for lane in 0..width {
      before = sums_in(sums, lane)
      after = added(before, curves, slots[i], pending, lane)
      set_sums(edit sums, lane, if i < counts[lane] { after } else { before })
    }

    if i + lead < slots.size { pending = points(curves, slots[i + lead], needs_limits) }
  }

  sums
}

inline fn points(curves: Curves, slot: Slot, needs_limits: Bool) -> Points {
  var x = zeros, share = zeros
  for lane in 0..width {
    (day, rate, midpoint) = (slot.day[lane], curves.rate[lane], curves.midpoint[lane])
    x[lane] = if needs_limits {
      logistic.position(day, rate, midpoint)
    } else {
      logistic.unlimited_position(day, rate, midpoint)
    }

    share[lane] = logistic.share(x[lane])
  }

  Points { x, share }
}

inline fn added(
  sums: Equations<F64>,
  curves: Curves,
  slot: Slot,
  found: Points,
  lane: Lane,
) -> Equations<F64> {
  residual = (-curves.final_height[lane]).mul_add(found.share[lane], slot.height[lane])
  equations.add(sums, found.x[lane], found.share[lane], residual)
}
