// Adds up each lane's normal equations. Most of the package's time goes here.

import ./columns { Columns, Slot }
import ./equations { Equations }
import ./logistic
import ./model
import ./rows { Curves, Lane, LaneSet, Row, set_sums, sums_in, width, zeros }

part proofs/sums

// A share takes a long chain of instructions, which ends in a division. So each is started this
// many slots before it's added, and the additions fill the wait. No seedling is shorter than this.
const lead = 4

// Where a slot's days fall on the lanes' curves.
type Points { x: Row = zeros, share: Row = zeros }

// Each busy lane's equations at its curve. An idle lane's mean nothing.
pub inline fn at(curves: Curves, columns: Columns, busy: LaneSet) -> Equations<Row> {
  proved require busy != 0
  proved require every lane in 0..width {
    if rows.has(busy, lane) { columns.is_ready(lane) }
  }

  claim every lane in 0..width {
    if rows.has(busy, lane) {
      identical(
        sums_in(result, lane),
        model.sums_at(curves.get(lane), columns.seedling(lane), columns.counts[lane]),
      )
    }
  }

  slots = columns.slots[..columns.longest]
  first_days = slots[0].day
  near = rows.lanes_where(lane => {
    (rate, midpoint) = (curves.rate[lane], curves.midpoint[lane])
    logistic.is_in_range(first_days[lane], rate, midpoint)
      & logistic.is_in_range(columns.last_days[lane], rate, midpoint)
  })

  spec needs_limits = (busy & ~near) != 0
  prove every lane in 0..width {
    if rows.has(busy, lane) {
      follows_model(curves, columns, lane, columns.counts[lane], needs_limits)
    }
  } by {
    limits_only_matter_far_out(curves, columns, lane, columns.counts[lane], needs_limits)
  }

  // Few curves are so steep that their positions have to be limited.
  if (busy & ~near) == 0 {
    add_up(curves, slots, columns.counts, columns.shortest, false)
  } else {
    add_up(curves, slots, columns.counts, columns.shortest, true)
  }
}

inline fn add_up(
  curves: Curves,
  slots: [Slot],
  counts: [Size; width],
  shortest: Size,
  needs_limits: Bool,
) -> Equations<Row> {
  require slots.size >= lead
  claim every lane in 0..width {
    if shortest <= counts[lane] <= slots.size {
      identical(sums_in(result, lane), added_up(curves, slots, lane, counts[lane], needs_limits))
    }
  }

  var sums = equations.empty(zeros, zeros)
  var started = [
    points(curves, slots[0], needs_limits),
    points(curves, slots[1], needs_limits),
    points(curves, slots[2], needs_limits),
    points(curves, slots[3], needs_limits),
  ]

  // While every lane has a measurement, there's no need to ask which do.
  even = min(shortest, slots.size - lead)
  for i in 0..even {
    invariant are_started(started, curves, slots, i, needs_limits)
    invariant every lane in 0..width {
      identical(sums_in(sums, lane), added_up(curves, slots, lane, i, needs_limits))
    }

    edit pending = started[i % lead]
    next = points(curves, slots[i + lead], needs_limits)
    add_to_all(edit sums, curves, slots[i], pending)
    pending = next
  }

  for i in even..slots.size {
    invariant are_started(started, curves, slots, i, needs_limits)
    invariant every lane in 0..width {
      if shortest <= counts[lane] {
        identical(
          sums_in(sums, lane),
          added_up(curves, slots, lane, min(i, counts[lane]), needs_limits),
        )
      }
    }

    edit pending = started[i % lead]
    add_to_longer(edit sums, curves, slots[i], pending, counts, i)
    if i + lead < slots.size { pending = points(curves, slots[i + lead], needs_limits) }
  }

  sums
}

inline fn add_to_all(edit sums: Equations<Row>, curves: Curves, slot: Slot, found: Points) {
  claim every lane in 0..width {
    identical(sums_in(sums, lane), added(sums_in(old sums, lane), curves, slot, found, lane))
  }

  for lane in 0..width {
    set_sums(edit sums, lane, added(sums_in(sums, lane), curves, slot, found, lane))
  }
}

// Adds slot `i` to the lanes that have a measurement there.
inline fn add_to_longer(
  edit sums: Equations<Row>,
  curves: Curves,
  slot: Slot,
  found: Points,
  counts: [Size; width],
  i: Int,
) {
  claim every lane in 0..width {
    identical(
      sums_in(sums, lane),
      if i < counts[lane] {
        added(sums_in(old sums, lane), curves, slot, found, lane)
      } else {
        sums_in(old sums, lane)
      },
    )
  }

  for lane in 0..width {
    before = sums_in(sums, lane)
    after = added(before, curves, slot, found, lane)
    set_sums(edit sums, lane, if i < counts[lane] { after } else { before })
  }
}

inline fn points(curves: Curves, slot: Slot, needs_limits: Bool) -> Points {
  claim are_points(result, curves, slot, needs_limits)

  var x = zeros, share = zeros
  for lane in 0..width {
    (day, rate, midpoint) = (slot.day[lane], curves.rate[lane], curves.midpoint[lane])
    x[lane] = if needs_limits {
      logistic.position(day, rate, midpoint)
    } else {
      logistic.unlimited_position(day, rate, midpoint)
    }

    share[lane] = logistic.share(x[lane])
  }

  Points { x, share }
}

inline fn added(
  sums: Equations<F64>,
  curves: Curves,
  slot: Slot,
  found: Points,
  lane: Lane,
) -> Equations<F64> {
  residual = (-curves.final_height[lane]).mul_add(found.share[lane], slot.height[lane])
  equations.add(sums, found.x[lane], found.share[lane], residual)
}
