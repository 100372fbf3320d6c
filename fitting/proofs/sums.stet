// Why each lane's sums are the model's, though shares start early and limits are often skipped.

part of sums

spec fn position(curves: Curves, slot: Slot, lane: Lane, needs_limits: Bool) -> F64 {
  (day, rate, midpoint) = (slot.day[lane], curves.rate[lane], curves.midpoint[lane])
  if needs_limits {
    logistic.position(day, rate, midpoint)
  } else {
    logistic.unlimited_position(day, rate, midpoint)
  }
}

spec fn are_points(found: Points, curves: Curves, slot: Slot, needs_limits: Bool) -> Bool {
  every lane in 0..width {
    identical(found.x[lane], position(curves, slot, lane, needs_limits))
      and identical(found.share[lane], logistic.share(found.x[lane]))
  }
}

// Whether the points of the next few slots are waiting.
spec fn are_started(
  started: [Points; lead],
  curves: Curves,
  slots: [Slot],
  next: Size,
  needs_limits: Bool,
) -> Bool {
  every i in next..min(next + lead, slots.size) {
    are_points(started[i % lead], curves, slots[i], needs_limits)
  }
}

// A lane's sums over its first `count` slots.
spec fn added_up(
  curves: Curves,
  slots: [Slot],
  lane: Lane,
  count: Int,
  needs_limits: Bool,
) -> Equations<F64> {
  require 0 <= count <= slots.size

  if count == 0 { return equations.empty(0.0, 0.0) }
  slot = slots[count - 1]
  before = added_up(curves, slots, lane, count - 1, needs_limits)
  x = position(curves, slot, lane, needs_limits)
  model.added_at(before, curves.final_height[lane], x, slot.height[lane])
}

spec fn follows_model(
  curves: Curves,
  columns: Columns,
  lane: Lane,
  count: Int,
  needs_limits: Bool,
) -> Bool {
  require columns.covers(lane), 0 <= count <= columns.counts[lane]

  identical(
    added_up(curves, columns.slots[..columns.longest], lane, count, needs_limits),
    model.sums_at(curves.get(lane), columns.seedling(lane), count),
  )
}

proof fn limits_only_matter_far_out(
  curves: Curves,
  columns: Columns,
  lane: Lane,
  count: Int,
  needs_limits: Bool,
) {
  require columns.is_ready(lane), 0 <= count <= columns.counts[lane]

  (rate, midpoint) = (curves.rate[lane], curves.midpoint[lane])

  require needs_limits or logistic.is_in_range(columns.slots[0].day[lane], rate, midpoint)
  require needs_limits or logistic.is_in_range(columns.last_days[lane], rate, midpoint)

  claim follows_model(curves, columns, lane, count, needs_limits)

  if count == 0 { return }
  limits_only_matter_far_out(curves, columns, lane, count - 1, needs_limits)
  if not needs_limits {
    held = columns.seedling(lane)
    logistic.range_has_no_gaps(
      held[0].day,
      held[count - 1].day,
      held[held.size - 1].day,
      rate,
      midpoint,
    )
  }
}
