// Lemmas for the claims on `fit_robustly`.

part of proved

// Deleting by position leaves the readings that the final fit keeps.
proof fn deleting_filters(given: [Measurement], positions: [Int], one: Fit, tolerance: F64) {
  require every position, m in given {
    positions.has(position) == not rules.keeps(one, m, tolerance)
  }

  claim identical(
    rules.without(given, positions),
    rules.usable(given).filter(m => rules.keeps(one, m, tolerance)),
  )

  if given.size > 0 {
    deleting_filters(given[..given.size - 1], positions, one, tolerance)
  }
}

// The final fit was made from just those readings.
proof fn fit_is_of_what_remains(
  one: Fit,
  positions: [Int],
  given: [Measurement],
  tolerance: F64,
  max_steps: Size,
) {
  require given.size <= model.longest_list,
    rules.is_allowed(one, rules.usable(given), tolerance, max_steps),
    rules.are_set_aside(positions, given, one, tolerance)

  claim is_same_but_for_erratic(one, model.fit_one(rules.without(given, positions), max_steps))

  usable = rules.usable(given)
  deleting_filters(given, positions, one, tolerance)
  never_erratic(usable, max_steps)
  if one is :settled(found, _) and rules.qualifies(one, usable, tolerance, max_steps) {
    filter_same(
      usable,
      m => rules.keeps(one, m, tolerance),
      m => rules.is_within(m, found.curve, tolerance),
    )
  } else {
    filter_all(usable, m => rules.keeps(one, m, tolerance))
  }
}

// The usable readings that are set aside can be counted by their positions, or by the final fit.
proof fn counting_positions(given: [Measurement], positions: [Int], one: Fit, tolerance: F64) {
  require rules.are_set_aside(positions, given, one, tolerance)
  claim positions.count(position => is_number(given[position]))
    == rules.usable(given).count(m => not rules.keeps(one, m, tolerance))

  if given.size > 0 {
    last = given.size - 1
    earlier = if positions.has(last) { positions[..positions.size - 1] } else { positions }
    counting_positions(given[..last], earlier, one, tolerance)
    count_same(
      earlier,
      position => is_number(given[position]),
      position => is_number(given[..last][position]),
    )
  }
}

// Trusted days that match no usable reading never reach a search.
proof fn revise_ignores_other_days(
  given: [Measurement],
  tolerance: F64,
  max_steps: Size,
  trusted: TrustedDays,
) {
  require given.size <= model.longest_list
  require every m in given { not (is_number(m) and rules.is_listed(m.day, trusted.days)) }

  whole = model.fit_one(given, max_steps)
  claim if robust.revise(given, whole, tolerance, max_steps, trusted) returns one {
    if robust.revise(given, whole, tolerance, max_steps, TrustedDays([])) returns usual {
      identical(one, usual)
    }
  }
}
