// Why counting earlier days sorts a seedling.

part of order

proof fn only_one_order(sorted: [Measurement], given: [Measurement]) {
  require given.size <= longest_list, are_numbers(given)
  require sorted.sorted(is_earlier), keeps_ties(sorted, given, is_earlier)
  claim identical(sorted, by_day(given))

  stable_sorts_agree(sorted, by_day(given), given, is_earlier)
}

spec fn count_before(given: [Measurement], day: F64) -> Int { given.count(m => m.day < day) }

spec fn count_on(given: [Measurement], day: F64) -> Int { given.count(m => m.day == day) }

// Where the measurement at an index belongs.
spec fn place(given: [Measurement], i: Int) -> Int {
  require 0 <= i < given.size, are_numbers(given)
  claim 0 <= result < given.size by {
    counts_fit(given, given[i].day, given[i].day)
    ties_grow(given, i, given.size)
  }

  count_before(given, given[i].day) + count_on(given[..i], given[i].day)
}

proof fn counts_fit(given: [Measurement], day: F64, other: F64) {
  claim count_before(given, day) + count_on(given, day) <= given.size
  claim if day < other {
    count_before(given, day) + count_on(given, day) <= count_before(given, other)
  }

  claim if day == other {
    count_before(given, day) == count_before(given, other)
      and count_on(given, day) == count_on(given, other)
  }

  if given.size > 0 { counts_fit(given[..given.size - 1], day, other) }
}

proof fn ties_grow(given: [Measurement], i: Int, end: Int) {
  require 0 <= i < end <= given.size, are_numbers(given)
  claim count_on(given[..i], given[i].day) < count_on(given[..end], given[i].day)

  if i + 1 < end { ties_grow(given, i, end - 1) }
}

// Places go by day, and then by index.
proof fn places_rise(given: [Measurement], i: Int, j: Int) {
  require 0 <= i < given.size, 0 <= j < given.size, are_numbers(given)
  claim if given[i].day < given[j].day {
    count_before(given, given[i].day) < count_before(given, given[j].day)
      and place(given, i) < place(given, j)
  }

  claim if given[i].day == given[j].day {
    count_before(given, given[i].day) == count_before(given, given[j].day)
      and (j <= i or place(given, i) < place(given, j))
  }

  counts_fit(given, given[i].day, given[j].day)
}

// The index of the measurement that belongs at a place. No two share one, so each has one.
spec fn source(given: [Measurement], at: Int) -> Int {
  opaque

  require 0 <= at < given.size, are_numbers(given)
  claim 0 <= result < given.size and place(given, result) == at by { places_are_filled(given) }

  all_places(given).find_where(p => p == at) else 0
}

spec fn all_places(given: [Measurement]) -> [Int] {
  opaque

  require are_numbers(given)
  claim result.size == given.size and every i in 0..given.size { result[i] == place(given, i) }

  List.filled_by(given.size, i => place(given, i))
}

proof fn places_are_filled(given: [Measurement]) {
  require are_numbers(given)
  claim every at in 0..given.size {
    any p in all_places(given) { p == at }
  }

  prove every i in 0..given.size {
    every j in 0..i { place(given, i) != place(given, j) }
  } by {
    places_rise(given, i, j)
    places_rise(given, j, i)
  }

  pigeonhole_in_range(all_places(given), p => p, 0, given.size)
}

spec fn sources(given: [Measurement], count: Int) -> [Int] {
  opaque

  require 0 <= count <= given.size, are_numbers(given)
  claim result.size == count and every at in 0..count { result[at] == source(given, at) }

  if count == 0 { [] } else { sources(given, count - 1) + [source(given, count - 1)] }
}

proof fn is_a_source_once(given: [Measurement], count: Int, i: Int) {
  require 0 <= count <= given.size, 0 <= i < given.size, are_numbers(given)
  claim sources(given, count).count_of(i) == Int(place(given, i) < count)

  if count > 0 {
    is_a_source_once(given, count - 1, i)
    places_rise(given, i, source(given, count - 1))
    places_rise(given, source(given, count - 1), i)
  }
}

proof fn places_sort(given: [Measurement], sorted: [Measurement]) {
  require are_numbers(given), sorted.size == given.size
  require every i, m in given { identical(sorted[place(given, i)], m) }
  claim sorted.sorted(is_earlier) and keeps_ties(sorted, given, is_earlier)

  from = sources(given, given.size)
  prove every i in 0..given.size { from.count_of(i) == 1 } by {
    is_a_source_once(given, given.size, i)
  }

  prove every j in 0..given.size {
    every i in 0..j {
      sorted[i].day < sorted[j].day or (sorted[i].day == sorted[j].day and from[i] < from[j])
    }
  } by {
    places_rise(given, from[j], from[i])
  }

  keeps_ties_by_indexes(sorted, given, from, is_earlier)
}
