// Runs eight searches side by side, one in each lane of a vector. No value ever passes between
// lanes.

import ../seedlings { Fit, Measurement }
import ./columns { Columns }
import ./equations { Equations }
import ./guess
import ./model { Job }
import ./order
import ./rows { Lane, LaneSet, Reviews, Row, Searches, sums_in, width, zeros }
import ./search { Search }
import ./sums

part proofs/lanes

// Up to eight seedlings that weren't refused.
pub data Group {
  indexes: [Size; width] = [0; width],
  size: Int where 0 <= it <= width = 0,
  out_of_order: LaneSet = 0,  // These have to be sorted.
}

pub spec fn Group.is_screened(self, seedlings: [List<Measurement>]) -> Bool {
  every lane in 0..@size {
    seedlings.get(@indexes[lane]) is some(measurements)
      and measurements.size <= model.longest_list
      and model.refusal(measurements) is none
      and (rows.has(@out_of_order, lane) or model.is_in_order(measurements))
  }
}

pub spec fn Group.has(self, index: Int) -> Bool {
  any lane in 0..@size { @indexes[lane] == index }
}

pub type Lanes {
  pub readonly job: ProofOnly<Job>,
  searches: Searches = Searches {},
  steps: [Size; width] = [0; width],
  owners: [Size; width] = [0; width],  // The index of each lane's seedling.

  // A result keeps these when it leaves its measurements.
  counts: [Size; width] = [4; width],
  last_days: Row = zeros,

  columns: Columns = Columns.new(),
  pub readonly searching: LaneSet = 0,
  stopped: LaneSet = 0,  // These keep their results until they're reported.
}
  // Idle lanes are reviewed too.
  claim every lane in 0..width { @counts[lane] >= 4 }
  claim @columns.longest <= @columns.slots.size

  // Each lane is heading for the fit that its seedling would get alone, or has reached it.
  claim every lane in 0..width {
    if rows.has(@searching, lane) { not rows.has(@stopped, lane) and @is_on_course(lane) }
  }
  claim every lane in 0..width {
    if rows.has(@stopped, lane) { @has_arrived(lane) }
  }

spec fn Lanes.is_on_course(self, lane: Lane) -> Bool {
  @columns.is_ready(lane)
    and @counts[lane] == @columns.counts[lane]
    and identical(@last_days[lane], @columns.last_days[lane])
    and @steps[lane] <= @job.max_steps
    and @job.expects(
      @owners[lane],
      model.outcome(@searches.get(lane), @columns.seedling(lane), @steps[lane], @job.max_steps),
    )
}

spec fn Lanes.has_arrived(self, lane: Lane) -> Bool {
  @counts[lane] >= 4
    and @job.expects(
      @owners[lane],
      model.verdict(@searches.get(lane), @steps[lane], @counts[lane], @last_days[lane]),
    )
}

// Whether a seedling is in one of the lanes, and has yet to be reported.
pub spec fn Lanes.has(self, index: Int) -> Bool {
  any lane in 0..width {
    (rows.has(@searching, lane) or rows.has(@stopped, lane)) and @owners[lane] == index
  }
}

pub spec fn Lanes.is_empty(self) -> Bool { @searching == 0 and @stopped == 0 }

pub fn Lanes.new(take job: ProofOnly<Job>) -> Lanes {
  claim result.is_empty() and identical(result.job, job)

  Lanes { job }
}

// Starts a search for each seedling of a group. `sorted` is scratch space.
pub simd fn Lanes.begin(
  edit self,
  seedlings: [List<Measurement>],
  group: Group,
  edit sorted: [List<Measurement>; width],
) {
  require group.size > 0, @searching == 0, @stopped == 0
  proved require group.is_screened(seedlings), identical(@job.seedlings, seedlings)
  claim every index in 0..seedlings.size {
    if group.has(index) { @has(index) }
  }

  // Spare lanes repeat the first seedling, but don't search.
  for lane in 0..width {
    @owners[lane] = if lane < group.size { group.indexes[lane] } else { group.indexes[0] }
  }

  prove every lane in 0..width {
    seedlings.get(@owners[lane]) is some(given) and model.refusal(given) is none
  }

  var rest = group.out_of_order
  while rest != 0 {
    invariant every k in 0..width {
      if rows.has(group.out_of_order, k) and not rows.has(rest, k) {
        identical(sorted[k], model.by_day(seedlings[@owners[k]]))
      }
    }

    lane = rows.remove_first(edit rest)
    order.sort(seedlings[@owners[lane]], edit sorted[lane])
  }

  prove every k in 0..width {
    if rows.has(group.out_of_order, k) { identical(sorted[k], model.by_day(seedlings[@owners[k]])) }
  }

  var sources = rows.by_lane(lane => sorted[lane][..])
  for lane in 0..width {
    invariant every k in 0..width {
      identical(
        sources[k],
        if k < lane and not rows.has(group.out_of_order, k) {
          seedlings[@owners[k]]
        } else {
          sorted[k]
        },
      )
    }

    given = seedlings[@owners[lane]][..]
    sources[lane] = if rows.has(group.out_of_order, lane) { sources[lane] } else { given }
  }

  // A seedling that came in order is what sorting it would give.
  prove every lane in 0..group.size {
    identical(sources[lane], model.by_day(seedlings[@owners[lane]]))
  } by {
    if not rows.has(group.out_of_order, lane) { order.needs_no_sorting(seedlings[@owners[lane]]) }
  }

  tally = @columns.fill(sources)
  guesses = guess.curves(@columns, tally)
  for lane in 0..width { @searches.set(lane, search.begin(guesses.get(lane))) }
  @steps = [0; width]
  @counts = @columns.counts
  @last_days = @columns.last_days
  @searching = rows.lanes_where(lane => lane < group.size)

  prove every lane in 0..group.size { @is_on_course(lane) } by {
    unfold model.fit_one(seedlings[@owners[lane]], @job.max_steps)
  }
}

// Tries each search's trial, and stops those that have settled, are stuck or have no steps left.
pub simd fn Lanes.step(edit self, max_steps: Size) {
  require @searching != 0
  proved require max_steps == @job.max_steps
  claim every index in 0..@job.seedlings.size {
    if (old self).has(index) { @has(index) }
  }

  claim every lane in 0..width {
    if rows.has(@searching, lane) {
      rows.has(old @searching, lane) and @steps[lane] == (old @steps)[lane] + 1
    }
  }

  searching = @searching
  tried = sums.at(@searches.trial, @columns, searching)
  advance(edit @searches, tried, searching)
  prove every lane in 0..width {
    if rows.has(searching, lane) {
      identical(
        @searches.get(lane),
        model.stepped((old @searches).get(lane), @columns.seedling(lane)),
      )
    }
  }

  // A lane that had stopped has a new trial and damping, but its verdict reads neither.
  prove every lane in 0..width {
    if rows.has(@stopped, lane) { @has_arrived(lane) }
  }

  ended = searching & rows.lanes_where(lane => {
    @searches.get(lane).has_settled() | @searches.get(lane).is_stuck() | (@steps[lane] == max_steps)
  })

  going = searching & ~ended
  prove every lane in 0..width {
    rows.has(going, lane) == (rows.has(searching, lane) and not rows.has(ended, lane))
  }

  prove every lane in 0..width {
    rows.has(@stopped | ended, lane) == (rows.has(@stopped, lane) or rows.has(ended, lane))
  }

  for lane in 0..width {
    @steps[lane] = if rows.has(going, lane) & (@steps[lane] < max_steps) {
      @steps[lane] + 1
    } else {
      @steps[lane]
    }
  }

  (@searching, @stopped) = (going, @stopped | ended)
  if ended != 0 { @columns.narrow_to(going) }

  prove every lane in 0..width {
    @steps[lane] == (old @steps)[lane] + Int(rows.has(going, lane))
  }

  prove every lane in 0..width {
    if rows.has(searching, lane) {
      if rows.has(going, lane) { @is_on_course(lane) } else { @has_arrived(lane) }
    }
  } by {
    unfold model.outcome(
      (old @searches).get(lane),
      @columns.seedling(lane),
      (old @steps)[lane],
      max_steps,
    )
  }
}

// Steps until no more than `most` lanes are searching.
pub inline fn Lanes.step_down_to(edit self, most: Size, max_steps: Size) {
  proved require max_steps == @job.max_steps
  claim @searching.count_ones() <= most
  claim every index in 0..@job.seedlings.size {
    if (old self).has(index) { @has(index) }
  }

  // No search outlasts this loop.
  for pass in 0..max_steps + 1 {
    invariant every lane in 0..width {
      if rows.has(@searching, lane) { @steps[lane] >= pass }
    }

    if @searching.count_ones() <= most { return }
    @step(max_steps)
  }

  // A lane that was still searching would have taken more than `max_steps`.
  prove every lane in 0..width { not rows.has(@searching, lane) }
}

// Accepts or rejects each searching lane's trial, given the sums at it.
inline fn advance(edit searches: Searches, tried: Equations<Row>, searching: LaneSet) {
  claim every lane in 0..width {
    has_advanced(
      (old searches).get(lane),
      searches.get(lane),
      sums_in(tried, lane),
      rows.has(searching, lane),
    )
  }

  for lane in 0..width {
    invariant every k in 0..lane {
      has_advanced(
        (old searches).get(k),
        searches.get(k),
        sums_in(tried, k),
        rows.has(searching, k),
      )
    }

    // No lane is touched before its turn, so each advances from where it stood on entry.
    invariant every k in lane..width { identical(searches.get(k), (old searches).get(k)) }

    // Any other lane rejects its trial, and so keeps its result.
    error = if rows.has(searching, lane) { tried.squared_error[lane] } else { F64.infinity() }
    before = searches.get(lane)
    searches.set(lane, before.advance(Equations { ..sums_in(tried, lane), squared_error: error }))
  }
}

// Writes the fits of the searches that have stopped, which frees their lanes.
pub simd fn Lanes.report(edit self, edit fits: [Fit]) {
  proved require @searching == 0, fits.size == @job.seedlings.size
  claim @is_empty()
  claim every index in 0..fits.size {
    if (old self).has(index) or @job.expects(index, (old fits)[index]) {
      @job.expects(index, fits[index])
    }
  }

  if @stopped == 0 { return }

  var reviews = Reviews {}
  for lane in 0..width { reviews.set(lane, @searches.get(lane).review(@counts[lane])) }

  var rest = @stopped
  while rest != 0 {
    invariant every k in 0..width {
      if rows.has(@stopped, k) and not rows.has(rest, k) {
        @job.expects(@owners[k], fits[@owners[k]])
      }
    }

    invariant every k in 0..width {
      if rows.has(rest, k) { rows.has(@stopped, k) }
    }

    lane = rows.remove_first(edit rest)
    fit = @searches.get(lane)
      .verdict(@steps[lane], @counts[lane], @last_days[lane], reviews.get(lane))
    prove identical(
      fit,
      model.verdict(@searches.get(lane), @steps[lane], @counts[lane], @last_days[lane]),
    )
    fits[@owners[lane]] = fit
  }

  @stopped = 0
}

// Moves a search from another's lane to one of these that isn't searching. Any result that was
// waiting here goes the other way, to be reported with the other's.
pub simd fn Lanes.adopt(edit self, edit other: Lanes, from: Lane) {
  require @searching != 0xff
  proved require rows.has(other.searching, from), identical(@job, other.job)
  claim other.searching == (old other.searching) & ~rows.only(from)
  claim every index in 0..@job.seedlings.size {
    if (old self).has(index) or (old other).has(index) { @has(index) or other.has(index) }
  }

  lane = (~@searching).trailing_zeros()
  leaving = @searches.get(lane)
  @searches.set(lane, other.searches.get(from))
  other.searches.set(from, leaving)
  swap(edit @steps[lane], edit other.steps[from])
  swap(edit @owners[lane], edit other.owners[from])
  swap(edit @counts[lane], edit other.counts[from])
  swap(edit @last_days[lane], edit other.last_days[from])

  other.searching &= ~rows.only(from)
  other.stopped |= if rows.has(@stopped, lane) { rows.only(from) } else { 0 }
  @stopped &= ~rows.only(lane)
  @searching |= rows.only(lane)
  @columns.copy_lane(lane, other.columns, from)
}
