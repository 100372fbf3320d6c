// Runs eight searches side by side, one in each lane of a vector. No value ever passes between
// lanes.

import ../seedlings { Fit, Measurement }
import ./columns { Columns }
import ./equations { Equations }
import ./guess
import ./model
import ./order
import ./rows { Lane, LaneSet, Reviews, Searches, sums_in, width }
import ./search
import ./sums

// Up to eight seedlings that weren't refused.
pub data Group {
  indexes: [Size; width] = [0; width],
  size: Int where 0 <= it <= width = 0,
  out_of_order: LaneSet = 0,  // These have to be sorted.
}

pub spec fn Group.is_screened(self, seedlings: [List<Measurement>]) -> Bool {
  every lane in 0..@size {
    seedlings.get(@indexes[lane]) is some(measurements)
      and measurements.size <= model.longest_list
      and model.refusal(measurements) is none
      and (rows.has(@out_of_order, lane) or model.is_in_order(measurements))
  }
}

pub type Lanes {
  searches: Searches = Searches {},
  steps: [Size; width] = [0; width],
  owners: [Size; width] = [0; width],  // The index of each lane's seedling.
  counts: [Size; width] = [4; width],  // A result keeps this when it leaves its measurements.
  columns: Columns = Columns.new(),
  pub readonly searching: LaneSet = 0,
  stopped: LaneSet = 0,  // These keep their results until they're reported.
}
  // Idle lanes are reviewed too.
  claim every lane in 0..width { @counts[lane] >= 4 }

pub fn Lanes.new() -> Lanes { Lanes {} }

// Starts a search for each seedling of a group. `sorted` is scratch space.
pub simd fn Lanes.begin(
  edit self,
  seedlings: [List<Measurement>],
  group: Group,
  edit sorted: [List<Measurement>; width],
) {
  require group.size > 0, @searching == 0, @stopped == 0
  proved require group.is_screened(seedlings)

  // Spare lanes repeat the first seedling, but don't search.
  for lane in 0..width {
    @owners[lane] = if lane < group.size { group.indexes[lane] } else { group.indexes[0] }
  }

  prove every lane in 0..width {
    seedlings.get(@owners[lane]) is some(given) and model.refusal(given) is none
  }

  spec var rest = group.out_of_order
  rows.each_of(group.out_of_order, lane => {
    invariant every k in 0..width {
      if rows.has(group.out_of_order, k) and not rows.has(rest, k) {
        identical(sorted[k], model.by_day(seedlings[@owners[k]]))
      }
    }

    order.sort(seedlings[@owners[lane]], edit sorted[lane])
    spec rest &= ~rows.only(lane)
  })

  prove every k in 0..width {
    if rows.has(group.out_of_order, k) { identical(sorted[k], model.by_day(seedlings[@owners[k]])) }
  }

  sources = rows.by_lane(lane => if rows.has(group.out_of_order, lane) {
    sorted[lane][..]
  } else {
    seedlings[@owners[lane]][..]
  })

  tally = @columns.fill(sources)
  guesses = guess.curves(@columns, tally)
  for lane in 0..width { @searches.set(lane, search.begin(guesses.get(lane))) }
  @steps = [0; width]
  @counts = @columns.counts
  @searching = rows.lanes_where(lane => lane < group.size)
}

// Tries each search's trial, and stops those that have settled, are stuck or have no steps left.
pub simd fn Lanes.step(edit self, max_steps: Size) {
  require @searching != 0

  searching = @searching
  tried = sums.at(@searches.trial, @columns, searching)
  for lane in 0..width {
    // Any other lane rejects its trial, and so keeps its result.
    error = if rows.has(searching, lane) { tried.squared_error[lane] } else { F64.infinity() }
    before = @searches.get(lane)
    @searches.set(lane, before.advance(Equations { ..sums_in(tried, lane), squared_error: error }))
  }

  ended = searching & rows.lanes_where(lane => {
    @searches.get(lane).has_settled() | @searches.get(lane).is_stuck() | (@steps[lane] == max_steps)
  })

  going = searching & ~ended
  for lane in 0..width {
    @steps[lane] = if rows.has(going, lane) & (@steps[lane] < max_steps) {
      @steps[lane] + 1
    } else {
      @steps[lane]
    }
  }

  (@searching, @stopped) = (going, @stopped | ended)
  if ended != 0 { @columns.narrow_to(going) }
}

// Writes the fits of the searches that have stopped, which frees their lanes.
pub simd fn Lanes.report(edit self, edit fits: [Fit]) {
  if @stopped == 0 { return }

  var reviews = Reviews {}
  for lane in 0..width {
    invariant every k in 0..lane {
      identical(reviews.get(k), @searches.get(k).review(@counts[k]))
    }

    reviews.set(lane, @searches.get(lane).review(@counts[lane]))
  }

  rows.each_of(@stopped, lane => {
    fits[@owners[lane]] =
      @searches.get(lane).verdict(@steps[lane], @counts[lane], reviews.get(lane))
  })

  @stopped = 0
}

// Moves a search from another's lane to one of these that isn't searching. Any result that was
// waiting here goes the other way, to be reported with the other's.
pub simd fn Lanes.adopt(edit self, edit other: Lanes, from: Lane) {
  require @searching != 0xff

  lane = (~@searching).trailing_zeros()
  leaving = @searches.get(lane)
  @searches.set(lane, other.searches.get(from))
  other.searches.set(from, leaving)
  swap(edit @steps[lane], edit other.steps[from])
  swap(edit @owners[lane], edit other.owners[from])
  swap(edit @counts[lane], edit other.counts[from])

  other.searching &= ~rows.only(from)
  other.stopped |= if rows.has(@stopped, lane) { rows.only(from) } else { 0 }
  @stopped &= ~rows.only(lane)
  @searching |= rows.only(lane)
  @columns.copy_lane(lane, other.columns, from)
}
