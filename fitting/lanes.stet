// Runs eight searches side by side, one in each lane of a vector.
//
// Seedlings need anything from two steps to a hundred, so a lane that finishes takes the next
// seedling at once, and doesn't wait for its neighbors. No value ever passes between lanes.

import ../seedlings { Fit, Measurement }
import ./columns { Columns }
import ./order
import ./rows { Lane, LaneSet, Searches, sums_in, width }
import ./search
import ./start
import ./sums

type Lanes {
  columns: Columns = Columns.new(),
  owners: [Size; width] = [0; width],  // The index of each lane's seedling.
  steps: [Size; width] = [0; width],
  searches: Searches = Searches {},
}

// Writes each seedling's fit at the same index.
pub fn fit(seedlings: [List<Measurement>], max_steps: Size, edit fits: [Fit]) {
  require fits.size == seedlings.size

  var lanes = Lanes {}, sorted = List<Measurement>()
  for index, measurements in seedlings {
    glance = start.glance(measurements)
    if glance is :doubtful and start.refusal(measurements) is some(mark) {
      fits[index] = mark
      continue
    }

    lane = lanes.free_a_lane(max_steps, edit fits)
    if glance is :in_order or (glance is :doubtful and start.is_in_order(measurements)) {
      lanes.load(lane, index, measurements)
    } else {
      order.sort(measurements, edit sorted)
      lanes.load(lane, index, sorted)
    }
  }

  while lanes.columns.counts.any(count => count > 0) { lanes.step(max_steps, edit fits) }
}

fn Lanes.free_a_lane(edit self, max_steps: Size, edit fits: [Fit]) -> Lane {
  loop {
    if @columns.counts.find(0) is some(lane) { return lane }
    @step(max_steps, edit fits)
  }
}

fn Lanes.load(edit self, lane: Lane, owner: Size, measurements: [Measurement]) {
  @columns.put(lane, measurements)
  @owners[lane] = owner
  @steps[lane] = 0
  @searches.set(lane, search.begin(start.guess(measurements)))
}

// Tries every lane's trial, and then writes the fits of those that have finished.
fn Lanes.step(edit self, max_steps: Size, edit fits: [Fit]) {
  stopped = advance(edit @searches, @columns)
  for lane in 0..width {
    if @columns.counts[lane] == 0 { continue }
    if (stopped & rows.only(lane)) != 0 or @steps[lane] == max_steps {
      fits[@owners[lane]] = @searches.get(lane).verdict(@steps[lane], @columns.counts[lane])
      @columns.clear(lane)
    } else {
      @steps[lane] += 1
    }
  }
}

// Advances each lane's search, and returns those that have settled or are stuck.
simd fn advance(edit searches: Searches, columns: Columns) -> LaneSet {
  tried = sums.at(searches.trial, columns)
  for lane in 0..width {
    searches.set(lane, searches.get(lane).advance(sums_in(tried, lane)))
  }

  rows.lanes_where(lane => searches.get(lane).has_settled() | searches.get(lane).is_stuck())
}
