// Runs eight searches side by side, one in each lane of a vector.
//
// Seedlings need anything from two steps to a hundred, so a lane that finishes takes the next
// seedling at once, and doesn't wait for its neighbors. No value ever passes between lanes.

import ../seedlings { Curve, Fit, Measurement }
import ./equations { Equations }
import ./logistic
import ./search { Search }
import ./start

const width = 8

type Lane = Int where 0 <= it < width
type Row = [F64; width]

const zeros: Row = [0.0; width]

// One measurement from each lane's seedling, with room for where it falls on the lane's trial.
type Slot { day: Row = zeros, height: Row = zeros, x: Row = zeros, share: Row = zeros }

type Curves { final_height: Row = zeros, rate: Row = zeros, midpoint: Row = zeros }

// A Search for each lane, with each of its numbers in a row.
type Searches {
  best: Curves = Curves {},
  sums: Equations<Row> = equations.empty(zeros, zeros),
  trial: Curves = Curves {},
  damping: Row = zeros,
}

type Lanes {
  // A lane's seedling is in the first `counts[lane]` slots. The rest hold whatever was there
  // before.
  slots: List<Slot> = [],
  counts: [Size; width] = [0; width],  // An idle lane has 0.
  owners: [Size; width] = [0; width],  // The index of each lane's seedling.
  steps: [Size; width] = [0; width],
  searches: Searches = Searches {},
}

// Writes each seedling's fit at the same index.
pub fn fit(seedlings: [List<Measurement>], max_steps: Size, edit fits: [Fit]) {
  require fits.size == seedlings.size

  var lanes = Lanes {}
  for index, measurements in seedlings {
    if start.refusal(measurements) is some(mark) {
      fits[index] = mark
      continue
    }

    lane = lanes.free_a_lane(max_steps, edit fits)
    if start.is_in_order(measurements) {
      lanes.load(lane, index, measurements)
    } else {
      lanes.load(lane, index, start.in_order(measurements))
    }
  }

  while lanes.counts.any(count => count > 0) { lanes.step(max_steps, edit fits) }
}

fn Lanes.free_a_lane(edit self, max_steps: Size, edit fits: [Fit]) -> Lane {
  loop {
    if @counts.find(0) is some(lane) { return lane }
    @step(max_steps, edit fits)
  }
}

fn Lanes.load(edit self, lane: Lane, owner: Size, measurements: [Measurement]) {
  if @slots.size < measurements.size { @slots.grow_to(measurements.size, Slot {}) }
  for i, m in measurements {
    @slots[i].day[lane] = m.day
    @slots[i].height[lane] = m.height
  }

  @counts[lane] = measurements.size
  @owners[lane] = owner
  @steps[lane] = 0
  @searches.set(lane, search.begin(start.guess(measurements)))
}

// Tries every lane's trial, and then writes the fits of those that have finished.
fn Lanes.step(edit self, max_steps: Size, edit fits: [Fit]) {
  stopped = advance(edit @searches, @counts, edit @slots)
  for lane in 0..width {
    if @counts[lane] == 0 { continue }
    if stopped[lane] != 0 or @steps[lane] == max_steps {
      fits[@owners[lane]] = @searches.get(lane).verdict(@steps[lane], @counts[lane])
      @counts[lane] = 0
    } else {
      @steps[lane] += 1
    }
  }
}

// Advances each lane's search, and returns 1 for each that has settled or is stuck.
simd fn advance(
  edit searches: Searches,
  counts: [Size; width],
  edit slots: [Slot],
) -> [u64; width] {
  tried = evaluate(searches.trial, counts, edit slots)

  var stopped = [u64(0); width]
  for lane in 0..width {
    next = searches.get(lane).advance(sums_in(tried, lane))
    searches.set(lane, next)
    stopped[lane] = if next.has_settled() | next.is_stuck() { 1 } else { 0 }
  }

  stopped
}

// Adds up each busy lane's equations at its curve. An idle lane's sums mean nothing.
inline fn evaluate(curves: Curves, counts: [Size; width], edit slots: [Slot]) -> Equations<Row> {
  var longest: Size = 0
  for count in counts { longest = max(longest, count) }

  var shortest = longest
  for count in counts {
    if count > 0 { shortest = min(shortest, count) }
  }

  // This is faster as a loop of its own, where the divisions overlap and fewer registers spill.
  for edit slot in slots[..longest] {
    for lane in 0..width {
      x = logistic.position(slot.day[lane], curves.rate[lane], curves.midpoint[lane])
      slot.x[lane] = x
      slot.share[lane] = logistic.share(x)
    }
  }

  var sums = equations.empty(zeros, zeros)
  for slot in slots[..shortest] {
    for lane in 0..width {
      set_sums(edit sums, lane, added(sums_in(sums, lane), curves, slot, lane))
    }
  }

  // A lane whose measurements have run out keeps its sums. That's slow without AVX-512's masks, so
  // the loop above does without it for as long as it can.
  for i in shortest..longest {
    for lane in 0..width {
      before = sums_in(sums, lane)
      after = added(before, curves, slots[i], lane)
      set_sums(edit sums, lane, if i < counts[lane] { after } else { before })
    }
  }

  sums
}

inline fn added(sums: Equations<F64>, curves: Curves, slot: Slot, lane: Lane) -> Equations<F64> {
  residual = (-curves.final_height[lane]).mul_add(slot.share[lane], slot.height[lane])
  equations.add(sums, slot.x[lane], slot.share[lane], residual)
}

// The rest moves one lane's numbers out of rows and back. In a loop over the lanes it costs
// nothing.

inline fn Searches.get(self, lane: Lane) -> Search {
  Search {
    best: @best.get(lane),
    sums: sums_in(@sums, lane),
    trial: @trial.get(lane),
    damping: @damping[lane],
  }
}

inline fn Searches.set(edit self, lane: Lane, one: Search) {
  @best.set(lane, one.best)
  set_sums(edit @sums, lane, one.sums)
  @trial.set(lane, one.trial)
  @damping[lane] = one.damping
}

inline fn Curves.get(self, lane: Lane) -> Curve {
  Curve { final_height: @final_height[lane], rate: @rate[lane], midpoint: @midpoint[lane] }
}

inline fn Curves.set(edit self, lane: Lane, curve: Curve) {
  @final_height[lane] = curve.final_height
  @rate[lane] = curve.rate
  @midpoint[lane] = curve.midpoint
}

inline fn sums_in(rows: Equations<Row>, lane: Lane) -> Equations<F64> {
  Equations {
    squared_error: rows.squared_error[lane],
    a: rows.a[lane],
    b: rows.b[lane],
    c: rows.c[lane],
    aa: rows.aa[lane],
    ba: rows.ba[lane],
    bb: rows.bb[lane],
    ca: rows.ca[lane],
    cb: rows.cb[lane],
    cc: rows.cc[lane],
  }
}

inline fn set_sums(edit rows: Equations<Row>, lane: Lane, sums: Equations<F64>) {
  rows.squared_error[lane] = sums.squared_error
  rows.a[lane] = sums.a
  rows.b[lane] = sums.b
  rows.c[lane] = sums.c
  rows.aa[lane] = sums.aa
  rows.ba[lane] = sums.ba
  rows.bb[lane] = sums.bb
  rows.ca[lane] = sums.ca
  rows.cb[lane] = sums.cb
  rows.cc[lane] = sums.cc
}
