// Rows, which hold a number for each lane of a vector.
//
// Most functions here move one lane's numbers out of rows and back. In a loop over the lanes that
// costs nothing, so the rules can be written for one seedling.

import ../seedlings { Curve, Measurement, StandardErrors }
import ./equations { Equations }
import ./search { Review, Search }

pub const width = 8

pub type Lane = Int where 0 <= it < width
pub type Row = [F64; width]
pub type Sources = [[Measurement]; width]  // A seedling for each lane.

pub const zeros: Row = [0.0; width]

pub inline fn by_lane<T: Any>(item: fn(Lane) -> T) -> [T; width] {
  [item(0), item(1), item(2), item(3), item(4), item(5), item(6), item(7)]
}

// A clamp that a loop over lanes can hold. A NaN stays a NaN.
pub inline fn limited(x: F64, low: F64, high: F64) -> F64 {
  lowered = if x > high { high } else { x }
  if lowered < low { low } else { lowered }
}

// A set of lanes, with a bit for each.
pub type LaneSet = u8

pub inline fn only(lane: Lane) -> LaneSet { u8(1) << lane }

pub inline fn has(lanes: LaneSet, lane: Lane) -> Bool { (lanes >> lane) & 1 != 0 }

pub inline fn remove_first(edit lanes: LaneSet) -> Lane {
  require lanes != 0
  claim has(old lanes, result) and lanes < old lanes
  claim lanes == (old lanes) & ~only(result)
  claim every lane in 0..width {
    has(lanes, lane) == (lane != result and has(old lanes, lane))
  }

  first = lanes.trailing_zeros()
  lanes &= lanes - 1
  first
}

pub inline fn lanes_where(is_member: fn(Lane) -> Bool) -> LaneSet {
  claim every lane in 0..width { has(result, lane) == is_member(lane) }

  var lanes: LaneSet = 0
  for lane in 0..width {
    invariant every k in 0..width { has(lanes, k) == (k < lane and is_member(k)) }

    lanes |= if is_member(lane) { only(lane) } else { 0 }
  }

  lanes
}

// Four measurements as they lie in memory, with their days in the even lanes.
pub inline fn four_at(measurements: [Measurement], first: Size) -> Row {
  require first + 4 <= measurements.size
  claim is_four_at(result, measurements, first)

  var row = zeros
  for k in 0..width {
    row[k] = if k % 2 == 0 {
      measurements[first + k / 2].day
    } else {
      measurements[first + k / 2].height
    }
  }

  row
}

pub spec fn is_four_at(row: Row, measurements: [Measurement], first: Int) -> Bool {
  0 <= first <= measurements.size - 4
    and every i in first..first + 4 { identical(nth(row, i - first), measurements[i]) }
}

// One of the four measurements in such a row.
pub spec fn nth(row: Row, i: Int) -> Measurement {
  require 0 <= i < 4

  Measurement { day: row[2 * i], height: row[2 * i + 1] }
}

pub data Curves { final_height: Row = zeros, rate: Row = zeros, midpoint: Row = zeros }

pub data Searches {
  best: Curves = Curves {},
  sums: Equations<Row> = equations.empty(zeros, zeros),
  trial: Curves = Curves {},
  damping: Row = zeros,
}

// Flags are as wide as floats here, so that they share a loop at no cost.
pub data Reviews {
  is_determined: [u64; width] = [0; width],
  has_settled: [u64; width] = [0; width],
  final_height_error: Row = zeros,
  rate_error: Row = zeros,
  midpoint_error: Row = zeros,
}

pub inline fn Reviews.get(self, lane: Lane) -> Review {
  Review {
    is_determined: @is_determined[lane] != 0,
    has_settled: @has_settled[lane] != 0,
    errors: StandardErrors {
      final_height: @final_height_error[lane],
      rate: @rate_error[lane],
      midpoint: @midpoint_error[lane],
    },
  }
}

pub inline fn Reviews.set(edit self, lane: Lane, one: Review) {
  @is_determined[lane] = if one.is_determined { 1 } else { 0 }
  @has_settled[lane] = if one.has_settled { 1 } else { 0 }
  @final_height_error[lane] = one.errors.final_height
  @rate_error[lane] = one.errors.rate
  @midpoint_error[lane] = one.errors.midpoint
}

pub inline fn Searches.get(self, lane: Lane) -> Search {
  Search {
    best: @best.get(lane),
    sums: sums_in(@sums, lane),
    trial: @trial.get(lane),
    damping: @damping[lane],
  }
}

pub inline fn Searches.set(edit self, lane: Lane, one: Search) {
  @best.set(lane, one.best)
  set_sums(edit @sums, lane, one.sums)
  @trial.set(lane, one.trial)
  @damping[lane] = one.damping
}

pub inline fn Curves.get(self, lane: Lane) -> Curve {
  Curve { final_height: @final_height[lane], rate: @rate[lane], midpoint: @midpoint[lane] }
}

pub inline fn Curves.set(edit self, lane: Lane, curve: Curve) {
  @final_height[lane] = curve.final_height
  @rate[lane] = curve.rate
  @midpoint[lane] = curve.midpoint
}

pub inline fn sums_in(rows: Equations<Row>, lane: Lane) -> Equations<F64> {
  Equations {
    squared_error: rows.squared_error[lane],
    a: rows.a[lane],
    b: rows.b[lane],
    c: rows.c[lane],
    aa: rows.aa[lane],
    ba: rows.ba[lane],
    bb: rows.bb[lane],
    ca: rows.ca[lane],
    cb: rows.cb[lane],
    cc: rows.cc[lane],
  }
}

pub inline fn set_sums(edit rows: Equations<Row>, lane: Lane, sums: Equations<F64>) {
  rows.squared_error[lane] = sums.squared_error
  rows.a[lane] = sums.a
  rows.b[lane] = sums.b
  rows.c[lane] = sums.c
  rows.aa[lane] = sums.aa
  rows.ba[lane] = sums.ba
  rows.bb[lane] = sums.bb
  rows.ca[lane] = sums.ca
  rows.cb[lane] = sums.cb
  rows.cc[lane] = sums.cc
}
