// Each number says which seedling and measurement it's from.
fn numbered(seedling: Int, count: Size) -> List<Measurement> {
  List.filled_by(count, i => Measurement { day: F64(100 * seedling + i), height: F64(-i - 1) })
}

fn sources(seedlings: [List<Measurement>], indexes: [Int; width]) -> [[Measurement]; width] {
  rows.by_lane(lane => seedlings[indexes[lane]][..])
}

fn Columns.column(self, lane: Lane) -> List<Measurement> {
  @slots[..@counts[lane]].map(slot => Measurement {
    day: slot.day[lane],
    height: slot.height[lane],
  })
}

test "each lane gets its own seedling, whatever their lengths" (extras: [u8; width]) {
  seedlings = List.filled_by(width, i => numbered(i, 4 + extras[i] % 14))
  var columns = Columns.new()
  tally = columns.fill(sources(seedlings, [7, 6, 5, 4, 3, 2, 1, 0]))

  for lane in 0..width {
    expect columns.column(lane) == seedlings[7 - lane]
    expect columns.last_days[lane] == seedlings[7 - lane].last()?.day

    ranks = List.filled_by(seedlings[7 - lane].size, rank => Int(rank))
    expect tally.peak[lane] == 0.0 and tally.next_rank[lane] == F64(columns.longest)
    expect tally.total[lane] == F64(ranks.sum(rank => -rank - 1))
    expect tally.squares[lane] == F64(ranks.sum(rank => (rank + 1) * (rank + 1)))
    expect tally.moment[lane] == F64(ranks.sum(rank => (-rank - 1) * rank))
  }

  expect columns.shortest == seedlings.map(seedling => seedling.size).min()
  expect columns.longest == seedlings.map(seedling => seedling.size).max()
}

test "a seedling that moves in leaves its neighbors alone" {
  seedlings = [numbered(0, 9), numbered(1, each(4, 30))]
  var home = Columns.new(), other = Columns.new()
  _ = home.fill(sources(seedlings, [0; width]))
  _ = other.fill(sources(seedlings, [0, 0, 1, 0, 0, 0, 0, 0]))
  home.copy_lane(5, other, 2)

  for lane in 0..width { expect home.column(lane) == seedlings[Int(lane == 5)] }
  expect (home.shortest, home.longest) == (min(9, seedlings[1].size), max(9, seedlings[1].size))
}
