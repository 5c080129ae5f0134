// Why the search misses no pair. `homes` has each disc's cell, and `seen` discs have been chained.
part of neighbors

// Each cell's chain starts at the latest disc that's in it.
spec fn chains_start(latest: [Int], homes: [Int], seen: Int) -> Bool {
  seen <= homes.size
    and (every cell, i in latest { i == nobody or (0 <= i < seen and homes[i] == cell) })
    and every i in 0..seen { 0 <= homes[i] < latest.size and i <= latest[homes[i]] }
}

// Each disc leads to an earlier one in its own cell, and skips none.
spec fn chains_go_on(earlier: [Int], homes: [Int], seen: Int) -> Bool {
  seen <= homes.size
    and earlier.size == homes.size
    and (every j in 0..seen {
      earlier[j] == nobody or (0 <= earlier[j] < j and homes[earlier[j]] == homes[j])
    })
    and every j in 0..seen {
      every i in 0..j { homes[i] != homes[j] or i <= earlier[j] }
    }
}

spec fn is_findable(pair: Pair, discs: [Disc], homes: [Int]) -> Bool {
  pair.first < pair.second < homes.size
    and is_pair_of_neighbors(pair, discs)
    and around.has(homes[pair.first] - homes[pair.second])
}

// Each pair that the search has passed is in `found` once. It has done the discs before `second`,
// and for that one the cells at the offsets `searched`. It may be `partway` down one more's chain.
spec fn has_found(
  found: [Pair],
  discs: [Disc],
  homes: [Int],
  loose_count: Int,
  second: Int,
  searched: [Int],
  partway: (Int, Int)?,
) -> Bool {
  every pair: Pair {
    found.count_of(pair) == Int(
      pair.first < loose_count
        and is_findable(pair, discs, homes)
        and is_passed(pair, homes, second, searched, partway)
    )
  }
}

spec fn is_passed(
  pair: Pair,
  homes: [Int],
  second: Int,
  searched: [Int],
  partway: (Int, Int)?,
) -> Bool {
  require pair.first < pair.second < homes.size

  if pair.second != second { return pair.second < second }
  apart = homes[pair.first] - homes[second]
  searched.has(apart) or (partway is some((offset, next)) and apart == offset and pair.first > next)
}

proof fn neighbors_are_in_adjacent_cells(a: Disc, b: Disc) {
  require could_be_bead(a), could_be_bead(b), are_neighbors(a, b)

  claim around.has(cells.cell_of(a.at) - cells.cell_of(b.at))

  // Both places are in the drum, so rounding moves them by far less than the cells' extra hair.
  beads.inside_is_bounded(b.at)
  beads.inside_is_bounded(a.at)
  lines_are_adjacent(a.at.x, b.at.x)
  lines_are_adjacent(a.at.y, b.at.y)
}

proof fn lines_are_adjacent(a: F64, b: F64) {
  require a.abs() <= 151.0, b.abs() <= 151.0, (a - b).abs() <= 5.4 + 1e-10

  claim (cells.line_of(a) - cells.line_of(b)).abs() <= 1
}

proof fn all_neighbors_are_findable(discs: [Disc], homes: [Int]) {
  require homes == discs.map(disc => cells.cell_of(disc.at))

  claim every pair: Pair {
    if is_pair_of_neighbors(pair, discs)
        and could_be_bead(discs[pair.first])
        and could_be_bead(discs[pair.second]) {
      is_findable(pair, discs, homes)
    }
  } by {
    neighbors_are_in_adjacent_cells(discs[pair.first], discs[pair.second])
  }
}
