// Why tallying the pairs that the search finds gives the true score.
part of mixing

// Each way to choose two of `count` things.
spec fn every_pair(count: Int) -> [Pair] {
  decreases count
  claim every pair: Pair {
    result.count_of(pair) == Int(pair.first < pair.second < count)
  }

  if count <= 0 { return [] }
  if count - 1 > 1 << 56 { return every_pair(count - 1) }
  every_pair(count - 1) + pairs_with(count - 1, count - 1)
}

spec fn pairs_with(second: Size, firsts: Size) -> [Pair] {
  decreases firsts
  claim every pair: Pair {
    result.count_of(pair) == Int(pair.first < firsts and pair.second == second)
  }

  if firsts == 0 {
    []
  } else {
    pairs_with(second, firsts - 1) + [Pair { first: firsts - 1, second }]
  }
}

proof fn search_finds_the_neighbors(found: [Pair], discs: [Disc], all: [Bead]) {
  require identical(discs, all.map(bead => Disc { at: bead.at, radius: bead.size.radius }))
  require if every disc in discs { neighbors.could_be_bead(disc) } {
    every pair: Pair {
      found.count_of(pair) == Int(neighbors.is_pair_of_neighbors(pair, discs))
    }
  }

  claim if every bead in all { is_inside(bead.at) } { is_permutation(found, neighbors_among(all)) }

  if every bead in all { is_inside(bead.at) } {
    prove every disc in discs { neighbors.could_be_bead(disc) }
    prove every pair: Pair {
      is_close(pair, all) == neighbors.is_pair_of_neighbors(pair, discs)
    }

    prove every pair: Pair {
      neighbors_among(all).count_of(pair) == Int(is_close(pair, all))
    }
  }
}

spec fn is_tally_of(tally: Tally, pairs: [Pair], all: [Bead]) -> Bool {
  tally.small + tally.mixed + tally.large == pairs.size
    and tally.mixed == pairs.count(pair => small_beads_in(pair, all) == 1)
    and 2 * tally.small + tally.mixed == pairs.sum(pair => small_beads_in(pair, all))
}

spec fn exact_score(part: Tally, whole: Tally) -> Int? {
  (part_size, whole_size) =
    (part.small + part.mixed + part.large, whole.small + whole.mixed + whole.large)
  by_chance = part_size * (2 * whole.small + whole.mixed) * (2 * whole.large + whole.mixed)
  if by_chance == 0 { return none }
  min(100 * (part.mixed * 2 * whole_size * whole_size) / by_chance, 100)
}

proof fn score_is_true(part: Tally, whole: Tally, some_pairs: [Pair], pairs: [Pair], all: [Bead]) {
  require is_tally_of(part, some_pairs, all), is_tally_of(whole, pairs, all)

  claim exact_score(part, whole) == true_score(some_pairs, pairs, all)

  (ends, small_ends) = (2 * pairs.size, 2 * whole.small + whole.mixed)
  by_chance = some_pairs.size * small_ends * (2 * whole.large + whole.mixed)
  seen = 100 * (part.mixed * 2 * pairs.size * pairs.size)
  prove some_pairs.size * (2 * small_ends * (ends - small_ends)) == 2 * by_chance
  prove 100 * part.mixed * (ends * ends) == 2 * seen
  if by_chance > 0 { twos_cancel(seen, by_chance) }
}

proof fn twos_cancel(above: Int, below: Int) {
  require above >= 0, below > 0

  claim (2 * above) / (2 * below) == above / below
}

proof fn order_is_ignored(
  part: [Pair],
  whole: [Pair],
  other_part: [Pair],
  other_whole: [Pair],
  all: [Bead],
) {
  claim if is_permutation(part, other_part) and is_permutation(whole, other_whole) {
    true_score(part, whole, all) == true_score(other_part, other_whole, all)
  }
}
