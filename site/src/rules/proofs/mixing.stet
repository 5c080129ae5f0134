// Why tallying the pairs that the search finds gives the true score.
part of mixing

// Each way to choose two of `count` things.
spec fn every_pair(count: Int) -> [Pair] {
  decreases count
  claim every pair: Pair {
    result.count_of(pair) == Int(pair.first < pair.second < count)
  }

  if count <= 0 { return [] }
  if count - 1 > 1 << 56 { return every_pair(count - 1) }
  every_pair(count - 1) + pairs_with(count - 1, count - 1)
}

spec fn pairs_with(second: Size, firsts: Size) -> [Pair] {
  decreases firsts
  claim every pair: Pair {
    result.count_of(pair) == Int(pair.first < firsts and pair.second == second)
  }

  if firsts == 0 {
    []
  } else {
    pairs_with(second, firsts - 1) + [Pair { first: firsts - 1, second }]
  }
}

proof fn search_finds_the_neighbors(found: [Pair], discs: [Disc], all: [Bead]) {
  require identical(discs, all.map(bead => Disc { at: bead.at, radius: bead.size.radius }))
  require if every disc in discs { neighbors.could_be_bead(disc) } {
    every pair: Pair {
      found.count_of(pair) == Int(neighbors.is_pair_of_neighbors(pair, discs))
    }
  }

  claim if every bead in all { is_inside(bead.at) } { is_permutation(found, neighbors_among(all)) }

  if every bead in all { is_inside(bead.at) } {
    prove every disc in discs { neighbors.could_be_bead(disc) }
    prove every pair: Pair {
      is_close(pair, all) == neighbors.is_pair_of_neighbors(pair, discs)
    }

    prove every pair: Pair {
      neighbors_among(all).count_of(pair) == Int(is_close(pair, all))
    }
  }
}

spec fn is_tally_of(tally: Tally, pairs: [Pair], all: [Bead]) -> Bool {
  tally.small + tally.mixed + tally.large == pairs.size
    and tally.mixed == pairs.count(pair => small_beads_in(pair, all) == 1)
    and 2 * tally.small + tally.mixed == pairs.sum(pair => small_beads_in(pair, all))
}

spec fn exact_score(part: Tally, whole: Tally) -> Int? {
  (part_size, whole_size) =
    (part.small + part.mixed + part.large, whole.small + whole.mixed + whole.large)
  by_chance = part_size * (2 * whole.small + whole.mixed) * (2 * whole.large + whole.mixed)
  if by_chance == 0 { return none }
  min(100 * (part.mixed * 2 * whole_size * whole_size) / by_chance, 100)
}

proof fn score_is_true(part: Tally, whole: Tally, some_pairs: [Pair], pairs: [Pair], all: [Bead]) {
  require is_tally_of(part, some_pairs, all), is_tally_of(whole, pairs, all)

  claim exact_score(part, whole) == true_score(some_pairs, pairs, all)

  (ends, small_ends) = (2 * pairs.size, 2 * whole.small + whole.mixed)
  by_chance = some_pairs.size * small_ends * (2 * whole.large + whole.mixed)
  seen = 100 * (part.mixed * 2 * pairs.size * pairs.size)
  prove some_pairs.size * (2 * small_ends * (ends - small_ends)) == 2 * by_chance
  if by_chance > 0 { twos_cancel(seen, by_chance) }
}

proof fn twos_cancel(above: Int, below: Int) {
  require above >= 0, below > 0

  claim (2 * above) / (2 * below) == above / below
}

proof fn score_ignores_order(
  part: [Pair],
  whole: [Pair],
  other_part: [Pair],
  other_whole: [Pair],
  all: [Bead],
) {
  claim if is_permutation(part, other_part) and is_permutation(whole, other_whole) {
    true_score(part, whole, all) == true_score(other_part, other_whole, all)
  }
}

spec fn are_tallies_of(wedges: [Tally], pairs: [Pair], all: [Bead]) -> Bool {
  wedges.size == 90 and every i in 0..90 { is_tally_of(wedges[i], pairs_in(i, pairs, all), all) }
}

spec fn has_one_more(before: Tally, after: Tally, small_beads: Int) -> Bool {
  after.small == before.small + Int(small_beads == 2)
    and after.mixed == before.mixed + Int(small_beads == 1)
    and after.large == before.large + Int(small_beads == 0)
}

proof fn one_more_is_tallied(
  before: [Tally],
  after: [Tally],
  pairs: [Pair],
  pair: Pair,
  all: [Bead],
) {
  require are_tallies_of(before, pairs, all), after.size == 90, pair.first < all.size
  require every i in 0..90 {
    if wedge_of(all[pair.first].at) == i {
      has_one_more(before[i], after[i], small_beads_in(pair, all))
    } else {
      after[i] == before[i]
    }
  }

  claim are_tallies_of(after, pairs + [pair], all)
}

proof fn wedge_score_is_true(
  wedges: [Tally],
  index: Int,
  whole: Tally,
  pairs: [Pair],
  all: [Bead],
) {
  require are_tallies_of(wedges, pairs, all), is_tally_of(whole, pairs, all), 0 <= index < 90

  claim if score_wedge(wedges, index, whole) returns found {
    found == true_wedge_score(index, pairs, all)
  }

  (behind, ahead) = ((index + 89) % 90, (index + 1) % 90)
  prove (index - 1).floor_mod(90) == behind and (index + 1).floor_mod(90) == ahead
  near = pairs_in(behind, pairs, all) + pairs_in(index, pairs, all) + pairs_in(ahead, pairs, all)
  if wedges[behind].plus(wedges[index]) returns two and two.plus(wedges[ahead]) returns pooled {
    score_is_true(pooled, whole, near, pairs, all)
  }
}

proof fn reading_ignores_order(reading: Reading, pairs: [Pair], others: [Pair], all: [Bead]) {
  require is_reading_of(reading, pairs, all)

  claim if is_permutation(pairs, others) { is_reading_of(reading, others, all) }

  if is_permutation(pairs, others) {
    prove every i in 0..90 {
      true_wedge_score(i, pairs, all) == true_wedge_score(i, others, all)
    } by {
      wedge_ignores_order(i, pairs, others, all)
    }
  }
}

proof fn wedge_ignores_order(wedge: Int, pairs: [Pair], others: [Pair], all: [Bead]) {
  require is_permutation(pairs, others), 0 <= wedge < 90

  claim true_wedge_score(wedge, pairs, all) == true_wedge_score(wedge, others, all)

  (behind, ahead) = ((wedge + 89) % 90, (wedge + 1) % 90)
  prove every i in 0..90 {
    is_permutation(pairs_in(i, pairs, all), pairs_in(i, others, all))
  }

  near = pairs_in(behind, pairs, all) + pairs_in(wedge, pairs, all) + pairs_in(ahead, pairs, all)
  other_near =
    pairs_in(behind, others, all) + pairs_in(wedge, others, all) + pairs_in(ahead, others, all)
  prove is_permutation(near, other_near)
  score_ignores_order(near, pairs, other_near, others, all)
}
