// The mixing score: how often neighbors differ in size, as a share of how often they would if the
// same beads were paired at random. It's worked out from sizes and places alone.
import math { tau }
import ./beads { Bead, BeadSize, Point, is_inside }
import ./neighbors { Disc, Pair }

part proofs/mixing

pub const wedge_count = 90

// Near the axle a wedge is narrower than a bead, so the beads there only count toward the whole.
const hub_radius = 45.0

// A wedge with fewer pairs than this has only a few stray beads in it.
const fewest_pairs = 30

pub type Percent = Int where 0 <= it <= 100

// The wedges go clockwise from the drum's own x axis. A score is none where there's nothing to mix.
pub data Reading { overall: Percent? = none, wedges: List<Percent?> = [] }

// What a reading should be, by trying every two beads. They're neighbors if the gap between them is
// under half a small bead's width.
spec fn neighbors_among(all: [Bead]) -> [Pair] {
  every_pair(all.size).filter(pair => is_close(pair, all))
}

spec fn is_close(pair: Pair, all: [Bead]) -> Bool {
  if not (pair.first < pair.second < all.size) { return false }
  (a, b) = (all[pair.first], all[pair.second])
  reach = a.size.radius + b.size.radius + 1.0
  (a.at - b.at).length_squared() < reach * reach
}

spec fn small_beads_in(pair: Pair, all: [Bead]) -> Int {
  Int(all.get(pair.first)?.size == :small) + Int(all.get(pair.second)?.size == :small)
}

// The share of `part` that's mixed, over the chance that two ends drawn from `whole` differ.
spec fn true_score(part: [Pair], whole: [Pair], all: [Bead]) -> Int? {
  mixed = part.count(pair => small_beads_in(pair, all) == 1)
  (ends, small_ends) = (2 * whole.size, whole.sum(pair => small_beads_in(pair, all)))
  (draws, mixed_draws) = (ends * ends, 2 * small_ends * (ends - small_ends))
  if part.size * mixed_draws == 0 { return none }
  min(100 * mixed * draws / (part.size * mixed_draws), 100)
}

// A pair goes with its earlier bead.
spec fn pairs_in(wedge: Int, whole: [Pair], all: [Bead]) -> [Pair] {
  whole.filter(pair => pair.first < all.size and wedge_of(all[pair.first].at) == wedge)
}

spec fn true_wedge_score(wedge: Int, whole: [Pair], all: [Bead]) -> Int? {
  own = pairs_in(wedge, whole, all)
  if own.size < 30 { return none }
  (behind, ahead) = ((wedge + 89) % 90, (wedge + 1) % 90)
  true_score(pairs_in(behind, whole, all) + own + pairs_in(ahead, whole, all), whole, all)
}

pub spec fn is_true_reading(reading: Reading, all: [Bead]) -> Bool {
  is_reading_of(reading, neighbors_among(all), all)
}

spec fn is_reading_of(reading: Reading, pairs: [Pair], all: [Bead]) -> Bool {
  reading.overall == true_score(pairs, pairs, all)
    and reading.wedges.size == 90
    and every wedge in 0..90 { reading.wedges[wedge] == true_wedge_score(wedge, pairs, all) }
}

// Pairs of neighbors: both small, one of each, and both large.
type Tally { small: Size = 0, mixed: Size = 0, large: Size = 0 }

fn Tally.total(self) -> Int { @small + @mixed + @large }

fn Tally.plus(self, other: Tally) -> Tally {
  Tally { small: @small + other.small, mixed: @mixed + other.mixed, large: @large + other.large }
}

fn Tally.add(edit self, a: BeadSize, b: BeadSize) {
  claim @total() == old @total() + 1
  claim @mixed == old @mixed + Int(a != b)

  match (a, b) {
    (:small, :small) => @small += 1
    (:large, :large) => @large += 1
    else => @mixed += 1
  }
}

// Scores a part of the drum against what chance would give in the whole of it.
fn score(part: Tally, whole: Tally) -> Percent? {
  // Beads that are fully sorted never get any credit.
  claim if part.mixed == 0 { result is none or result == 0 }
  claim result == exact_score(part, whole)

  (small_ends, large_ends) = (2 * whole.small + whole.mixed, 2 * whole.large + whole.mixed)
  by_chance = part.total() * small_ends * large_ends
  if by_chance == 0 { return none }
  seen = part.mixed * 2 * whole.total() * whole.total()
  min(100 * seen / by_chance, 100)
}

pub fn measure(all: [Bead]) -> Reading {
  claim if every bead in all { is_inside(bead.at) } { is_true_reading(result, all) }

  discs = all.map(bead => Disc { at: bead.at, radius: bead.size.radius })
  found = neighbors.pairs(discs)
  reading = read_pairs(found, all)
  proof search_finds_the_neighbors(found, discs, all)
  proof reading_ignores_order(reading, found, neighbors_among(all), all)
  reading
}

fn read_pairs(pairs: [Pair], all: [Bead]) -> Reading {
  claim is_reading_of(result, pairs, all)

  wedge_of_bead = all.map(bead => wedge_of(bead.at))
  var whole = Tally {}, wedges = List.filled(wedge_count, Tally {})
  for k, pair in pairs {
    // The tallies are those of the pairs so far.
    invariant is_tally_of(whole, pairs[..k], all) and are_tallies_of(wedges, pairs[..k], all)

    (a, b) = (all[pair.first].size, all[pair.second].size)
    spec before = wedges
    whole.add(a, b)
    if wedge_of_bead[pair.first] is some(wedge) { wedges[wedge].add(a, b) }
    proof one_more_is_tallied(before, wedges, pairs[..k], pair, all)
  }

  reading = Reading {
    overall: score(whole, whole),
    wedges: List.filled_by(wedge_count, i => score_wedge(wedges, i, whole)),
  }

  proof score_is_true(whole, whole, pairs, pairs, all)
  prove every i in 0..90 { reading.wedges[i] == true_wedge_score(i, pairs, all) } by {
    wedge_score_is_true(wedges, i, whole, pairs, all)
  }

  reading
}

// One wedge has too few pairs for a steady score, so it's pooled with those on either side.
fn score_wedge(wedges: [Tally], index: Int, whole: Tally) -> Percent? {
  own = wedges[index]
  if own.total() < fewest_pairs { return none }

  behind = wedges[(index - 1).floor_mod(wedge_count)]
  ahead = wedges[(index + 1).floor_mod(wedge_count)]
  score(behind.plus(own).plus(ahead), whole)
}

fn wedge_of(at: Point) -> Int? {
  if at.length_squared() < hub_radius * hub_radius { return none }
  ((at.y.atan2(at.x) / tau).floor_mod(1.0) * F64(wedge_count)).to_int_clamped(0, wedge_count - 1)
}
