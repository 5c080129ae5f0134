// Finds the discs that touch, or nearly touch.
import ./beads { BeadSize, Point, is_inside }
import ./grid { Grid }

part proofs/neighbors

// Two discs are neighbors if the gap between them is less than this. It's half the width of a small
// bead, so nothing fits between neighbors.
const widest_gap = 1.0

// No disc is larger than a large bead, so a disc's neighbors are in the nine cells around it. The
// cells are a hair wider than that needs, or rounding could put two neighbors two cells apart.
const cells = Grid(2.0 * BeadSize.large.radius + widest_gap + 1e-9, 1)
const around = cells.offsets_within(1.5)
const nobody = -1

pub data Disc { at: Point, radius: F64 }

// The positions of two discs in their list.
pub data Pair { first: Size, second: Size }

fn are_neighbors(a: Disc, b: Disc) -> Bool {
  reach = a.radius + b.radius + widest_gap
  (a.at - b.at).length_squared() < reach * reach
}

// The pair names two different discs, the earlier one first, and the gap between them is under 1.0.
pub spec fn is_pair_of_neighbors(pair: Pair, discs: [Disc]) -> Bool {
  if not (pair.first < pair.second < discs.size) { return false }
  (a, b) = (discs[pair.first], discs[pair.second])
  (a.at - b.at).length_squared() < (a.radius + b.radius + 1.0) * (a.radius + b.radius + 1.0)
}

pub spec fn could_be_bead(disc: Disc) -> Bool {
  is_inside(disc.at) and 0.0 <= disc.radius <= BeadSize.large.radius
}

// The last `held_count` discs are held in place, and aren't paired with each other. Thousands of
// pegs may lie in one spot, so even trying those pairs would take too long.
pub fn pairs(discs: [Disc], held_count: Size = 0) -> List<Pair> {
  // Nothing is found but neighbors.
  claim every pair in result { is_pair_of_neighbors(pair, discs) }

  // Among beads in the drum, every pair of neighbors is found once, unless both are held.
  claim if every disc in discs { could_be_bead(disc) } {
    every pair: Pair {
      result.count_of(pair)
        == Int(is_pair_of_neighbors(pair, discs) and pair.first < discs.size - held_count)
    }
  }

  loose_count = max(discs.size - held_count, 0)

  // Each cell has a chain of the loose discs seen in it, from the latest to the earliest.
  var latest = List.filled(cells.cell_count(), nobody), earlier = List.filled(discs.size, nobody)
  var found = List<Pair>()
  spec homes = discs.map(disc => cells.cell_of(disc.at))
  for second, disc in discs {
    invariant chains_start(latest, homes, min(second, loose_count))
    invariant chains_go_on(earlier, homes, min(second, loose_count))
    invariant has_found(found, discs, homes, loose_count, second, [], none)

    cell = cells.cell_of(disc.at)
    for k, offset in around {
      invariant has_found(found, discs, homes, loose_count, second, around[..k], none)

      var first = latest[cell + offset]
      while first != nobody {
        invariant first == nobody
          or (0 <= first < min(second, loose_count) and homes[first] == cell + offset)
        invariant has_found(found, discs, homes, loose_count, second, around[..k], (offset, first))

        if are_neighbors(discs[first], disc) { found.push(Pair { first, second }) }
        first = earlier[first]
      }
    }

    if second >= loose_count { continue }
    earlier[second] = latest[cell]
    latest[cell] = second
  }

  proof all_neighbors_are_findable(discs, homes)
  found
}
