// Finds the discs that touch, or nearly touch.
import ./beads { BeadSize, Point }
import ./grid { Grid }

// Two discs are neighbors if the gap between them is less than this. It's half the width of a small
// bead, so nothing fits between neighbors.
const widest_gap = 1.0

// No disc is larger than a large bead, so a disc's neighbors are in the nine cells around it.
const cells = Grid(2.0 * BeadSize.large.radius + widest_gap, 1)
const around = cells.offsets_within(1.5)
const nobody = -1

pub data Disc { at: Point, radius: F64 }

// The positions of two discs in their list.
pub data Pair { first: Size, second: Size }

fn are_neighbors(a: Disc, b: Disc) -> Bool {
  reach = a.radius + b.radius + widest_gap
  (a.at - b.at).length_squared() < reach * reach
}

spec fn are_all_neighbors(found: [Pair], discs: [Disc]) -> Bool {
  every pair in found {
    pair.first < pair.second < discs.size and are_neighbors(discs[pair.first], discs[pair.second])
  }
}

pub fn pairs(discs: [Disc]) -> List<Pair> {
  claim are_all_neighbors(result, discs)

  // Each cell has a chain of the discs that have been seen in it, from the latest to the earliest.
  var latest = List.filled(cells.cell_count(), nobody), earlier = List.filled(discs.size, nobody)
  var found = List<Pair>()
  for second, disc in discs {
    invariant every seen in latest { seen < second }
    invariant every seen in earlier { seen < second }

    cell = cells.cell_of(disc.at)
    for offset in around {
      var first = latest[cell + offset]
      while first != nobody {
        invariant are_all_neighbors(found, discs) and first < second

        if are_neighbors(discs[first], disc) { found.push(Pair { first, second }) }
        first = earlier[first]
      }
    }

    earlier[second] = latest[cell]
    latest[cell] = second
  }

  found
}
