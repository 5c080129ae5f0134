import ./beads { point }
import ./filling { Recipe }

fn pairs_by_trying_all(discs: [Disc]) -> List<Pair> {
  var found = List<Pair>()
  for first, a in discs {
    for second in first + 1..discs.size {
      b = discs[second]
      gap = (a.at - b.at).length() - a.radius - b.radius
      if gap < 1.0 { found.push(Pair { first, second }) }
    }
  }

  found
}

fn sorted_pairs(discs: [Disc]) -> List<Pair> {
  pairs(discs).sorted_by(pair => (pair.first, pair.second))
}

// The discs crowd around a place that may be outside the drum.
test "every pair of neighbors is found once" (center: (i8, i8), spots: List<(i8, i8, BeadSize)>) {
  discs = spots.map(((x, y, size)) => Disc {
    at: point(F64(center.0), F64(center.1)) * 1.5 + point(F64(x), F64(y)) / 8.0,
    radius: size.radius,
  })

  expect sorted_pairs(discs) == pairs_by_trying_all(discs)
}

// Beads meet in the order of their pairs, so another order would change a trial's figures.
test "holding discs leaves out the pairs among them, and keeps the others in order" (
  loose: List<(i8, i8, BeadSize)>,
  held: List<(i8, i8, BeadSize)>,
) {
  discs = (loose + held).map(((x, y, size)) => Disc {
    at: point(F64(x), F64(y)) / 8.0,
    radius: size.radius,
  })

  expect pairs(discs, held_count: held.size) == pairs(discs).filter(pair => pair.first < loose.size)
}

test "every pair in a bed of beads is found once" {
  bed = filling.fill(Recipe { fill: 10, small: 40 }, 1)
  discs = bed.map(bead => Disc { at: bead.at, radius: bead.size.radius })
  expect sorted_pairs(discs) == pairs_by_trying_all(discs)
}

// With cells exactly as wide as these discs' reach, rounding put them two cells apart.
test "neighbors at the very end of their reach are found" {
  discs = [-69.0, -63.6].map(x => Disc { at: point(x, 0.0), radius: 2.2 })
  expect are_neighbors(discs[0], discs[1])
  expect pairs(discs) == [Pair { first: 0, second: 1 }]
}
