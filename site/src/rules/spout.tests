import ./beads { point }
import ./filling { FillPercent, Recipe }

// The beads that twenty pinches add.
fn poured(fill: FillPercent, size: BeadSize, at: Point) -> List<Bead> {
  var drum = Drum(filling.fill(Recipe { fill, small: 50 }, 1)), rng = random.new(1)
  before = drum.beads.size
  for _ in 0..20 { pour(edit drum, size, at, [], edit rng) }
  drum.beads[before..]
}

test "beads of the chosen size appear at the spout, clear of each other" {
  (size, at) = (each(BeadSize.small, BeadSize.large), point(20.0, -80.0))
  added = poured(30, size, at)
  expect added.size >= 8
  for i, bead in added {
    expect bead.size == size and (bead.at - at).length() <= 10.0
    expect added[..i].all(other => (other.at - bead.at).length() >= 2.0 * size.radius)
  }
}

test "nothing is poured into the bed, or outside the wall" {
  expect poured(30, :large, each(point(0.0, 110.0), point(0.0, -160.0))).is_empty()
}

test "pouring stops while there is still some air" {
  var drum = Drum(filling.fill(Recipe { fill: 85, small: 10 }, 1)), rng = random.new(1)
  before = drum.beads.size
  for x in -50..50 { pour(edit drum, :large, point(F64(x), -130.0), [], edit rng) }

  // The recipe leaves room for the area of 23 more.
  expect 23 <= drum.beads.size - before <= 27
}
