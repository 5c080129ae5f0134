// Finds the sliding layer. It's wherever beads are near open air, and a little deeper where they're
// moving too fast to lock. It doesn't reach through a paddle. All the other beads are the solid
// mass, which turns with the drum.
import ./barrier { Barrier, no_paddles }
import ./beads { Bead, BeadSize, Point, is_inside, wall_radius }
import ./grid { Grid }

part proofs/layer

// How far the layer reaches from open air. It's a twelfth of the drum's width.
const depth = 25.0

// How much of the solid mass a sliding bead could touch within one step.
const footing_depth = 9.0

const locking_speed = 40.0

// Beyond this distance from open air a bead locks, however fast it is. Even under a slope, that's
// less than a sixth of the drum's width below the surface.
const locking_depth = 40.0

// A place is open air if beads cover less than this share of the nine cells around it. From
// about 5 rpm, beads lock before they have settled, so smaller gaps have to count too. Otherwise
// a full drum would bury all of its air, and seize.
fn air_density(spin: F64) -> F64 {
  if spin.abs() > 0.5 { 0.35 } else { 0.3 }
}

// A bead's area, in hundredths of a small one's. Whole numbers add up exactly.
table cover_of(size: BeadSize) -> Size {
  :small => 100
  :large => 484
}

const cell_size = 3.3
const nine_cells_cover = 100.0 * 9.0 * cell_size * cell_size / BeadSize.small.area()
const longest_reach = max(depth + footing_depth, locking_depth)
const cells = Grid(cell_size, (longest_reach / cell_size).ceil().to_int_clamped())
const around = cells.offsets_within(1.5)
const within_layer = cells.offsets_within(depth / cell_size)
const within_locking_depth = cells.offsets_within(locking_depth / cell_size)
const within_footing = cells.offsets_within(footing_depth / cell_size)

// The cells along the wall are left out, since the emptiness beyond it isn't air.
const is_interior = List.filled_by(
  cells.cell_count(),
  cell => cells.center_of(cell).length() < wall_radius - cell_size,
)

// The same depths, in steps from one cell to the next.
const layer_steps = (depth / cell_size).to_int_clamped()
const locking_steps = (locking_depth / cell_size).to_int_clamped()
const too_far = locking_steps + 1

// The cells' centers, drawn in from the wall so that no way between them goes round a paddle's end
// there.
const waypoints = List.filled_by(cells.cell_count(), cell => {
  (center, limit) = (cells.center_of(cell), wall_radius - cell_size)
  center * (limit / max(center.length(), limit))
})

// The footing is the top of the solid mass, which the layer slides over.
pub type Zone = sliding | footing | deep

pub type Layer { is_sliding: List<Bool>, is_in_reach: List<Bool> }

// Open air, in plain geometry. It's a spot that's clear of the wall, where the beads and pegs in a
// square 9.8 wide have under 31% of its area, or under 36% in a fast drum. A bed covers 80% or
// more.
spec fn is_open_air(spot: Point, all: [Bead], pegs: [Bead], spin: F64) -> Bool {
  is_on_lattice(spot)
    and spot.length_squared() < 147.0 * 147.0
    and area_around(spot, all) + area_around(spot, pegs) < most_area(spin)
}

// Like `area_around`, this is in hundredths of a small bead's area.
spec fn most_area(spin: F64) -> Int {
  if spin.abs() > 0.5 { 1100 } else { 940 }
}

// If a square could be anywhere, one would fit between loose large beads almost all over the bed.
spec fn is_on_lattice(spot: Point) -> Bool {
  (any column in 0..91 { spot.x == (F64(column) + 0.5) * 3.3 - 150.0 })
    and any row in 0..91 { spot.y == (F64(row) + 0.5) * 3.3 - 150.0 }
}

spec fn area_around(spot: Point, all: [Bead]) -> Int {
  all.sum(bead => if not is_beside(bead.at, spot, 4.9) {
    0
  } else if bead.size == :small {
    100
  } else {
    484
  })
}

spec fn is_beside(a: Point, b: Point, distance: F64) -> Bool {
  (a.x - b.x).abs() <= distance and (a.y - b.y).abs() <= distance
}

spec fn is_near_air(at: Point, distance: F64, all: [Bead], pegs: [Bead], spin: F64) -> Bool {
  any spot: Point {
    is_open_air(spot, all, pegs, spin) and (at - spot).length_squared() <= distance * distance
  }
}

// The most that the layer may take in. The drum is 300 wide.
pub spec fn may_slide(at: Point, all: [Bead], pegs: [Bead], spin: F64) -> Bool {
  is_stirred = any bead in all {
    is_beside(bead.at, at, 3.4) and bead.velocity.length_squared() > 40.0 * 40.0
  }

  is_near_air(at, 28.0, all, pegs, spin) or (is_stirred and is_near_air(at, 43.0, all, pegs, spin))
}

pub fn find(all: [Bead], paddles: Barrier = no_paddles, spin: F64 = 0.0) -> Layer {
  claim if every bead in all { is_inside(bead.at) } {
    every bead in all {
      if result.zone_at(bead.at) == :sliding { may_slide(bead.at, all, paddles.pegs, spin) }
    }
  }

  pegs = paddles.pegs
  is_air = open_air(all, pegs, spin)
  (is_near, steps) = (widened(is_air, within_layer), steps_from_gaps(is_air, all, paddles))
  var is_sliding =
    List.filled_by(is_near.size, cell => is_near[cell] and steps[cell] <= layer_steps)
  for bead in all {
    // A cell slides because air is near, or because it has a fast bead and air isn't far.
    invariant every cell, is_in in is_sliding { not is_in or has_cause(cell, is_air, all) }

    is_fast = bead.velocity.length_squared() > locking_speed * locking_speed
    if not is_fast { continue }
    cell = cells.cell_of(bead.at)
    if is_sliding[cell] or steps[cell] > locking_steps { continue }
    is_sliding[cell] = within_locking_depth.any(offset => is_air[cell + offset])
  }

  prove if every bead in all { is_inside(bead.at) } {
    every bead in all {
      if is_sliding[cells.cell_of(bead.at)] { may_slide(bead.at, all, pegs, spin) }
    }
  } by {
    prove every bead in all {
      if is_sliding[cells.cell_of(bead.at)] { may_slide(bead.at, all, pegs, spin) }
    } by {
      cause_is_enough(bead.at, is_air, all, pegs, spin)
    }
  }

  Layer { is_in_reach: widened(is_sliding, within_footing), is_sliding }
}

pub fn Layer.zone_at(self, at: Point) -> Zone {
  cell = cells.cell_of(at)
  if @is_sliding[cell] { :sliding } else if @is_in_reach[cell] { :footing } else { :deep }
}

fn open_air(all: [Bead], pegs: [Bead], spin: F64) -> List<Bool> {
  claim is_only_air(result, all, pegs, spin)

  var covered = List.filled(cells.cell_count(), 0)
  add_cover(edit covered, all)
  add_cover(edit covered, pegs)

  most = (air_density(spin) * nine_cells_cover).ceil().to_int_clamped()
  prove most <= most_area(spin)
  is_air =
    List.filled_by(covered.size, cell => is_interior[cell] and cover_around(cell, covered) < most)

  prove every cell, is_in in is_air {
    if is_in {
      is_interior[cell] and is_open_air(cells.center_of(cell), all, pegs, spin)
    }
  } by {
    sparse_cell_is_air(cell, covered, all, pegs, spin)
  }

  is_air
}

inline fn cover_around(cell: Int, covered: [Int]) -> Int {
  claim result == block_total(covered, cell)

  around.sum(offset => covered[cell + offset])
}

fn add_cover(edit covered: [Int], all: [Bead]) {
  claim every cell, cover in covered { cover == (old covered)[cell] + cover_in(cell, all) }

  for bead in all { covered[cells.cell_of(bead.at)] += cover_of(bead.size) }
}

// How many steps each cell is from a gap, by a way that crosses no paddle. A gap is open air, or a
// spot that only paddles keep from being air, as in a narrow chute. With no paddles it's all zeros,
// since nothing can be in the way.
fn steps_from_gaps(is_air: [Bool], all: [Bead], paddles: Barrier) -> List<Int> {
  if paddles.fitted.is_empty() { return List.filled(is_air.size, 0) }

  var covered = List.filled(is_air.size, 0)
  add_cover(edit covered, all)
  var steps = List.filled(is_air.size, too_far), waiting = Deque<Int>()
  for cell, is_in in is_air {
    is_gap = is_in
      or (is_interior[cell]
        and cover_around(cell, covered) == 0
        and not paddles.covers(waypoints[cell]))
    if not is_gap { continue }
    steps[cell] = 0
    waiting.push_back(cell)
  }

  while waiting.pop_front() is some(cell) {
    for offset in around {
      next = cell + offset
      if steps[next] <= steps[cell] + 1 or paddles.blocks(waypoints[cell], waypoints[next]) {
        continue
      }

      steps[next] = steps[cell] + 1
      waiting.push_back(next)
    }
  }

  steps
}

// Grows a region by going round its edge with a brush.
fn widened(region: [Bool], brush: [Int]) -> List<Bool> {
  claim is_within(result, region, brush)

  var wider: List<Bool> = region
  for cell, is_in in region {
    if is_in and around.any(offset => not region[cell + offset]) {
      for offset in brush { wider[cell + offset] = true }
    }
  }

  wider
}
