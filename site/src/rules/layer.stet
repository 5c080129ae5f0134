// Finds the sliding layer. It's wherever beads are near open air, and a little deeper where they're
// moving too fast to lock. All the others are the solid mass, which turns with the drum.
import ./beads { Bead, Point, wall_radius }
import ./grid { Grid }

// How far the layer reaches from open air. It's a twelfth of the drum's width.
const depth = 25.0

// How much of the solid mass a sliding bead could touch within one step.
const footing_depth = 9.0

const locking_speed = 40.0

// Beyond this distance from open air a bead locks, however fast it is. Even under a slope, that's
// less than a sixth of the drum's width below the surface.
const locking_depth = 40.0

// A place is open air if beads cover less than this share of the nine cells around it. From
// about 5 rpm, beads lock before they have settled, so smaller gaps have to count too. Otherwise
// a full drum would bury all of its air, and seize.
fn air_density(spin: F64) -> F64 {
  if spin.abs() > 0.5 { 0.35 } else { 0.3 }
}

const cell_size = 3.3
const longest_reach = max(depth + footing_depth, locking_depth)
const cells = Grid(cell_size, (longest_reach / cell_size).ceil().to_int_clamped())
const around = cells.offsets_within(1.5)
const within_layer = cells.offsets_within(depth / cell_size)
const within_locking_depth = cells.offsets_within(locking_depth / cell_size)
const within_footing = cells.offsets_within(footing_depth / cell_size)

// The cells along the wall are left out, since the emptiness beyond it isn't air.
const is_interior = List.filled_by(
  cells.cell_count(),
  cell => cells.center_of(cell).length() < wall_radius - cell_size,
)

// The footing is the top of the solid mass, which the layer slides over.
pub type Zone = sliding | footing | deep

pub type Layer { is_sliding: List<Bool>, is_in_reach: List<Bool> }

pub fn find(all: [Bead], pegs: [Bead] = [], spin: F64 = 0.0) -> Layer {
  is_air = open_air(all, pegs, spin)
  var is_sliding = widened(is_air, within_layer)
  for bead in all {
    is_fast = bead.velocity.length_squared() > locking_speed * locking_speed
    if not is_fast { continue }
    cell = cells.cell_of(bead.at)
    is_sliding[cell] = is_sliding[cell] or within_locking_depth.any(offset => is_air[cell + offset])
  }

  Layer { is_in_reach: widened(is_sliding, within_footing), is_sliding }
}

pub fn Layer.zone_at(self, at: Point) -> Zone {
  cell = cells.cell_of(at)
  if @is_sliding[cell] { :sliding } else if @is_in_reach[cell] { :footing } else { :deep }
}

fn open_air(all: [Bead], pegs: [Bead], spin: F64) -> List<Bool> {
  var covered = List.filled(cells.cell_count(), 0.0)
  for bead in all { covered[cells.cell_of(bead.at)] += bead.size.area() }
  for peg in pegs { covered[cells.cell_of(peg.at)] += peg.size.area() }

  most = air_density(spin) * 9.0 * cell_size * cell_size
  List.filled_by(
    covered.size,
    cell => is_interior[cell] and around.sum(offset => covered[cell + offset]) < most,
  )
}

// Grows a region by going round its edge with a brush.
fn widened(region: [Bool], brush: [Int]) -> List<Bool> {
  var wider: List<Bool> = region
  for cell, is_in in region {
    if is_in and around.any(offset => not region[cell + offset]) {
      for offset in brush { wider[cell + offset] = true }
    }
  }

  wider
}
