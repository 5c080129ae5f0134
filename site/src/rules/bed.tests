// Helpers that measure the bed as someone looking at the drum would, without asking layer.stet
// or barrier.stet.
import math { pi }
import ./beads { Bead, Point, direction, wall_radius }
import ./drum { Drum }
import ./neighbors { Disc, Pair }
import ./paddles { Paddle }

// A bead is deep if it's more than a sixth of the drum's width below the surface.
const deep = 2.0 * wall_radius / 6.0

const column_count = 60
const column_width = 2.0 * wall_radius / F64(column_count)

fn column_of(bead: Bead) -> Int {
  ((bead.at.x + wall_radius) / column_width).to_int_clamped(0, column_count - 1)
}

pub fn upright_beads(seen: Drum) -> List<Bead> {
  seen.beads.map(bead => Bead { ..bead, at: bead.at.rotate(direction(seen.angle)) })
}

fn pairs_of(all: [Bead]) -> List<Pair> {
  neighbors.pairs(all.map(bead => Disc { at: bead.at, radius: bead.size.radius }))
}

// The y of the bed's top in each column. A bead with fewer than three neighbors is only a stray.
fn surface_of(upright: [Bead]) -> List<F64> {
  var neighbor_counts = List.filled(upright.size, 0)
  for pair in pairs_of(upright) {
    neighbor_counts[pair.first] += 1
    neighbor_counts[pair.second] += 1
  }

  var tops = List.filled(column_count, wall_radius)
  for i, bead in upright {
    edit top = tops[column_of(bead)]
    if neighbor_counts[i] >= 3 { top = min(top, bead.at.y - bead.size.radius) }
  }

  tops
}

pub fn count_deep_and_moving(seen: Drum) -> Int {
  upright = upright_beads(seen)
  surface = surface_of(upright)
  upright.count(
    bead => bead.at.y - surface[column_of(bead)] > deep and bead.velocity.length() > 0.0
  )
}

// How much of the drum lies below the surface.
pub fn percent_full(seen: Drum) -> F64 {
  var area = 0.0
  for column, top in surface_of(upright_beads(seen)) {
    x = (F64(column) + 0.5) * column_width - wall_radius
    bottom = (wall_radius * wall_radius - x * x).sqrt()
    area += column_width * (bottom - top.clamp(-bottom, bottom))
  }

  100.0 * area / (pi * wall_radius * wall_radius)
}

// A pair is crushed if one bead's center is inside the other bead.
pub fn count_crushed(all: [Bead]) -> Int {
  pairs_of(all).count(pair => {
    (a, b) = (all[pair.first], all[pair.second])
    (a.at - b.at).length() < max(a.size.radius, b.size.radius)
  })
}

// Whether a place is nearer than `distance` to some peg's center.
pub fn is_within(distance: F64, at: Point, fitted: [Paddle]) -> Bool {
  fitted.any(paddle => paddle.pegs.any(peg => (peg - at).length() < distance))
}

// A bead is under a paddle if its center is, and a paddle is drawn 4.4 thick.
pub fn is_hidden(bead: Bead, fitted: [Paddle]) -> Bool { is_within(2.2, bead.at, fitted) }
