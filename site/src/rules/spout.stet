// Pours new beads into the drum.
import math { pi, tau }
import random { Rng }
import ./barrier { is_under }
import ./beads { Bead, BeadSize, Point, direction, wall_radius }
import ./drum { Drum }
import ./paddles { peg_size }

const spout_radius = 10.0
const pouring_speed = 150.0

// This is about as much as the fullest recipe has. It leaves some air, or nothing could slide.
const most_area = 0.77 * pi * wall_radius * wall_radius

table tries_for(size: BeadSize) -> Int {
  :small => 12
  :large => 3
}

// Adds a pinch of beads around `at`, wherever there's room for them.
pub fn pour(edit into: Drum, size: BeadSize, at: Point, pegs: [Bead], edit rng: Rng) {
  spec before = old into.beads

  // The beads that were there are left alone, and the new ones have the chosen size.
  claim into.beads.size >= before.size and identical(into.beads[..before.size], before)
  claim every i in before.size..into.beads.size { into.beads[i].size == size }

  // None is poured under a paddle.
  claim if every peg in pegs { peg.size == peg_size } {
    every i in before.size..into.beads.size { not is_under(into.beads[i].at, pegs) }
  }

  if into.beads.sum(bead => bead.size.area()) >= most_area { return }

  velocity = direction(-into.angle).perpendicular() * pouring_speed
  for _ in 0..tries_for(size) {
    scatter = direction(rng.float() * tau) * (rng.float().sqrt() * spout_radius)
    bead = Bead { size, at: at + scatter, velocity }
    is_clear_of_wall = bead.at.length() + size.radius <= wall_radius
    if is_clear_of_wall and is_clear_of(bead, into.beads) and is_clear_of(bead, pegs) {
      into.add(bead)
    }
  }
}

fn is_clear_of(bead: Bead, others: [Bead]) -> Bool {
  others.all(
    other => (other.at - bead.at).length_squared() >= (other.size.radius + bead.size.radius).powi(2)
  )
}
