// Beads against paddles, in a drum that turns.
import math { tau }
import ./barrier { Barrier }
import ./beads { Bead, BeadSize, direction, point }
import ./drum { Drum }
import ./filling { Recipe }
import ./paddles { Paddle }

// Four paddles that meet at the axle, and so seal off the drum's quarters.
fn cross() -> List<Paddle> { Paddle(point(0.0, 0.0)).repeated(4) }

fn quarter_of(bead: Bead) -> (Bool, Bool) { (bead.at.x > 0.0, bead.at.y > 0.0) }

// The paddles are laid through the bed, so they squeeze the full quarters hard.
test "no bead gets out of a sealed quarter of a turning drum" {
  set_time_limit(10m)
  (fill, small, rpm) = each((30, 45, 20.0), (55, 45, -8.0), (85, 90, 8.0), (85, 10, -20.0))
  start = filling.fill(Recipe { fill, small }, 1)
  var tumbled = Drum(start, angle: 0.25)
  walls = Barrier(cross())
  for _ in 0..600 { tumbled.turn(rpm * tau / 60.0, walls) }
  for i, bead in tumbled.beads { expect quarter_of(bead) == quarter_of(start[i]) }
}

// The drum would refuse a move through the paddle anyway. It's the pegs that keep a bead outside.
test "a bead that's flung at a paddle at top speed ends up clear of it, on the same side" {
  (size, spin) = (each(BeadSize.all), each(0.0, 2.1, -2.1))
  shelf = Barrier(Paddle(point(0.1, 0.0)).repeated(2))
  for k in 0..20 {
    at = point(30.0 + F64(k) * 0.13, -5.0 - F64(k) * 0.35)
    var flung = Drum([Bead { size, at, velocity: direction(0.8 + F64(k) * 0.08) * 400.0 }])
    for _ in 0..10 { flung.turn(spin, shelf) }
    expect flung.beads[0].at.y < -(2.0 + size.radius) and flung.beads[0].at != at
  }
}
