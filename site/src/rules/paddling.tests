// Beads against paddles, in a drum that turns.
import math { tau }
import random
import ./barrier { Barrier }
import ./beads { Bead, BeadSize, direction, point }
import ./bed { is_hidden, is_within }
import ./drum { Drum }
import ./filling { Recipe, SharePercent }
import ./paddles { Paddle }
import ./rpm { spin_of }

// Four paddles that meet at the axle, and so seal off the drum's quarters.
fn cross() -> List<Paddle> { Paddle(point(0.0, 0.0)).repeated(4) }

fn quarter_of(bead: Bead) -> (Bool, Bool) { (bead.at.x > 0.0, bead.at.y > 0.0) }

// The paddles are laid through the bed, so they squeeze the full quarters hard.
test "no bead gets out of a sealed quarter of a turning drum" {
  set_time_limit(10m)
  (fill, small, rpm) = each((30, 45, 20.0), (55, 45, -8.0), (85, 90, 8.0), (85, 10, -20.0))
  start = filling.fill(Recipe { fill, small }, 1)
  var tumbled = Drum(start, angle: 0.25)
  walls = Barrier(cross())
  for _ in 0..600 { tumbled.turn(spin_of(rpm), walls) }
  for i, bead in tumbled.beads { expect quarter_of(bead) == quarter_of(start[i]) }
}

// One tap at the axle makes these paddles. The drum stops with a full quarter beside an empty one.
test "beads that are buried behind a paddle don't churn in a stopped drum" {
  set_time_limit(10m)
  var tumbled = filled(Recipe { fill: 55, small: 90 })
  _ = worst_crushing(edit tumbled, cross(), [8.0, 8.0, 0.0])
  expect tumbled.beads.count(bead => bead.velocity.length() > 40.0) == 0
}

// The rest of the drum is empty, so there's open air just beyond both sides of the pocket.
test "no bead moves in a pocket that's sealed full, whatever its shape and their speeds" (
  small: SharePercent,
  tilt: i8,
  width: u8,
  velocity: (i8, i8),
  spin: i8,
) {
  set_time_limit(5m)

  // It's a slice from the axle to the wall, and all of it is below the bed's surface.
  middle = direction(tau / 4.0 + F64(tilt) / 250.0)
  half = 0.1 + F64(width) / 200.0
  var stroke = Paddle(middle.rotate(direction(half)) * 100.0)
  stroke.extend_to(point(0.0, 0.0))
  stroke.extend_to(middle.rotate(direction(-half)) * 150.0)
  start = filling.fill(Recipe { fill: 85, small }, 1)
    .filter(bead => bead.at.dot(middle) > bead.at.length() * half.cos())
    .map(bead => Bead { ..bead, velocity: point(F64(velocity.0), F64(velocity.1)) * 3.0 })
  var sealed = Drum(start)
  sealed.turn(F64(spin) / 60.0, Barrier([stroke]))

  // A bead that the paddle was laid over is on neither side of it.
  for i, bead in start {
    expect sealed.beads[i].at == bead.at or is_within(3.2, bead.at, [stroke])
  }
}

// Its sides are too close for open air between them, and the air outside is beyond a paddle.
test "beads fall through a narrow chute" {
  (half_width, tilt) = (each(3.6, 4.0, 5.0), each(0.0, 0.3, 0.8))
  turn = direction(tilt)
  sides = [half_width, -half_width].map(x => {
    var side = Paddle(point(x, -149.0).rotate(turn))
    side.extend_to(point(x, 0.0).rotate(turn))
    side
  })

  var dropped = Drum(
    List.filled_by(10, k => Bead {
      size: :small,
      at: point(0.0, F64(k) * 2.5 - 135.0).rotate(turn),
    }),
    angle: -tilt,
  )
  met = Barrier(sides)
  for _ in 0..120 { dropped.turn(0.0, met) }
  expect bed.upright_beads(dropped).all(bead => bead.at.y > 100.0)
}

// The drum would refuse a move through the paddle anyway. It's the pegs that keep a bead outside.
test "a bead that's flung at a paddle at top speed ends up clear of it, on the same side" {
  (size, spin) = (each(BeadSize.all), each(0.0, 2.1, -2.1))
  shelf = Barrier(Paddle(point(0.1, 0.0)).repeated(2))
  for k in 0..20 {
    at = point(30.0 + F64(k) * 0.13, -5.0 - F64(k) * 0.35)
    var flung = Drum([Bead { size, at, velocity: direction(0.8 + F64(k) * 0.08) * 400.0 }])
    for _ in 0..10 { flung.turn(spin, shelf) }
    expect flung.beads[0].at.y < -(2.0 + size.radius) and flung.beads[0].at != at
  }
}

// Turns the drum at each speed for ten seconds, changing speed as the page's motor does, and gives
// the most crushed pairs for each 100 beads. The first second is left out, since that's when new
// paddles shove aside the loose beads that they were laid over.
fn worst_crushing(edit tumbled: Drum, fitted: [Paddle], rpms: [F64]) -> F64 {
  met = Barrier(fitted)
  var spin = 0.0, worst = 0
  for step in 0..rpms.size * 600 {
    spin += (spin_of(rpms[step / 600]) - spin).clamp(-0.03, 0.03)
    tumbled.turn(spin, met)
    if step >= 60 and step % 10 == 0 { worst = max(worst, bed.count_crushed(tumbled.beads)) }
  }

  100.0 * F64(worst) / F64(tumbled.beads.size)
}

fn filled(recipe: Recipe) -> Drum { Drum(filling.fill(recipe, 1), angle: 0.25) }

test "beads keep their room among Fins or Scoops, turning or stopped" {
  set_time_limit(20m)
  fitted = if each(false, true) { paddles.scoops() } else { paddles.fins() }
  (fill, small, rpm) = each(
    (10, 10, -20.0),
    (35, 45, 4.0),
    (55, 45, 1.7),
    (55, 45, -20.0),
    (80, 10, -20.0),
    (85, 10, 8.0),
    (85, 90, 20.0),
    (85, 90, -20.0),
  )

  var tumbled = filled(Recipe { fill, small })
  expect worst_crushing(edit tumbled, fitted, [rpm, rpm, 0.0]) <= 1.0
}

// The hardest landings come at top speed, and a scoop is a different shape in reverse.
test "beads keep their room among Fins or Scoops at the ends of the sliders, either way" {
  set_time_limit(20m)
  fitted = if each(false, true) { paddles.scoops() } else { paddles.fins() }
  var tumbled = filled(Recipe { fill: each(10, 85), small: each(10, 90) })
  rpm = each(20.0, -20.0)
  expect worst_crushing(edit tumbled, fitted, [rpm, -rpm]) <= 1.0
}

// A stroke with two bends, and up to seven copies. They often cross, and seal off pockets.
fn scribbled(seed: Int) -> List<Paddle> {
  var rng = random.new(seed)
  var stroke = Paddle(direction(rng.float() * tau) * (rng.float() * 140.0))
  for _ in 0..2 {
    stroke.extend_to(direction(rng.float() * tau) * (rng.float() * 140.0))
  }

  stroke.repeated(1 + rng.below(8))
}

test "beads that start clear of drawn paddles keep their room, and stay out of them" {
  set_time_limit(20m)
  fitted = scribbled(each(1..=6))
  laid = filling.fill(Recipe { fill: 55, small: 45 }, 1)
  var tumbled = Drum(laid.filter(bead => not is_within(2.2 + bead.size.radius, bead.at, fitted)))
  expect worst_crushing(edit tumbled, fitted, [3.0, -20.0, 0.0]) <= 1.0
  expect tumbled.beads.count(bead => is_hidden(bead, fitted)) == 0
}

// Three taps at the axle make these. Each slot between them narrows to nothing.
test "paddles that meet at a sharp angle don't swallow beads" {
  set_time_limit(5m)
  spokes = Paddle(point(0.0, 0.0)).repeated(24)
  laid = filling.fill(Recipe { fill: 20, small: 90 }, 1)
  var tumbled = Drum(laid.filter(bead => not is_within(2.2 + bead.size.radius, bead.at, spokes)))
  met = Barrier(spokes)
  for _ in 0..1200 { tumbled.turn(spin_of(-20.0), met) }
  expect tumbled.beads.count(bead => is_hidden(bead, spokes)) == 0
}

test "beads keep their room among paddles that are drawn through the bed" {
  set_time_limit(20m)
  fitted = each(cross(), scribbled(2), scribbled(5), Paddle(point(20.0, 0.0)).repeated(24))
  var tumbled = filled(Recipe { fill: 55, small: 45 })
  expect worst_crushing(edit tumbled, fitted, [3.0, -20.0, 0.0]) <= 1.0
}
