import ./beads { direction, point }
import ./bed
import ./filling { Recipe }
import ./mixing
import ./neighbors { Disc }
import ./paddles { Paddle }

fn Drum.run(edit self, steps: Int, spin: F64, fitted: Barrier = no_paddles) {
  for _ in 0..steps { @turn(spin, fitted) }
}

test "a dropped bead falls straight down, however the drum turns" {
  spin = each(0.0, 2.0, -2.0)
  var drum = Drum([Bead { size: :small, at: point(0.0, 0.0) }], angle: 1.0)
  drum.run(18, spin)

  // Without air, it would fall 49.5 units in these 0.3 seconds.
  seen = drum.beads[0].at.rotate(direction(drum.angle))
  expect seen.x.abs() < 0.5 and 47.0 < seen.y < 49.5
}

test "the surface slides while the mass below it keeps its shape" {
  start = filling.fill(Recipe { fill: 50, small: 45 }, 1)
  var drum = Drum(start, angle: 0.5)
  drum.run(20, 0.2)
  for i, bead in start {
    if bead.at.y > 45.0 { expect drum.beads[i] == bead }
    if bead.at.y < 5.0 and bead.at.x.abs() < 80.0 { expect drum.beads[i].at.x > bead.at.x + 2.0 }
  }
}

// The beads take turns at the velocities, which reach beyond the top speed.
test "no deep bead moves, whatever speed it had" (
  recipe: Recipe,
  velocity: (i8, i8),
  others: List<(i8, i8)>,
  spin: i8,
) {
  set_time_limit(5m)
  velocities = (others + [velocity]).map(((x, y)) => point(F64(x), F64(y)) * 4.0)
  var start = filling.fill(recipe, 1)
  for i in 0..start.size { start[i].velocity = velocities[i % velocities.size] }

  var drum = Drum(start)
  drum.turn(F64(spin) / 60.0)

  // Depth goes by where the beads began, since the surface may have been flung about.
  for i, bead in drum.beads { start[i].velocity = (bead.at - start[i].at) / step_seconds }
  expect bed.count_deep_and_moving(Drum(start)) == 0
}

test "beads that start in the same place come apart" {
  var drum = Drum(List.filled(2, Bead { size: :large, at: point(0.0, 0.0) }))
  drum.run(10, 0.0)
  expect (drum.beads[0].at - drum.beads[1].at).length() > 4.0
}

test "a spin that isn't a number loses no bead" {
  var drum = Drum([Bead { size: :small, at: point(3.0, 4.0) }])
  drum.run(2, each(F64.nan(), F64.infinity()))
  expect drum.beads == [Bead { size: :small, at: point(3.0, 4.0) }]
}

test "a drum that stands still doesn't sort its beads" {
  set_time_limit(120s)
  var drum = Drum(filling.fill(Recipe { fill: 10, small: 30 }, 1))
  drum.run(600, 0.0)
  expect mixing.measure(drum.beads).overall is some(92..=100)
}

fn Drum.mean_distance(self, size: BeadSize) -> F64 {
  @beads.filter(bead => bead.size == size).sum(bead => bead.at.length()) / F64(@count(size))
}

test "turning either way gathers the small beads into a core" {
  set_time_limit(5m)
  var drum = Drum(filling.fill(Recipe { fill: 40, small: 35 }, 1))
  drum.run(1500, each(0.35, -0.35))
  expect mixing.measure(drum.beads).overall is some(20..=55)
  expect drum.mean_distance(:small) + 20.0 < drum.mean_distance(:large)
}

test "a paddle holds up the beads that fall on it" {
  shelf = Paddle(point(0.1, 0.0)).repeated(2)
  var drum = Drum(List.filled_by(200, k => Bead {
    size: if k % 3 == 0 { :large } else { :small },
    at: point(F64(k % 20) * 5.1 - 50.0, F64(k / 20) * 5.0 - 135.0),
  }))

  drum.run(90, 0.0, Barrier(shelf))
  expect drum.beads.count(bead => bead.at.y > 0.0) == 0
}

test "a buried paddle leaves the solid mass solid" {
  start = filling.fill(Recipe { fill: 50, small: 45 }, 1)
    .filter(bead => bead.at.y < 70.0 or bead.at.x.abs() > 2.0 + bead.size.radius)
  var drum = Drum(start)
  drum.run(5, 0.2, Barrier([Paddle(point(0.0, 70.0))]))
  for i, bead in start {
    if bead.at.y > 45.0 { expect drum.beads[i] == bead }
  }
}

// These are the beads and the speed that make a core in a bare drum.
test "scoops keep the beads blended" {
  set_time_limit(5m)
  var drum = Drum(filling.fill(Recipe { fill: 40, small: 35 }, 1))
  drum.run(1500, 0.35, Barrier(paddles.scoops()))
  expect (mixing.measure(drum.beads).overall else 0) >= 75
}

// Walks along an arc through the bed, and counts each time that it goes from mostly large beads to
// mostly small ones. An arc through a plain core would do that once at most.
fn Drum.count_petals(self) -> Int {
  var petals = 0, is_in_petal = false
  for step in 0..70 {
    spot = direction(F64(step) * 0.05 - @angle) * 80.0
    near = @beads.filter(bead => (bead.at - spot).length() < 8.0)
    small_area = near.filter(bead => bead.size == :small).sum(bead => bead.size.area())
    share = small_area / max(near.sum(bead => bead.size.area()), 100.0)
    if share > 0.7 and not is_in_petal { petals += 1 }
    is_in_petal = share > (if is_in_petal { 0.2 } else { 0.7 })
  }

  petals
}

test "three slow turns make petals, under a layer that stays thin" {
  set_time_limit(10m)
  var drum = Drum(filling.fill(Recipe { fill: 55, small: 45 }, 1), angle: 0.25)
  drum.run(6400, 0.178)
  expect 3 <= drum.count_petals() <= 6
  expect (drum.count(:small), drum.count(:large)) == (5011, 1265)
  expect drum.beads.count(bead => bead.velocity.length() > 0.0) < drum.beads.size / 5

  // No bead has come to hide inside another, or inside the wall.
  discs = drum.beads.map(bead => Disc { at: bead.at, radius: bead.size.radius })
  expect discs.all(disc => disc.at.length() + disc.radius < 150.01)
  for pair in neighbors.pairs(discs) {
    (a, b) = (discs[pair.first], discs[pair.second])
    expect (a.at - b.at).length() > max(a.radius, b.radius)
  }
}

test "Sun's middle stays as it was poured, while the rest sorts" {
  set_time_limit(5m)
  start = filling.fill(Recipe { fill: 80, small: 35 }, 1)
  var drum = Drum(start, angle: 0.25)
  drum.run(2400, 0.314)
  expect mixing.measure(drum.beads).overall is some(40..=70)

  // The layer comes to about 40 units from the axle.
  for i, bead in start {
    if bead.at.length() < 35.0 { expect drum.beads[i] == bead }
  }
}

test "Mill makes a blend of two layers" {
  set_time_limit(10m)
  var drum = Drum(filling.fill(Recipe { fill: 35, small: 45, is_layered: true }, 1), angle: 0.25)
  drum.run(2700, 0.419, Barrier(paddles.scoops()))
  expect (mixing.measure(drum.beads).overall else 0) >= 75
}
