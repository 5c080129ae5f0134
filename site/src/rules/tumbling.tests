// Whole runs of a drum without paddles: it's filled, turned, stopped and left to stand.
import random
import ./bed
import ./beads { direction, point }
import ./drum { Drum }
import ./filling { Recipe }
import ./mixing
import ./rpm { spin_of }
import ./spout

const steps_per_second = 60

type Run { drum: Drum, percent_poured: F64, spin: F64 = 0.0, steps: Int = 0 }

// It starts at a tilt, as the page's drum does.
fn Run.new(recipe: Recipe, seed: Int = 1) -> Run {
  poured = filling.fill(recipe, seed)
  Run { drum: Drum(poured, angle: 0.25), percent_poured: bed.percent_full(Drum(poured)) }
}

// The motor changes speed as quickly as the page's does. Turning or stopped, there may be one
// crushed pair for each 100 beads. Counting them is slow, so it's done on every tenth step.
fn Run.step(edit self, rpm: F64) {
  @spin += (spin_of(rpm) - @spin).clamp(-0.03, 0.03)
  @drum.turn(@spin)
  @steps += 1
  if @steps % 10 == 0 {
    expect bed.count_crushed(@drum.beads) <= @drum.beads.size / 100
  }
}

fn Run.turn(edit self, rpm: F64, seconds: Int) {
  for _ in 0..seconds * steps_per_second { @step(rpm) }
}

// From five seconds after the drum comes to rest, its deep beads have to be still. In the end,
// the bed may have shrunk by 3% of the drum. It may have swollen, but not by enough to take the
// last of the fullest drum's air.
fn Run.stop(edit self, seconds: Int) {
  while @spin != 0.0 { @step(0.0) }
  @turn(0.0, 5)
  for _ in 0..(seconds - 5) * steps_per_second {
    @step(0.0)
    expect bed.count_deep_and_moving(@drum) == 0
  }

  expect @percent_poured - 3.0 <= bed.percent_full(@drum) <= @percent_poured + 12.0
}

test "no buried pocket churns after a full, fast drum has stopped" {
  set_time_limit(10m)
  var run = Run(Recipe { fill: 85, small: 90 })
  run.turn(10.0, 7)
  run.stop(8)
}

test "beads keep their room in a fast drum" {
  set_time_limit(10m)
  (fill, small, rpm, counts) = each(
    (55, 45, 10.0, (5011, 1265)),
    (55, 45, 20.0, (5011, 1265)),
    (70, 70, 10.0, (9922, 878)),
    (85, 90, 10.0, (15_491, 355)),
    (85, 90, -20.0, (15_491, 355)),
  )

  var run = Run(Recipe { fill, small })
  run.turn(rpm, 20)
  run.stop(10)
  expect (run.drum.count(:small), run.drum.count(:large)) == counts
}

test "Storm throws its beads, and neither sorts nor crushes them" {
  set_time_limit(10m)
  var run = Run(Recipe { fill: 30, small: 45 })
  run.turn(20.0, 20)

  // The bed climbs the left wall, so only a thrown bead gets to the upper right.
  expect bed.upright_beads(run.drum).count(bead => bead.at.x > 0.0 and bead.at.y < 0.0) >= 20
  expect (mixing.measure(run.drum.beads).overall else 0) >= 85
  run.stop(10)
  expect (run.drum.count(:small), run.drum.count(:large)) == (2733, 690)
}

// A run takes seconds, so there are only as many draws as seeds.
test "any beads keep their room at any speeds, and then lie still" {
  set_time_limit(20m)
  seed = each(1..=12)
  var rng = random.new(seed)
  recipe = Recipe { fill: 10 + rng.below(76), small: 10 + rng.below(81), is_layered: seed % 3 == 0 }
  var run = Run(recipe, seed)
  for _ in 0..3 { run.turn(F64(rng.below(41) - 20), 4) }
  run.stop(6)
}

test "beads keep their room at the ends of the sliders, even if the motor is reversed" {
  set_time_limit(10m)
  var run = Run(Recipe { fill: each(10, 85), small: each(10, 90) })
  run.turn(20.0, 5)
  run.turn(-20.0, 5)
  run.stop(6)
}

test "the fullest drum of large beads keeps its air, and goes on sliding at top speed" {
  set_time_limit(10m)
  var run = Run(Recipe { fill: 85, small: 10 })
  run.turn(20.0, 240)
  expect run.drum.beads.count(bead => bead.velocity.length() > 0.0) > run.drum.beads.size / 20
  run.stop(10)
}

test "a drum that's poured full of large beads by hand goes on sliding" {
  set_time_limit(10m)
  var run = Run(Recipe { fill: 10, small: 10 }), rng = random.new(1)
  for step in 0..110 * steps_per_second {
    hand = point((F64(step) / 100.0).sin() * 50.0, -130.0).rotate(direction(-run.drum.angle))
    spout.pour(edit run.drum, :large, hand, [], edit rng)
    run.step(0.0)
  }

  expect bed.percent_full(run.drum) > 90.0
  run.turn(8.0, 90)
  expect run.drum.beads.count(bead => bead.velocity.length() > 0.0) > run.drum.beads.size / 50
}
