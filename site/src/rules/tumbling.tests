// Whole runs of a drum without paddles: it's filled, turned, stopped and left to stand.
import math { tau }
import ./bed
import ./drum { Drum }
import ./filling { Recipe }

const steps_per_second = 60

type Run { drum: Drum, spin: F64 = 0.0 }

// It starts at a tilt, as the page's drum does.
fn Run.new(recipe: Recipe, seed: Int = 1) -> Run {
  Run { drum: Drum(filling.fill(recipe, seed), angle: 0.25) }
}

// The motor changes speed as quickly as the page's does.
fn Run.step(edit self, rpm: F64) {
  @spin += (rpm * tau / 60.0 - @spin).clamp(-0.03, 0.03)
  @drum.turn(@spin)
}

fn Run.turn(edit self, rpm: F64, seconds: Int) {
  for _ in 0..seconds * steps_per_second { @step(rpm) }
}

// From five seconds after the drum comes to rest, its deep beads have to be still.
fn Run.stop(edit self, seconds: Int) {
  while @spin != 0.0 { @step(0.0) }
  @turn(0.0, 5)
  for _ in 0..(seconds - 5) * steps_per_second {
    @step(0.0)
    expect bed.count_deep_and_moving(@drum) == 0
  }
}

test "no buried pocket churns after a full, fast drum has stopped" {
  set_time_limit(10m)
  var run = Run(Recipe { fill: 85, small: 90 })
  run.turn(10.0, 7)
  run.stop(8)
}
