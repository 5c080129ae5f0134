// How much work a trial takes. A test counts calls and loop passes, so these times are the same on
// every computer.
import math { tau }
import random
import sim
import tasks
import ./machine { Machine }
import ./rules/batch { Batch }
import ./rules/beads { Point, direction, point }
import ./rules/filling { Recipe }
import ./rules/paddles { Paddle }
import ./rules/rpm { spin_of }
import ./rules/trial { Trial, trial_seed }

const spin = spin_of(20.0)

// Runs "Keep a blend" on the opening beads at 20 rpm, or gives none if that takes over `limit`.
pub fn trial_within(limit: Duration, fitted: [Paddle], turns: F64 = 5.0) -> Trial? {
  batch = Batch {
    recipe: Recipe { fill: 55, small: 45 },
    seed: trial_seed,
    paddles: paddles.in_fixed_order(fitted),
    purpose: :trial(spin),
  }

  tasks.isolated(limits: tasks.Limits { cpu: :total(limit) }, () => {
    var running = Machine(batch)
    while running.trial is some(run) and run.turns < turns and not run.is_over() {
      running.beat(1, spin)
    }

    running.trial
  }) catch tasks.StopReport(report) {
    expect report.reason == :cpu
    none
  }
}

// Rubs to and fro about a spot, until the paddle grows no longer.
fn rub(edit stroke: Paddle, spot: Point, reach: Point) {
  for _ in 0..100 {
    stroke.extend_to(spot + reach)
    stroke.extend_to(spot - reach)
  }

  expect stroke.pegs.size == 180
}

// Strokes and their copies make 24 paddles. Each stroke is at three o'clock in a new bed, over the
// width of three large beads.
pub fn scribbled(copies: Size) -> List<Paddle> {
  tilt = direction(-0.25)
  var stroke = Paddle(point(109.5, 0.0).rotate(tilt))
  rub(edit stroke, point(109.5, 0.0).rotate(tilt), point(0.0, 6.6).rotate(tilt))
  List.filled(24 / copies, stroke).flat_map(same => same.repeated(copies))
}

// Scoops take a little more than this for each turn. Lower it if they get faster.
pub const turn_with_scoops = 2900ms

test "Scoops take the work that other paddles are measured by" {
  set_time_limit(5m)
  sim.allow_panics(1)
  turns = each(1, 5)
  expect trial_within(turn_with_scoops * turns, paddles.scoops(), F64(turns)) is none
}

test "24 paddles scribbled in one spot or in eight take at most twice the work of Scoops" {
  set_time_limit(10m)
  run = trial_within(turn_with_scoops * 10, scribbled(each(1, 8)))
  expect run?.outcome(is_layered: false) is some(:finished(_))
}

// Each stroke wanders to a spot, and is rubbed there in any direction. The strokes are a little
// apart, as a hand's would be.
test "paddles that overlap anywhere and in any way take at most twice the work of Scoops" {
  set_time_limit(10m)
  var rng = random.new(each(1..=2)), fitted = List<Paddle>()
  (spot, copies) = (direction(rng.float() * tau) * each(0.0, 70.0, 110.0, 145.0), 1 + rng.below(4))
  (start, reach) =
    (spot.rotate(direction(rng.float())), direction(rng.float() * tau) * (3.0 + 20.0 * rng.float()))
  while fitted.size + copies <= 24 {
    var stroke = Paddle(start)
    rub(edit stroke, spot + direction(rng.float() * tau) * (2.0 * rng.float()), reach)
    fitted += stroke.repeated(copies)
  }

  expect trial_within(turn_with_scoops * 2, fitted, turns: 1.0) is some(run) and not run.is_jammed
}
