// How much work a trial takes. A test counts calls and loop passes, so these times are the same on
// every computer.
import math { tau }
import random
import sim
import tasks
import ./machine { Machine }
import ./rules/batch { Batch }
import ./rules/beads { Point, direction, point }
import ./rules/filling { Recipe }
import ./rules/paddles { Paddle }
import ./rules/rpm { spin_of }
import ./rules/trial { Trial, trial_seed }

const spin = spin_of(20.0)

// Runs "Keep a blend" on the opening beads at 20 rpm, or gives none if that takes over `limit`.
fn trial_within(limit: Duration, fitted: [Paddle], turns: F64 = 5.0) -> Trial? {
  batch = Batch {
    recipe: Recipe { fill: 55, small: 45 },
    seed: trial_seed,
    paddles: paddles.in_fixed_order(fitted),
    purpose: :trial(spin),
  }

  tasks.isolated(limits: tasks.Limits { cpu: :total(limit) }, () => {
    var running = Machine(batch)
    while running.trial is some(run) and run.turns < turns and not run.is_over() {
      running.beat(1, spin)
    }

    running.trial
  }) catch tasks.StopReport(report) {
    expect report.reason == :cpu
    none
  }
}

// Rubs to and fro about a spot, until the paddle grows no longer.
fn rub(edit stroke: Paddle, spot: Point, reach: Point) {
  for _ in 0..100 {
    stroke.extend_to(spot + reach)
    stroke.extend_to(spot - reach)
  }

  expect stroke.pegs.size == 180
}

// This is at three o'clock in a new bed, over the width of three large beads.
fn scribble() -> Paddle {
  tilt = direction(-0.25)
  var stroke = Paddle(point(109.5, 0.0).rotate(tilt))
  rub(edit stroke, point(109.5, 0.0).rotate(tilt), point(0.0, 6.6).rotate(tilt))
  stroke
}

fn stacked(stroke: Paddle, copies: Size) -> List<Paddle> {
  List.filled(24 / copies, stroke).flat_map(same => same.repeated(copies))
}

// The result, its lowest and highest, and the sum of all 101 scores, which would show any change in
// how the beads move.
fn figures_of(run: Trial?) -> (Int, Int, Int, Int)? {
  :finished(figures) = try run?.outcome(is_layered: false) else return none
  (figures.average, figures.lowest, figures.highest, (try run).scores.sum())
}

// Scoops take a little more than this for each turn. Lower it if they get faster.
const turn_with_scoops = 2900ms

test "Scoops take the work that other paddles are measured by" {
  set_time_limit(5m)
  sim.allow_panics(1)
  turns = each(1, 5)
  expect trial_within(turn_with_scoops * turns, paddles.scoops(), F64(turns)) is none
}

test "a trial's figures stay as they are, bare or with Fins or Scoops" {
  set_time_limit(10m)
  (fitted, figures) = each(
    (List<Paddle>(), (91, 90, 94, 9607)),
    (paddles.fins(), (94, 93, 96, 9684)),
    (paddles.scoops(), (95, 95, 97, 9727)),
  )

  expect figures_of(trial_within(turn_with_scoops * 10, fitted)) == figures
}

test "24 paddles scribbled in one spot or in eight take at most twice the work of Scoops" {
  set_time_limit(10m)
  (copies, figures) = each((1, (93, 91, 95, 9704)), (8, (95, 95, 97, 9733)))
  expect figures_of(trial_within(turn_with_scoops * 10, stacked(scribble(), copies))) == figures
}

// Each stroke wanders to a spot, and is rubbed there in any direction. The strokes are a little
// apart, as a hand's would be.
test "paddles that overlap anywhere and in any way take at most twice the work of Scoops" {
  set_time_limit(10m)
  var rng = random.new(each(1..=2)), fitted = List<Paddle>()
  (spot, copies) = (direction(rng.float() * tau) * each(0.0, 70.0, 110.0, 145.0), 1 + rng.below(4))
  (start, reach) =
    (spot.rotate(direction(rng.float())), direction(rng.float() * tau) * (3.0 + 20.0 * rng.float()))
  while fitted.size + copies <= 24 {
    var stroke = Paddle(start)
    rub(edit stroke, spot + direction(rng.float() * tau) * (2.0 * rng.float()), reach)
    fitted += stroke.repeated(copies)
  }

  expect trial_within(turn_with_scoops * 2, fitted, turns: 1.0) is some(run) and not run.is_jammed
}
