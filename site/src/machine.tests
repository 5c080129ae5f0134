import random
import ./rules/barrier { Barrier }
import ./rules/batch { Purpose }
import ./rules/beads { point }
import ./rules/bed { is_hidden }
import ./rules/filling { Recipe }
import ./rules/layer
import ./rules/paddles
import ./rules/rpm { spin_of }

const opening = Recipe { fill: 55, small: 45 }
const mill = Recipe { fill: 35, small: 45, is_layered: true }

fn spokes() -> List<Paddle> { Paddle(point(0.0, 0.0)).repeated(24) }

test "a refill leaves out just the beads that its own paddles would hide" {
  set_time_limit(2m)
  (recipe, fitted) = each(
    (opening, List<Paddle>()),
    (opening, paddles.fins()),
    (opening, spokes()),
    (mill, paddles.scoops()),
  )

  var running = Machine(Batch { recipe: opening, seed: 1, paddles: paddles.fins() })
  running.load(Batch { recipe, seed: 2, paddles: fitted })
  kept = filling.fill(recipe, 2).filter(bead => not is_hidden(bead, fitted))
  expect running.engine.drum.beads == kept
  expect running.report.census.small + running.report.census.large == kept.size
}

test "a minute after a refill, 24 spokes still hide no bead" {
  set_time_limit(10m)
  var running = Machine(Batch { recipe: opening, seed: 2, paddles: spokes() })
  for _ in 0..3600 { running.beat(1, spin_of(10.0)) }
  expect not running.engine.drum.beads.any(bead => is_hidden(bead, spokes()))
}

// Level paddles, side by side, that take up all the air over a new bed at Fill 85%.
fn lid() -> List<Paddle> {
  List.filled_by(24, k => {
    y = F64(k) * 3.0 - 149.0
    x = (150.0 * 150.0 - y * y).sqrt()
    var slat = Paddle(point(-x, y))
    slat.extend_to(point(x, y))
    slat
  })
}

// A slow model of the jam and the logbook. It turns a drum of its own, and counts the layer itself.
type Model {
  drum: Drum,
  spin: F64 = 0.0,
  stuck_steps: Int = 0,
  is_jammed: Bool = false,
  unscored: F64 = 0.0,
  held: F64 = 0.0,
  best: F64 = 0.0,
}

fn Model.is_stuck(self, met: Barrier) -> Bool {
  zones = layer.find(@drum.beads, met, @spin)
  @drum.beads.count(bead => zones.zone_at(bead.at) == :sliding) * 100 < @drum.beads.size
}

fn Model.step(edit self, wanted_spin: F64, met: Barrier) {
  @spin += (wanted_spin - @spin).clamp(-0.03, 0.03)
  @stuck_steps = if @is_stuck(met) { @stuck_steps + 1 } else { 0 }
  @is_jammed = @is_jammed or @stuck_steps == 60
  @unscored = if @is_jammed { 0.0 } else { @unscored + @spin.abs() / 60.0 / tau }
  @drum.turn(@spin, met)
}

fn Model.take_score(edit self, score: Int, is_paused: Bool, met: Barrier) {
  if score < 75 { (@held, @unscored) = (0.0, 0.0) }
  if not is_paused {
    @held += @unscored
    (@best, @unscored) = (max(@best, @held), 0.0)
  }

  if @is_jammed and not @is_stuck(met) { (@is_jammed, @stuck_steps) = (false, 0) }
}

// The lid jams the drum whenever it's on for long enough, so a run has many jams, at any beat.
test "only a drum that isn't jammed earns turns, through any paddles, speeds and pauses" {
  set_time_limit(20m)
  seed = each(1..=4)
  var rng = random.new(seed), beats = 0, jammed_beats = 0
  batch = Batch { recipe: Recipe { fill: 85, small: 10 + rng.below(20) }, seed }
  var running = Machine(batch)
  var model = Model { drum: running.engine.drum }
  for _ in 0..30 {
    fitted = [lid(), lid(), lid(), lid(), paddles.fins(), []][rng.below(6)]
    (met, pace) = (Barrier(fitted), [0, 1, 1, 3][rng.below(4)])
    wanted_spin = spin_of(F64(rng.below(41) - 20))
    running.fit(fitted)
    for _ in 0..rng.below(if fitted.size == 24 { 60 } else { 15 }) {
      running.beat(pace, wanted_spin)
      for _ in 0..pace { model.step(wanted_spin, met) }
      beats += 1
      if beats % 12 == 0 {
        model.take_score(running.report.mixing.overall else 0, pace == 0, met)
      }

      expect running.is_jammed() == model.is_jammed
      expect running.book.summary.streak.is_near(model.held, 1e-9)
      expect running.book.summary.best_streak.is_near(model.best, 1e-9)
      jammed_beats += Int(model.is_jammed)
    }
  }

  expect jammed_beats > 0 and model.best > 0.0
}

// Scoops keep this drum's score close to 75%, so it crosses that often, at any beat.
test "Held counts just the turns since the last low score, through any pauses and Hurry" {
  set_time_limit(10m)
  seed = each(1..=3)
  batch = Batch { recipe: Recipe { fill: 10, small: 45 }, seed, paddles: paddles.scoops() }
  var rng = random.new(seed), running = Machine(batch), ended_in_pause = 0
  var model = Model { drum: running.engine.drum }
  met = Barrier(batch.paddles)
  for beat in 1..=1800 {
    pace = [0, 0, 1, 3][rng.below(4)]
    running.beat(pace, spin_of(20.0))
    for _ in 0..pace { model.step(spin_of(20.0), met) }
    if beat % 12 == 0 {
      score = running.report.mixing.overall else 0
      ended_in_pause += Int(pace == 0 and score < 75 and model.held > 0.0)
      model.take_score(score, pace == 0, met)
    }

    expect running.book.summary.streak.is_near(model.held, 1e-9)
    expect running.book.summary.best_streak.is_near(model.best, 1e-9)
  }

  expect ended_in_pause > 0
}

test "a jam takes a second of the drum's own time, and ends at the next score that finds room" {
  set_time_limit(2m)
  var running = Machine(Batch { recipe: Recipe { fill: 85, small: 10 }, seed: 1 })
  running.fit(lid())

  // These are 59 steps, with two seconds' pause among them.
  for (beats, pace) in [(29, 1), (120, 0), (10, 3)] {
    for _ in 0..beats { running.beat(pace, 1.0) }
  }

  expect not running.is_jammed()
  running.beat(1, 1.0)
  expect running.is_jammed()

  // That was beat 160, and a score is taken at 168, even in a pause.
  pace = each(0, 1)
  running.fit([])
  for _ in 0..7 { running.beat(pace, 1.0) }
  expect running.is_jammed()
  running.beat(pace, 1.0)
  expect not running.is_jammed()
}

test "the fullest drum of large beads doesn't jam without paddles, turning or stopped" {
  set_time_limit(10m)
  var running = Machine(Batch { recipe: Recipe { fill: 85, small: 10 }, seed: 3 })
  for beat in 0..70 * 60 {
    running.beat(1, spin_of(if beat < 60 * 60 { 4.0 } else { 0.0 }))
    expect not running.is_jammed()
  }
}

const shallow = Recipe { fill: 10, small: 30 }

fn trial_batch(recipe: Recipe, fitted: List<Paddle>, rpm: F64) -> Batch {
  Batch { recipe, seed: 0, paddles: fitted, purpose: :trial(spin_of(rpm)) }
}

// A slow model of a trial, which has no beats. It returns the drum as it ends, and the scores.
fn modeled_trial(batch: Batch, wanted_spin: F64) -> (Drum, List<Int>) {
  met = Barrier(batch.paddles)
  laid = filling.fill(batch.recipe, batch.seed).filter(bead => not is_hidden(bead, met.fitted))
  var turning = Drum(laid, angle: 0.25), spin = 0.0, turns = 0.0, scores = List<Int>()
  for twentieth in 0..=100 {
    while turns < F64(twentieth) / 20.0 {
      spin += (wanted_spin - spin).clamp(-0.03, 0.03)
      turning.turn(spin, met)
      turns += spin.abs() / 60.0 / tau
    }

    scores.push(mixing.measure(turning.beads).overall else 0)
  }

  (turning, scores)
}

test "a trial agrees with a slow model, whatever came before, through pauses, Hurry and dyeing" {
  set_time_limit(10m)
  (seed, rpm, fitted) = each((1, 20.0, paddles.scoops()), (2, -16.0, List<Paddle>()))
  var rng = random.new(seed), running = Machine(trial_batch(mill, paddles.fins(), 8.0))
  if seed == 2 { running.rock(Rocking { is_reversed: false, number: 1 }) }
  for _ in 0..20 + rng.below(12) { running.beat(1, spin_of(8.0)) }
  running.pour(:large, point(0.0, -100.0))

  batch = trial_batch(Recipe { ..shallow, is_layered: seed == 1 }, fitted, rpm)
  running.load(batch)
  while not running.has_ended_trial() {
    expect running.trial is not none
    running.load(batch)
    running.fit(fitted)
    running.rock(none)
    running.dye(rng.below(2))
    running.beat([0, 1, 3][rng.below(3)], spin_of(rpm))
  }

  (ended, scores) = modeled_trial(batch, spin_of(rpm))
  expect running.trial?.scores.map(score => Int(score)) == scores and running.engine.drum == ended
  expect running.book.summary.turns.is_near(5.0, 0.006)
    and running.report.mixing.overall == scores[100]

  running.beat(1, spin_of(rpm))
  expect running.trial is none and running.angle() != ended.angle
}

type Disturbance = paddles | speed | direction | rock | bead | refill | stop

test "a disturbed trial is dropped for good, even in a pause" {
  var running = Machine(trial_batch(shallow, [], 20.0))
  running.beat(3, spin_of(20.0))

  // No bead fits in the middle of the bed, so this is no disturbance.
  running.pour(:large, point(0.0, 135.0))
  expect running.trial is not none

  match each(Disturbance.all) {
    :paddles => running.fit(paddles.fins())
    :speed => running.beat(0, spin_of(16.0))
    :direction => running.beat(0, spin_of(-20.0))
    :rock => running.rock(Rocking { is_reversed: false, number: 1 })
    :bead => running.pour(:large, point(0.0, 0.0))
    :refill => running.load(Batch { recipe: shallow, seed: 2 })
    :stop => running.drop_trial()
  }

  running.fit([])
  running.rock(none)
  running.beat(1, spin_of(20.0))
  expect running.trial is none
}

test "a jam ends a trial at that very step, at any pace" {
  set_time_limit(2m)
  var running = Machine(trial_batch(Recipe { fill: 85, small: 10 }, lid(), 20.0))
  var model = Model { drum: running.engine.drum }
  while not model.is_jammed { model.step(spin_of(20.0), running.engine.barrier) }

  running.beat(each(1, 2, 3), spin_of(20.0))
  while not running.has_ended_trial() { running.beat(3, spin_of(20.0)) }
  expect running.engine.drum == model.drum and running.is_jammed()
  expect running.trial?.outcome(false) is some(:jammed(turns))
    and turns.is_near((model.drum.angle - 0.25) / tau, 1e-9)
}

test "an ordinary refill leaves the drum turning, and setting a trial up again stops it" {
  var running = Machine(Batch { recipe: shallow, seed: 1 })
  for _ in 0..10 { running.beat(1, 0.2) }
  (purpose, spin) = each((Purpose.play, 0.2), (Purpose.set_up_again, 0.0))
  running.load(Batch { recipe: shallow, seed: 2, purpose })
  expect running.motor.spin.is_near(spin, 1e-9) and running.trial is none
}

// A slow model of the motor. It knows where the first swing began, and whether it's going back.
type Rocker {
  angle: F64 = 0.25,
  spin: F64 = 0.0,
  way: F64 = 1.0,
  began_at: F64? = none,
  is_going_back: Bool = false,
  ends_reached: Int = 0,
  turns: F64 = 0.0,
}

fn Rocker.begin(edit self, is_on: Bool) {
  @began_at = if is_on { @angle } else { none }
  @is_going_back = false
}

fn Rocker.step(edit self, rpm: F64) {
  if @began_at is some(start) {
    gone = (@angle - start) * @way / tau
    if (@is_going_back and gone <= 0.0) or (not @is_going_back and gone >= 0.5) {
      @is_going_back = not @is_going_back
      @ends_reached += 1
    }
  }

  wanted = spin_of(rpm) * @way * (if @is_going_back { -1.0 } else { 1.0 })
  @spin += (wanted - @spin).clamp(-0.03, 0.03)
  @angle += @spin * step_seconds
  @turns += @spin.abs() / 60.0 / tau
}

type Press = rock | reverse_once | reverse_twice | refill | speed | paddles | pour | dye

test "rocking agrees with a slow model, through any presses, speeds and pauses" {
  set_time_limit(10m)
  var rng = random.new(each(1..=3)), model = Rocker {}, rpm = 20.0, number = 1
  var running = Machine(Batch { recipe: shallow, seed: 1 })
  model.begin(is_on: true)
  for round in 0..60 {
    pace = [0, 1, 3, 3][rng.below(4)]
    for _ in 0..12 * rng.below(8) {
      running.rock(model.began_at.map(_ => Rocking { is_reversed: model.way < 0.0, number }))
      running.beat(pace, spin_of(rpm) * model.way)
      for _ in 0..pace { model.step(rpm) }
      expect running.angle() == model.angle
    }

    expect running.book.summary.turns.is_near(model.turns, 1e-9)
    is_on = model.began_at is not none
    match if is_on or round % 2 == 0 { Press.all[rng.below(8)] } else { Press.rock } {
      :rock => {
        number += 1
        model.begin(is_on: not is_on)
      }
      :reverse_once => {
        (number, model.way) = (number + 1, -model.way)
        model.begin(is_on)
      }
      :reverse_twice => {
        number += 2
        model.begin(is_on)
      }
      :refill => {
        running.load(Batch { recipe: shallow, seed: round + 2 })
        (model.angle, model.turns) = (0.25, 0.0)
        model.begin(is_on)
      }
      :speed => rpm = [0.0, 4.0, 13.0, 20.0, 20.0][rng.below(5)]
      :paddles => running.fit(if round % 2 == 0 { paddles.fins() } else { [] })
      :pour => running.pour(:small, point(0.0, 0.0))
      :dye => running.dye(round)
    }
  }

  expect model.ends_reached >= 5
}

test "at 20 rpm the thirtieth swing runs as far past its end as the first, at any pace" {
  set_time_limit(10m)
  way = each(1.0, -1.0)
  var rng = random.new(1), running = Machine(Batch { recipe: shallow, seed: 1 })
  running.rock(Rocking { is_reversed: way < 0.0, number: 1 })
  for swing in 1..=30 {
    (heading, end) = if swing % 2 == 1 { (way, 0.25 + way * tau / 2.0) } else { (-way, 0.25) }
    loop {
      running.beat([0, 1, 3][rng.below(3)], spin_of(20.0) * way)
      if running.motor.spin * heading < 0.0 { break }
    }

    expect 0.19 <= (running.angle() - end) * heading / tau <= 0.2
  }
}

// At each end the bed comes to rest, and then slides the other way.
test "a rocking drum without paddles doesn't jam, and its beads keep their room" {
  set_time_limit(10m)
  (fill, small, rpm) = each((85, 10, 4.0), (85, 10, 20.0), (85, 90, 20.0), (30, 45, 20.0))
  var running = Machine(Batch { recipe: Recipe { fill, small }, seed: 3 })
  running.rock(Rocking { is_reversed: false, number: 1 })
  for _ in 0..18 * 5 {
    running.beat(12, spin_of(rpm))
    all = running.engine.drum.beads
    expect not running.is_jammed() and 100 * bed.count_crushed(all) <= all.size
  }
}
