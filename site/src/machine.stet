// The drum at work. It follows what the panel asks for, and on each beat it moves the motor, the
// beads, the logbook and any trial along together. Each of those has its own rules, in rules/.
import browser
import math { tau }
import ./engine { Engine, Report, is_report_on, is_snapshot_of }
import ./picture/ring { Ring }
import ./picture/scene { Choices }
import ./replay { Replay }
import ./rules/barrier { is_under }
import ./rules/batch { Batch }
import ./rules/beads { BeadSize, Point }
import ./rules/drive { Rocking, top_setting }
import ./rules/drum { Drum }
import ./rules/flow { step_seconds }
import ./rules/logbook { Logbook }
import ./rules/mixing { Percent }
import ./rules/motor { Motor }
import ./rules/paddles { Paddle }
import ./rules/trial { Trial }

const beats_per_report = 12

spec data Steps { count: Int = 0 }

pub type Machine {
  engine: Engine,
  motor: Motor = Motor(),

  // The panel asks again on every beat, so these are kept to tell when it wants something new.
  batch: Batch,
  fitted: List<Paddle>,
  times_dyed: Int = 0,

  // `report` has the last score and counts that were taken, and `book` how the scores have gone.
  beats: Int = 0,
  pub readonly report: Report,
  pub readonly book: Logbook = Logbook(),

  // A trial is dropped as soon as it's disturbed. One that's over is kept until the next beat.
  pub readonly trial: Trial?,

  // Only the claims read these.
  has_paddles_of_refill: ProofOnly<Bool> = proof_only(true),
  steps_since_refill: ProofOnly<Steps> = proof_only(Steps {}),
}
  // The beads meet the paddles that were last fitted, even after a refill.
  claim identical(@engine.barrier.fitted, @fitted)
  // A jammed drum has no turns waiting to be counted later.
  claim if @engine.drum.is_jammed() { @book.earned == 0.0 }
  // Held is 0.0 beside any score under 75%.
  claim if @report.mixing.overall is some(score) and score < 75 { @book.summary.streak == 0.0 }
  // From a refill until the paddles change, no bead's center is under one.
  claim if @has_paddles_of_refill {
    every bead in @engine.drum.beads { not is_under(bead.at, @engine.barrier.pegs) }
  }
  // A trial never rocks.
  claim @motor.swing is none or @trial is none
  // A jam ends a trial at once.
  claim if @trial is some(run) { run.is_jammed == @engine.drum.is_jammed() }
  // A trial's beads and scores come from its batch alone, so nothing has disturbed one that's here.
  claim if @trial is some(run) {
    @steps_since_refill.count >= 0
      and @batch.purpose is :trial(wanted)
      and identical(
        replay.after(
          @steps_since_refill.count,
          replay.begun(@batch.recipe, @batch.seed, @batch.paddles, wanted),
        ),
        some(Replay {
          drum: @engine.drum,
          barrier: @engine.barrier,
          spin: @motor.spin,
          trial: run,
        }),
      )
  }

pub fn Machine.new(batch: Batch) -> Machine {
  claim is_report_on(result.report, result.engine.drum) and result.has_paddles_of_refill

  filled = Engine(batch.recipe, batch.seed, batch.paddles)
  report = filled.report()
  Machine { trial: trial_for(batch, report), report, engine: filled, fitted: batch.paddles, batch }
}

fn trial_for(batch: Batch, first: Report) -> Trial? {
  if batch.purpose is :trial(spin) { Trial(spin, first.mixing.overall) } else { none }
}

// Fits the batch's paddles and refills the drum, unless this is the batch that it has already.
pub fn Machine.load(edit self, batch: Batch) {
  claim if batch == old @batch {
    identical(self, old self)
  } else {
    is_report_on(@report, @engine.drum)
      and identical(@fitted, batch.paddles)
      and @has_paddles_of_refill
  }

  // A refill ends any jam, and no earlier turn counts toward its first streak.
  claim batch == old @batch or not @engine.drum.is_jammed()
  claim batch == old @batch or @book.has_no_streak()

  // It starts a trial just if it's for one.
  claim batch == old @batch or (@trial is not none) == (batch.purpose is :trial(_))

  // An ordinary refill begins the first swing again, and a trial's stops the rocking.
  claim batch == old @batch
    or (@motor.is_at_first_swing(@engine.drum.angle)
      and @motor.rocking() == if batch.purpose is :play { old @motor.rocking() } else { none })

  if batch == @batch { return }
  (@batch, @fitted) = (batch, batch.paddles)
  @engine = Engine(batch.recipe, batch.seed, batch.paddles)
  @has_paddles_of_refill = proof_only(true)
  @report = @engine.report()
  @book = Logbook()
  (@trial, @steps_since_refill) = (trial_for(batch, @report), proof_only(Steps {}))
  if batch.purpose is not :play { @motor = Motor() }
  @motor.rock(@motor.rocking(), @engine.angle())
}

// Begins to rock from where the drum is, or stops rocking, unless it has this request already.
pub fn Machine.rock(edit self, wanted: Rocking?) {
  claim @motor.rocking() == wanted
  claim if wanted == old @motor.rocking() {
    identical(self, old self)
  } else {
    @motor.is_at_first_swing(@engine.drum.angle) and @trial is none
  }

  claim identical(@engine.drum, old @engine.drum)
    and identical(@motor.spin, old @motor.spin)
    and identical(@book, old @book)

  if wanted == @motor.rocking() { return }
  @motor.rock(wanted, @engine.angle())
  @trial = none
}

spec fn Machine.is_near_ends(self) -> Bool { @motor.is_near_ends(@engine.drum.angle) }

spec fn Machine.motion(self) -> (Motor, F64) { (@motor, @engine.drum.angle) }

pub fn Machine.fit(edit self, wanted: List<Paddle>) {
  claim identical(@motion(), old @motion())
  claim identical(@engine.drum, old @engine.drum) and identical(@book, old @book)
  claim @fitted == wanted or identical(@fitted, wanted)
  claim if wanted == old @fitted { identical(self, old self) } else { @trial is none }

  if wanted == @fitted { return }
  @fitted = wanted
  @has_paddles_of_refill = proof_only(false)
  @engine.fit(wanted)
  @trial = none
}

pub fn Machine.drop_trial(edit self) {
  claim identical(@motion(), old @motion())

  @trial = none
}

pub fn Machine.dye(edit self, times: Int) {
  // Dyeing leaves the drum, its score and its chart alone.
  claim identical(@engine.drum, old @engine.drum)
  claim identical(@report, old @report) and identical(@book, old @book)
  claim identical(@trial, old @trial) and identical(@motion(), old @motion())

  if replace(edit @times_dyed, times) != times { @engine.dye() }
}

pub fn Machine.pour(edit self, size: BeadSize, at: Point) {
  spec before = old @engine.drum.beads

  // The beads that were there are left alone.
  claim @engine.drum.beads.size >= before.size
    and identical(@engine.drum.beads[..before.size], before)

  // So are a jam, the chart and the swing.
  claim @is_jammed() == old @is_jammed() and identical(@book, old @book)
  claim identical(@motion(), old @motion())

  // A trial is dropped just if a bead went in.
  claim identical(@trial, if @engine.drum.beads.size == before.size { old @trial } else { none })

  count = @engine.bead_count()
  @engine.pour(size, at)
  if @engine.bead_count() != count { @trial = none }
}

pub fn Machine.angle(self) -> F64 { @engine.angle() }

pub fn Machine.is_jammed(self) -> Bool { @engine.is_jammed() }

spec fn Machine.score(self) -> Percent { @report.mixing.overall else 0 }

fn Machine.has_ended_trial(self) -> Bool { @trial is some(run) and run.is_over() }

// A sixtieth of a second passes for the viewer, in which the drum takes `steps` steps. It takes
// fewer if a trial ends.
pub fn Machine.beat(edit self, steps: Int, wanted_spin: F64) {
  claim has_same_beads(@engine.drum, old @engine.drum)

  // Five times a second, and as a trial ends, the score and the counts are those of the beads as
  // they now are.
  claim @beats == old @beats + 1
  claim if @beats % 12 == 0 or @has_ended_trial() {
    is_report_on(@report, @engine.drum)
  } else {
    identical(@report, old @report)
  }

  // A jammed drum earns nothing, a low score ends the streak, and a pause changes nothing else.
  claim if old @is_jammed() or @is_jammed() { @book.has_earned_nothing_since(old @book, @score()) }
  claim if (@beats % 12 == 0 or @has_ended_trial()) and @score() < 75 { @book.has_no_streak() }
  claim if steps == 0 { @book.has_stood_still_since(old @book, @score()) }

  // No jam begins in a pause, and one only ends as a score is taken.
  claim if steps == 0 and not old @is_jammed() { not @is_jammed() }
  claim if old @is_jammed() and @beats % 12 != 0 { @is_jammed() }

  // A trial goes on at any pace until it's over, unless the motor is set to something else.
  claim (@trial is not none)
    == (old @trial is some(run) and not run.is_over() and run.spin == wanted_spin)

  // Rocking never creeps. No pace or speed moves the ends, or takes the drum far past one.
  claim identical(@motor.swing?.ends, old @motor.swing?.ends)
  claim if old @is_near_ends() and wanted_spin.abs() <= top_setting { @is_near_ends() }
  claim if steps == 0 { identical(@motion(), old @motion()) }

  if @trial is some(run) and (run.is_over() or run.spin != wanted_spin) { @trial = none }

  for step in 0..steps {
    invariant if old @is_jammed() { @engine.drum.is_jammed() }
    invariant if step == 0 { identical(@engine.drum, old @engine.drum) }

    @step(wanted_spin)
    if @has_ended_trial() { break }
  }

  // The drum pauses after a trial, which would leave its last turns out of the logbook.
  @beats += 1
  if @beats % beats_per_report == 0 or @has_ended_trial() { @take_score(is_paused: steps <= 0) }
}

// No bead is lost or duplicated, and none changes its size.
spec fn has_same_beads(now: Drum, before: Drum) -> Bool {
  now.beads.size == before.beads.size
    and every i, bead in now.beads { bead.size == before.beads[i].size }
}

fn Machine.take_score(edit self, is_paused: Bool) {
  @report = @engine.report()
  @book.add_score(@report.mixing.overall else 0, is_paused)

  // A trial's drum is only jammed if it has jammed in this very step.
  if @trial is none { @engine.review_jam(@motor.spin) }
}

fn Machine.step(edit self, wanted_spin: F64) {
  require not @has_ended_trial()

  claim has_same_beads(@engine.drum, old @engine.drum)
  claim if old @is_jammed() { @is_jammed() }
  claim identical(@book.summary, old @book.summary)
  claim identical(@report, old @report) and @beats == old @beats
  claim (@trial is none) == (old @trial is none)

  claim identical(@motor.swing?.ends, old @motor.swing?.ends)
  claim if old @is_near_ends() and wanted_spin.abs() <= top_setting { @is_near_ends() }

  claim @motor.has_steered_from(old @motor, old @engine.drum.angle)
  claim if @trial is none { @motor.has_eased_from(old @motor, wanted_spin) }

  // A trial's own setting is used, so that nothing from outside it reaches the drum.
  @motor.step(@trial?.spin else wanted_spin, @engine.angle())
  @engine.step(@motor.spin)
  @steps_since_refill = proof_only(Steps { count: @steps_since_refill.count + 1 })
  turned = @motor.spin.abs() * step_seconds / tau
  @book.add_turns(turned, @engine.is_jammed())

  // A trial goes by steps and not by beats, so that Hurry and pauses make no difference to it.
  if edit @trial is some(run) {
    run.follow(turned, @engine.is_jammed(), () => @engine.report().mixing.overall)
  }
}

pub fn Machine.draw(self, canvas: HTMLCanvasElement, ring: Ring, choices: Choices) {
  claim scene.draw.calls.size == 1
  claim before scene.draw(_, snapshot, _, _) { is_snapshot_of(snapshot, @engine.drum) }

  scene.draw(canvas, @engine.snapshot(), ring, choices)
}
