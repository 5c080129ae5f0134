// Starts and abandons trials, and keeps those that end. The machine takes their scores.
import icons { Icon }
import ../engine { Engine }
import ../rules/mixing { Percent }
import ../rules/paddles { in_fixed_order }
import ../rules/standings { Setup, Standings }
import ../rules/trial { Trial, turns_in_trial }
import ./figures
import ./hopper
import ./motor
import ./workshop

pub table Cause | words: Str {
  stop          | "you pressed Stop"
  paddles       | "the paddles changed"
  speed         | "the speed changed"
  direction     | "the direction changed"
  rock          | "Rock was switched on"
  bead          | "a bead was poured in"
  refill        | "the drum was refilled"
  experiment    | "an experiment began"
  another_trial | "another trial began"
  earlier_setup | "an earlier one was set up again"
}

data Running { setup: Setup, batch_number: Int }

var running: Running? = none
var turns = 0.0
var scores: List<Percent> = []
var news = ""

pub var ended = Standings()
pub var chosen_number = 0

pub live is_running = @running is not none

// The running trial has no number yet. `is_shown` tells the chart's own trial from its rivals.
pub data Curve { number: Int?, scores: List<Percent>, is_shown: Bool }

pub live curves = find_curves()

fn find_curves() -> List<Curve> {
  recipe = (@running?.setup else @ended.row(@chosen_number)?.setup)?.recipe else return []
  var all = @ended.rows.filter(row => row.is_for(recipe)).map(row => Curve {
    number: row.number,
    scores: row.scores,
    is_shown: not @is_running and row.number == @chosen_number,
  })

  if @is_running {
    all.insert(0, Curve { number: none, scores: @scores, is_shown: true })
  }

  all
}

pub fn choose(number: Int) { @chosen_number = number }

fn start(is_layered: Bool) {
  setup = Setup { sets: workshop.sets, recipe: hopper.recipe(is_layered), drive: motor.setting }
  if setup.drive.rpm() == 0.0 {
    @news = "There can be no trial at 0 rpm. Choose a speed first."
    return
  }

  batch = hopper.batch_for(setup, :trial(setup.drive.spin()))
  first_score = Engine(batch.recipe, batch.seed, batch.paddles).report().mixing.overall else {
    @news = "There can be no trial, since these paddles would leave nothing to mix."
    return
  }

  @news = if motor.rocking is none {
    ""
  } else {
    "Rock was switched off, since a trial turns one way."
  }

  abandon(:another_trial)
  hopper.load(batch)
  motor.set(setup.drive, paused: false)
  (@running, @turns, @scores) = (Running { setup, batch_number: batch.number }, 0.0, [first_score])
}

pub fn set_up_again(setup: Setup) {
  abandon(:earlier_setup)
  workshop.fit_sets(setup.sets)
  hopper.load(hopper.batch_for(setup, :set_up_again))
  motor.set(setup.drive, paused: true)
}

pub fn abandon(cause: Cause) {
  if @running.take() is not none { @news = "A trial was abandoned because {cause.words}." }
}

fn change_since(begun: Running) -> Cause? {
  if hopper.batch.number != begun.batch_number { return :refill }
  if in_fixed_order(workshop.fitted) != begun.setup.paddles() { return :paddles }
  if motor.setting.notch != begun.setup.drive.notch { return :speed }
  if motor.setting.is_reversed != begun.setup.drive.is_reversed { return :direction }
  if motor.rocking is not none { return :rock }
  none
}

live change: Cause? = if @running is some(begun) { change_since(begun) } else { none }

// This doesn't wait for a frame, so a change counts even if it's taken back before the next.
task watch_the_panel {
  run while @change is not none

  if @change is some(cause) { abandon(cause) }
}

// `latest` is the machine's trial, after a beat.
pub fn follow(latest: Trial?) {
  if not @is_running { return }

  // A poured bead is the one disturbance that only the machine can see.
  run = latest else return abandon(@change else :bead)
  @turns = run.turns
  if run.scores.size > @scores.size { @scores = run.scores }
  if not run.is_over() { return }

  setup = @running.take()?.setup else panic("a trial is running")
  @ended.add(setup, run)
  choose(@ended.count)
  @news = figures.announcement(@ended.rows[0])
  motor.set(setup.drive, paused: true)
}

pub view Controls() {
  <header><h2>"Trials"</h2><span>"Five turns, from the same shuffle"</span></header>
  <div class="buttons">
    for is_layered in [false, true] {
      <button on.click={start(is_layered)}>
        <Icon name={if is_layered { icons.layers } else { icons.shuffle }}/>
        {figures.start_title(is_layered)}
      </button>
    }
  </div>

  // This takes the focus when Stop goes.
  <div class="trial-progress buttons" role="group" aria-label="The running trial" tabindex="-1">
    if @is_running {
      <progress aria-label="The trial's turns" max={turns_in_trial} value={@turns}></progress>
      <span>"{@turns.to_fixed(2)} of {turns_in_trial} turns"</span>
      <button on.click={abandon(:stop)}>"Stop"</button>
    } else {
      <span>"Start blended, or start in layers."</span>
    }
  </div>
  <p class="trial-news" role="status">{@news}</p>
}
