// How fast the drum turns, and how fast time passes.
import icons { Icon }
import ../rules/drive { Drive, Notch, Rocking, speeds }
import ./slider { Slider }

var notch: Notch = 4
var is_reversed = false
var is_paused = false
var is_hurrying = false
var is_rocking = false

// Each press of Rock or Reverse begins a first swing, even if it's taken back before the next
// frame.
var presses = 0

pub live setting = Drive { notch: @notch, is_reversed: @is_reversed }

pub live rocking: Rocking? = if @is_rocking {
  Rocking { is_reversed: @is_reversed, number: @presses }
} else {
  none
}

// How many steps the drum takes in a sixtieth of a second.
pub live pace = if @is_paused { 0 } else if @is_hurrying { 3 } else { 1 }

// Experiments and trials turn the drum one way, so this switches Rock off.
pub fn set(chosen: Drive, paused: Bool) {
  (@notch, @is_reversed, @is_paused) = (chosen.notch, chosen.is_reversed, paused)
  @is_rocking = false
}

fn press_reverse() { (@is_reversed, @presses) = (not @is_reversed, @presses + 1) }

fn press_rock() { (@is_rocking, @presses) = (not @is_rocking, @presses + 1) }

fn in_rpm(notch: Int) -> Text { "{speeds[notch].to_fixed(1)} rpm" }

pub view Controls() {
  <section>
    <Slider
      title="Speed"
      aria-label="Speed"
      min="0"
      max={speeds.size - 1}
      setting={@notch}
      words={in_rpm}
      on.input={@notch = value}
    />
    <div class="buttons motor">
      <button aria-pressed={@is_paused} on.click={@is_paused = not @is_paused}>
        <Icon name={icons.pause}/>"Pause"
      </button>
      <button aria-pressed={@is_reversed} on.click={press_reverse()}>
        <Icon name={icons.rotate_ccw}/>"Reverse"
      </button>
      <button aria-pressed={@is_rocking} on.click={press_rock()}>
        <Icon name={icons.arrow_left_right}/>"Rock"
      </button>
      <button aria-pressed={@is_hurrying} on.click={@is_hurrying = not @is_hurrying}>
        <Icon name={icons.fast_forward}/>"Hurry"
      </button>
    </div>
  </section>
}
