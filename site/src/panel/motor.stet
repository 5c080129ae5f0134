// How fast the drum turns, and how fast time passes.
import icons { Icon }
import ../rules/drive { Drive, Notch, speeds }

var notch: Notch = 4
var is_reversed = false
var is_paused = false
var is_hurrying = false

pub live setting = Drive { notch: @notch, is_reversed: @is_reversed }

// How many steps the drum takes in a sixtieth of a second.
pub live pace = if @is_paused { 0 } else if @is_hurrying { 3 } else { 1 }

pub fn set(chosen: Drive, paused: Bool) {
  (@notch, @is_reversed, @is_paused) = (chosen.notch, chosen.is_reversed, paused)
}

pub view Controls() {
  live rpm = "{@setting.rpm().to_fixed(1)} rpm"

  <section>
    <label class="slider">
      "Speed"
      <input
        type="range"
        aria-label="Speed"
        aria-valuetext={@rpm}
        min="0"
        max={speeds.size - 1}
        value={edit @notch}
      />
      <span>{@rpm}</span>
    </label>
    <div class="buttons">
      <button aria-pressed={@is_paused} on.click={@is_paused = not @is_paused}>
        <Icon name={icons.pause}/>"Pause"
      </button>
      <button aria-pressed={@is_reversed} on.click={@is_reversed = not @is_reversed}>
        <Icon name={icons.rotate_ccw}/>"Reverse"
      </button>
      <button aria-pressed={@is_hurrying} on.click={@is_hurrying = not @is_hurrying}>
        <Icon name={icons.fast_forward}/>"Hurry"
      </button>
    </div>
  </section>
}
