// How fast the drum turns, and how fast time passes.
import icons { Icon }
import math { tau }

// The speeds are in turns a minute. The patterns change most at the slow end, so it has the most
// notches. At 26, the beads would be pinned to the wall.
const speeds = [0.0, 0.7, 1.0, 1.3, 1.7, 2.0, 2.5, 3.0, 4.0, 5.0, 6.5, 8.0, 10.0, 13.0, 16.0, 20.0]

pub type Notch = Int where 0 <= it < speeds.size

var notch: Notch = 4
var is_reversed = false
var is_paused = false
var is_hurrying = false

// This is in radians a second, clockwise.
pub live spin = speeds[@notch] * tau / 60.0 * (if @is_reversed { -1.0 } else { 1.0 })

// How many steps the drum takes in a sixtieth of a second.
pub live pace = if @is_paused { 0 } else if @is_hurrying { 3 } else { 1 }

pub fn run_at(chosen: Notch) { (@notch, @is_reversed, @is_paused) = (chosen, false, false) }

pub view Controls() {
  live rpm = "{speeds[@notch].to_fixed(1)} rpm"

  <section>
    <label class="slider">
      "Speed"
      <input
        type="range"
        aria-label="Speed"
        aria-valuetext={@rpm}
        min="0"
        max={speeds.size - 1}
        value={edit @notch}
      />
      <span>{@rpm}</span>
    </label>
    <div class="buttons">
      <button aria-pressed={@is_paused} on.click={@is_paused = not @is_paused}>
        <Icon name={icons.pause}/>"Pause"
      </button>
      <button aria-pressed={@is_reversed} on.click={@is_reversed = not @is_reversed}>
        <Icon name={icons.rotate_ccw}/>"Reverse"
      </button>
      <button aria-pressed={@is_hurrying} on.click={@is_hurrying = not @is_hurrying}>
        <Icon name={icons.fast_forward}/>"Hurry"
      </button>
    </div>
  </section>
}
