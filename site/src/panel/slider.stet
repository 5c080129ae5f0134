// A slider that's safe to scroll over. A browser moves its knob as soon as a finger lands, before
// it knows whether that finger will scroll. So a finger only sets this one as it lifts.

// A touch is `spent` once it has lifted, scrolled or been interrupted. The browser may go on moving
// the knob until the touch has `ended`, and reports a change just after that.
type Touch = pressing(at: Int?) | spent | ended

// `on.input` hears each new setting, and `on.change` comes as the knob is let go. `words` says a
// value in the slider's units.
pub view Slider(
  title: Str,
  setting: Int,
  words: fn(Int) -> Text,
  on.input: Int,
  on.change,
  ...input,
) {
  // This is none while the mouse or the keys are in use.
  var touch: Touch? = none

  live shown = if @touch is some(:pressing(some(at))) { at } else { setting }

  fn move_to(at: Int) {
    match @touch {
      some(:pressing(_)) => @touch = :pressing(at)
      some(:spent) => {}
      some(:ended) | none => {
        @touch = none
        on.input(at)
      }
    }
  }

  fn lift() {
    some(:pressing(some(at))) = @touch else return
    @touch = :spent
    if at == setting { return }
    on.input(at)
    on.change()
  }

  <label class="slider">
    {title}
    <input
      type="range"
      aria-valuetext={words(@shown)}
      value={@shown}
      on.input={move_to(value)}
      on.change={if @touch is none { on.change() }}
      on.touchstart={@touch = :pressing(none)}
      on.pointerup={lift()}
      on.pointercancel={if @touch is some(:pressing(_)) { @touch = :spent }}
      on.touchend={@touch = :ended}
      on.touchcancel={@touch = :ended}
      ...
    />
    <span>{words(@shown)}</span>
  </label>
}
