// What the pointer and the keys do in the drum. `angle` is always how far the drum has turned.
import ../picture/stage
import ../rules/beads { BeadSize, Point, direction, is_inside, point, wall_radius }
import ../rules/paddles { Paddle }
import ./workshop

// A stroke may start on the rim or the ring, a little outside the wall.
const reach = wall_radius + 35.0

// The keys start the hand here, unless the pointer is over the drum.
const resting_place = point(0.0, -100.0)
const key_stride = 5.0

table Tool    | title: Str     | pours: BeadSize? {
  pen         | "Draw paddles" | none
  small_spout | "Pour small"   | BeadSize.small
  large_spout | "Pour large"   | BeadSize.large
}

var tool = Tool.pen

// This is as the viewer sees it, so it doesn't turn with the drum.
var seen_at: Point? = none

// What's pressing the hand down. Any other finger is ignored until it lifts.
type Holder = pointer(id: Int) | keys
var holder: Holder? = none

// After Escape a pointer still has the hand until it lifts, but does nothing with it.
var is_dropped = false
live is_down = @holder is not none and not @is_dropped

live keys_at = if @seen_at is some(at) and at.length() < reach { at } else { resting_place }

fn place(angle: F64) -> Point? { @seen_at?.rotate(direction(-angle)) }

pub fn preview(angle: F64) -> List<Paddle> {
  at = place(angle) else return []
  if @tool == :pen and @holder is none and is_inside(at) { workshop.preview(at) } else { [] }
}

// What's being poured, and where.
pub fn pouring(angle: F64) -> (BeadSize, Point)? {
  if @is_down { (try @tool.pours, try place(angle)) } else { none }
}

pub fn press(event: PointerEvent, angle: F64) {
  if event.button != 0 or @holder is some(:pointer(_)) { return }
  lift(:keys)
  move(event, angle)
  put_down(:pointer(event.id), angle)
}

pub fn move(event: PointerEvent, angle: F64) {
  if @holder is some(held_by) and held_by != :pointer(event.id) { return }
  move_to(stage.place_of(event.x, event.y, event.width, event.height), angle)
}

pub fn release(event: PointerEvent) { lift(:pointer(event.id)) }

pub fn cancel(event: PointerEvent) { snatch(:pointer(event.id)) }

pub fn leave() {
  if @holder is none { @seen_at = none }
}

// One press puts the hand down and the next lifts it, so that no two keys have to be held at once.
pub fn press_key(event: KeyEvent, angle: F64) {
  if event.ctrl or event.alt or event.meta or @holder is some(:pointer(_)) { return }
  match event.key {
    "ArrowLeft" => nudge(point(-1.0, 0.0), angle)
    "ArrowRight" => nudge(point(1.0, 0.0), angle)
    "ArrowUp" => nudge(point(0.0, -1.0), angle)
    "ArrowDown" => nudge(point(0.0, 1.0), angle)
    "Enter" | " " => if not event.repeat { toggle(angle) }
    else => return
  }

  event.prevent_default()
}

// The focus may be anywhere, since a finger doesn't give it to the drum.
task drop_at_escape {
  run while @is_down

  await Window.wait_for_key("Escape")
  workshop.cancel()
  if @holder is some(:keys) { @holder = none } else { @is_dropped = true }
}

pub fn lose_focus() {
  lift(:keys)
  leave()
}

fn nudge(way: Point, angle: F64) {
  to = @keys_at + way * key_stride
  move_to(to * (wall_radius / max(to.length(), wall_radius)), angle)
}

fn toggle(angle: F64) {
  if @holder is not none { return lift(:keys) }
  move_to(@keys_at, angle)
  put_down(:keys, angle)
}

fn move_to(seen: Point, angle: F64) {
  @seen_at = seen
  if place(angle) is some(at) { workshop.extend_to(at) }
}

fn put_down(held_by: Holder, angle: F64) {
  (@holder, @is_dropped) = (held_by, false)
  if @tool == :pen and place(angle) is some(at) and at.length() < reach { workshop.begin(at) }
}

fn lift(held_by: Holder) {
  if @holder != held_by { return }
  @holder = none
  workshop.finish()
}

// Lifts the hand, and throws its stroke away.
fn snatch(held_by: Holder) {
  if @holder != held_by { return }
  @holder = none
  workshop.cancel()
}

// The style sheet shows these while the keys are in use.
pub view KeyGuide() {
  live offset = stage.percents_from_middle(@keys_at)

  <div
    class="key-cursor"
    class.down={@is_down}
    style.translate="{@offset.x}cqmin {@offset.y}cqmin"
  ></div>
  <p id="key-help">
    "Arrows move the hand. Enter puts it down or lifts it. Escape drops a stroke."
  </p>
}

pub view Controls() {
  <section>
    <header>
      <h2>"Hand"</h2>
      <span>
        if @tool == :pen { "Tap or drag in the drum" } else { "Hold above the beads" }
      </span>
    </header>
    <div class="buttons">
      for choice in Tool.all {
        <button aria-pressed={choice == @tool} on.click={@tool = choice}>{choice.title}</button>
      }
    </div>
  </section>
}
