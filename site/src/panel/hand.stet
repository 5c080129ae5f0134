// What the pointer and the keys do in the drum. `angle` is always how far the drum has turned.
import ../picture/stage
import ../rules/beads { BeadSize, Point, direction, is_inside, point, wall_radius }
import ../rules/paddles { Paddle }
import ./workshop

// A stroke may start on the rim or the ring, a little outside the wall.
const reach = wall_radius + 35.0

// The keys start the hand here, unless the pointer is over the drum.
const resting_place = point(0.0, -100.0)
const key_stride = 5.0

table Tool    | title: Str     | pours: BeadSize? {
  pen         | "Draw paddles" | none
  small_spout | "Pour small"   | BeadSize.small
  large_spout | "Pour large"   | BeadSize.large
}

var tool = Tool.pen

// This is as the viewer sees it, so it doesn't turn with the drum.
var seen_at: Point? = none

// What has the hand. After Escape a pointer is `dropped`: it keeps the hand until it lifts, but
// does nothing with it.
type Grip = free | keys | pointer(id: Int) | dropped(id: Int)
var grip = Grip.free

live is_down = @grip is :keys | :pointer(_)

// While a pointer has the hand, the keys and any other finger are ignored.
live pointer_id: Int? = if @grip is :pointer(id) | :dropped(id) { id } else { none }

live keys_at = if @seen_at is some(at) and at.length() < reach { at } else { resting_place }

fn place(angle: F64) -> Point? { @seen_at?.rotate(direction(-angle)) }

pub fn preview(angle: F64) -> List<Paddle> {
  at = place(angle) else return []
  if @tool == :pen and @grip == :free and is_inside(at) { workshop.preview(at) } else { [] }
}

// What's being poured, and where.
pub fn pouring(angle: F64) -> (BeadSize, Point)? {
  if @is_down { (try @tool.pours, try place(angle)) } else { none }
}

pub fn press(event: PointerEvent, angle: F64) {
  if event.button != 0 or @pointer_id is not none { return }
  lift_keys()
  move(event, angle)
  put_down(:pointer(event.id), angle)
}

pub fn move(event: PointerEvent, angle: F64) {
  if @grip != :free and @pointer_id != event.id { return }
  move_to(stage.place_of(event.x, event.y, event.width, event.height), angle)
}

pub fn release(event: PointerEvent) {
  if @pointer_id == event.id { end_press(:lifted) }
}

pub fn cancel(event: PointerEvent) {
  if @pointer_id == event.id { end_press(:interrupted) }
}

pub fn leave() {
  if @grip == :free { @seen_at = none }
}

// One press puts the hand down and the next lifts it, so that no two keys have to be held at once.
pub fn press_key(event: KeyEvent, angle: F64) {
  if event.ctrl or event.alt or event.meta or @pointer_id is not none { return }
  match event.key {
    "ArrowLeft" => nudge(point(-1.0, 0.0), angle)
    "ArrowRight" => nudge(point(1.0, 0.0), angle)
    "ArrowUp" => nudge(point(0.0, -1.0), angle)
    "ArrowDown" => nudge(point(0.0, 1.0), angle)
    "Enter" | " " => if not event.repeat { toggle(angle) }
    else => return
  }

  event.prevent_default()
}

// The focus may be anywhere, since a finger doesn't give it to the drum.
task drop_at_escape {
  run while @is_down

  await Window.wait_for_key("Escape")
  end_press(:escaped)
}

pub fn lose_focus() {
  lift_keys()
  leave()
}

fn nudge(way: Point, angle: F64) {
  to = @keys_at + way * key_stride
  move_to(to * (wall_radius / max(to.length(), wall_radius)), angle)
}

fn toggle(angle: F64) {
  if @grip == :keys { return end_press(:lifted) }
  move_to(@keys_at, angle)
  put_down(:keys, angle)
}

fn move_to(seen: Point, angle: F64) {
  @seen_at = seen
  if place(angle) is some(at) { workshop.extend_to(at) }
}

fn put_down(held_by: Grip, angle: F64) {
  @grip = held_by
  if @tool == :pen and place(angle) is some(at) and at.length() < reach { workshop.begin(at) }
}

fn lift_keys() {
  if @grip == :keys { end_press(:lifted) }
}

type Ending = lifted | interrupted | escaped

// Every press ends here. Only a hand that's lifted keeps its stroke.
fn end_press(ending: Ending) {
  if ending == :lifted { workshop.finish() } else { workshop.cancel() }
  @grip = if ending == :escaped and @grip is :pointer(id) { :dropped(id) } else { :free }
}

// The style sheet shows these while the keys are in use.
pub view KeyGuide() {
  live offset = stage.percents_from_middle(@keys_at)

  <div
    class="key-cursor"
    class.down={@is_down}
    style.translate="{@offset.x}cqmin {@offset.y}cqmin"
  ></div>
  <p id="key-help">
    "Arrows move the hand. Enter puts it down or lifts it. Escape drops a stroke."
  </p>
}

pub view Controls() {
  <section>
    <header>
      <h2>"Hand"</h2>
      <span>
        if @tool == :pen { "Tap or drag in the drum" } else { "Hold above the beads" }
      </span>
    </header>
    <div class="buttons">
      for choice in Tool.all {
        <button aria-pressed={choice == @tool} on.click={@tool = choice}>{choice.title}</button>
      }
    </div>
  </section>
}
