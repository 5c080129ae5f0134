// What the pointer does in the drum. `angle` is always how far the drum has turned.
import ../picture/stage
import ../rules/beads { BeadSize, Point, direction, is_inside, wall_radius }
import ../rules/paddles { Paddle }
import ./workshop

// A stroke may start on the rim or the ring, a little outside the wall.
const reach = wall_radius + 35.0

table Tool    | title: Str     | pours: BeadSize? {
  pen         | "Draw paddles" | none
  small_spout | "Pour small"   | BeadSize.small
  large_spout | "Pour large"   | BeadSize.large
}

var tool = Tool.pen

// This is as the viewer sees it, so it doesn't turn with the drum.
var seen_at: Point? = none

// The pointer that's pressed. Any other finger is ignored until it lifts.
var holder: Int? = none

fn place(angle: F64) -> Point? { @seen_at?.rotate(direction(-angle)) }

pub fn preview(angle: F64) -> List<Paddle> {
  at = place(angle) else return []
  if @tool == :pen and @holder is none and is_inside(at) { workshop.preview(at) } else { [] }
}

// What's being poured, and where.
pub fn pouring(angle: F64) -> (BeadSize, Point)? {
  if @holder is none { none } else { (try @tool.pours, try place(angle)) }
}

pub fn press(event: PointerEvent, angle: F64) {
  if event.button != 0 or @holder is not none { return }
  move(event, angle)
  @holder = event.id
  if @tool == :pen and place(angle) is some(at) and at.length() < reach { workshop.begin(at) }
}

pub fn move(event: PointerEvent, angle: F64) {
  if @holder is some(id) and id != event.id { return }
  @seen_at = stage.place_of(event.x, event.y, event.width, event.height)
  if place(angle) is some(at) { workshop.extend_to(at) }
}

pub fn release(event: PointerEvent) {
  if @holder != event.id { return }
  @holder = none
  workshop.finish()
}

pub fn cancel(event: PointerEvent) {
  if @holder != event.id { return }
  @holder = none
  workshop.cancel()
}

pub fn leave() {
  if @holder is none { @seen_at = none }
}

pub view Controls() {
  <section>
    <header>
      <h2>"Hand"</h2>
      <span>
        if @tool == :pen { "Tap or drag in the drum" } else { "Hold above the beads" }
      </span>
    </header>
    <div class="buttons">
      for choice in Tool.all {
        <button aria-pressed={choice == @tool} on.click={@tool = choice}>{choice.title}</button>
      }
    </div>
  </section>
}
