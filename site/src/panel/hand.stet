// What the pointer does in the drum. `angle` is always how far the drum has turned.
import ../picture/stage
import ../rules/beads { Point, direction, is_inside, wall_radius }
import ../rules/paddles { Paddle }
import ./workshop

// A stroke may start on the rim or the ring, a little outside the wall.
const reach = wall_radius + 35.0

// This is as the viewer sees it, so it doesn't turn with the drum.
var seen_at: Point? = none

// The pointer that's pressed. Any other finger is ignored until it lifts.
var holder: Int? = none

fn place(angle: F64) -> Point? { @seen_at?.rotate(direction(-angle)) }

pub fn preview(angle: F64) -> List<Paddle> {
  at = place(angle) else return []
  if @holder is none and is_inside(at) { workshop.preview(at) } else { [] }
}

pub fn press(event: PointerEvent, angle: F64) {
  if event.button != 0 or @holder is not none { return }
  move(event, angle)
  @holder = event.id
  if place(angle) is some(at) and at.length() < reach { workshop.begin(at) }
}

pub fn move(event: PointerEvent, angle: F64) {
  if @holder is some(id) and id != event.id { return }
  @seen_at = stage.place_of(event.x, event.y, event.width, event.height)
  if place(angle) is some(at) { workshop.extend_to(at) }
}

pub fn release(event: PointerEvent) {
  if @holder != event.id { return }
  @holder = none
  workshop.finish()
}

pub fn cancel(event: PointerEvent) {
  if @holder != event.id { return }
  @holder = none
  workshop.cancel()
}

pub fn leave() {
  if @holder is none { @seen_at = none }
}
