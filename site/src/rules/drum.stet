// The drum and its beads. Other modules can only change a Drum through these methods, so the claims
// here hold whatever they do, and whatever flow.stet works out.
import ./barrier { Barrier, goes_through, is_under, no_paddles }
import ./beads { Bead, BeadSize, is_inside }
import ./flow { step_seconds }
import ./layer

// These take a second.
const steps_to_jam = 60

expect (F64(steps_to_jam) * step_seconds).is_near(1.0, 1e-9)

// `angle` is how far the drum has turned clockwise, in radians. `stuck_steps` counts the steps in a
// row with too few beads in the layer, and stays as it is once the drum has jammed.
pub type Drum { pub readonly beads: List<Bead>, pub readonly angle: F64, stuck_steps: Size = 0 }
  // No bead ever gets out through the wall.
  claim every bead in @beads { is_inside(bead.at) }
  // A drum with no beads isn't jammed.
  claim if @beads.is_empty() { @stuck_steps == 0 }

pub fn Drum.new(offered: [Bead], angle: F64 = 0.0) -> Drum {
  claim if offered.all(bead => is_inside(bead.at)) { identical(result.beads, offered) }
  claim result.stuck_steps == 0

  Drum { beads: offered.filter(bead => is_inside(bead.at)), angle }
}

pub fn Drum.count(self, size: BeadSize) -> Int { @beads.count(bead => bead.size == size) }

pub fn Drum.is_jammed(self) -> Bool { @stuck_steps >= steps_to_jam }

// Fewer than 1 bead in 100 is in the sliding layer.
spec fn is_stuck(all: [Bead], paddles: Barrier, spin: F64) -> Bool {
  zones = layer.find(all, paddles, spin)
  100 * all.filter(bead => zones.zone_at(bead.at) == :sliding).size < all.size
}

fn are_too_few(sliding: Size, all: Size) -> Bool { 100 * sliding < all }

// Ends a jam if the beads have room again. The layer is found afresh, since the paddles may have
// changed while the drum was paused.
pub fn Drum.review_jam(edit self, spin: F64, paddles: Barrier) {
  claim identical(@beads, old @beads) and identical(@angle, old @angle)
  claim if old @is_jammed() and not is_stuck(@beads, paddles, spin) {
    @stuck_steps == 0
  } else {
    @stuck_steps == old @stuck_steps
  }

  if not @is_jammed() { return }
  zones = layer.find(@beads, paddles, spin)
  sliding = @beads.filter(bead => zones.zone_at(bead.at) == :sliding)
  if not are_too_few(sliding.size, @beads.size) { @stuck_steps = 0 }
}

// This is the only way that a drum's beads ever change in number.
pub fn Drum.add(edit self, bead: Bead) {
  claim identical(@beads, if is_inside(bead.at) { old @beads + [bead] } else { old @beads })

  if is_inside(bead.at) { @beads.push(bead) }
}

// Turns the drum for one step, at `spin` radians a second.
pub fn Drum.turn(edit self, spin: F64, paddles: Barrier = no_paddles) {
  spec before = old @beads

  // No bead is lost or duplicated, and none changes its size.
  claim @beads.size == before.size
  claim every i in 0..before.size { @beads[i].size == before[i].size }
  claim @count(:small) == old @count(:small) and @count(:large) == old @count(:large)

  // A bead outside the sliding layer keeps exactly its place in the drum.
  claim every i in 0..before.size {
    layer.find(before, paddles, spin).zone_at(before[i].at) == :sliding
      or identical(@beads[i].at, before[i].at)
  }

  // Whatever is called the layer, a bead only moves if it's near open air.
  claim every i in 0..before.size {
    layer.may_slide(before[i].at, before, paddles.pegs, spin)
      or identical(@beads[i].at, before[i].at)
  }

  // The picture lights up a bead that has any speed, so the solid mass has none.
  claim every i in 0..before.size {
    layer.may_slide(before[i].at, before, paddles.pegs, spin)
      or @beads[i].velocity == beads.Point.zero()
  }

  // No bead gets from one side of a paddle to the other by going through it.
  claim every i in 0..before.size {
    not goes_through(before[i].at, @beads[i].at, paddles.fitted)
      or identical(@beads[i].at, before[i].at)
  }

  // No bead disappears into a paddle. It's only under one if that was laid over it.
  claim every i in 0..before.size {
    if is_under(@beads[i].at, paddles.pegs) { is_under(before[i].at, paddles.pegs) }
  }

  claim identical(@angle, old @angle + spin * step_seconds)

  // It jams after 60 stuck steps in a row, and no step ends a jam.
  claim @is_jammed() == (old @is_jammed() or @stuck_steps == 60)
  claim old @is_jammed()
    or @stuck_steps == if is_stuck(before, paddles, spin) { old @stuck_steps + 1 } else { 0 }

  zones = layer.find(@beads, paddles, spin)
  sliding = @beads.filter(bead => zones.zone_at(bead.at) == :sliding)
  footing = @beads.filter(bead => zones.zone_at(bead.at) == :footing)
    + paddles.pegs.filter(peg => zones.zone_at(peg.at) != :deep)
  proposed = flow.advance(sliding, footing, @angle, spin, not paddles.fitted.is_empty())

  var next = 0
  for edit bead in @beads {
    bead.velocity = beads.Point.zero()
    if zones.zone_at(bead.at) != :sliding { continue }
    to = proposed[next].at
    is_swallowed = paddles.covers(to) and not paddles.covers(bead.at)
    if is_inside(to) and not is_swallowed and not paddles.blocks(bead.at, to) {
      bead = Bead { ..proposed[next], size: bead.size }
    }

    next += 1
  }

  @angle += spin * step_seconds
  if not @is_jammed() {
    @stuck_steps = if are_too_few(sliding.size, @beads.size) { @stuck_steps + 1 } else { 0 }
  }
}
