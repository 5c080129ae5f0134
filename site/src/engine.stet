// The page's way in to the rules. It runs as Wasm, which is three times as fast as JavaScript here.
import random { Rng }
import shading { Vec2 }
import ./rules/barrier { Barrier, goes_through, is_under }
import ./rules/beads { Bead, BeadSize, Point, direction, is_inside, wall_radius }
import ./rules/drum { Drum }
import ./rules/filling { Recipe }
import ./rules/mixing { Reading }
import ./rules/paddles { Paddle }
import ./rules/spout

// A new bed is tilted this far, so that it starts to slide at once.
const starting_angle = 0.25

// A bead as the viewer sees it, so `at` doesn't turn with the drum. `tone` is a random number from
// 0.0 to 1.0 that stays with the bead. `dye` is how far across the drum it was when it was dyed.
pub data BeadView { at: Vec2, radius: F32, speed: F32, tone: F32, dye: F32 }

pub data Snapshot { angle: F64, beads: List<BeadView> }

// The snapshot has every bead exactly once, with its own place, size and speed.
pub spec fn is_snapshot_of(snapshot: Snapshot, shown: Drum) -> Bool {
  identical(snapshot.angle, shown.angle)
    and snapshot.beads.size == shown.beads.size
    and every i, bead in shown.beads {
      identical(snapshot.beads[i].at, bead.at.rotate(direction(shown.angle)).to_f32())
        and identical(snapshot.beads[i].radius, F32(bead.size.radius))
        and identical(snapshot.beads[i].speed, F32(bead.velocity.length()))
    }
}

pub data Census { small: Int = 0, large: Int = 0 }
pub data Report { mixing: Reading = Reading {}, census: Census = Census {} }

// A Drum has no colors, so a report that's true of one can't depend on them.
pub spec fn is_report_on(report: Report, measured: Drum) -> Bool {
  mixing.is_true_reading(report.mixing, measured.beads)
    and report.census.small == measured.beads.count(bead => bead.size == :small)
    and report.census.large == measured.beads.count(bead => bead.size == :large)
}

pub unique type Engine {
  pub readonly drum: Drum,
  rng: Rng,
  pub readonly barrier: Barrier,
  dyes: List<F32> = [],
}
  claim @dyes.size == @drum.beads.size

export fn Engine.new(recipe: Recipe, seed: Int, fitted: [Paddle]) -> Engine {
  claim identical(result.barrier.fitted, fitted)

  // The beads that the paddles would hide are left out, and the others lie as the recipe has them.
  claim identical(
    result.drum.beads,
    filling.fill(recipe, seed)
      .filter(bead => is_inside(bead.at) and not is_under(bead.at, result.barrier.pegs)),
  )

  met = Barrier(fitted)
  laid = filling.fill(recipe, seed).filter(bead => is_inside(bead.at) and not met.covers(bead.at))
  filled = Drum(laid, angle: starting_angle)
  Engine { dyes: dyes_for(filled), drum: filled, rng: random.new(seed), barrier: met }
}

export fn Engine.dye(edit self) {
  // Nothing changes but the dyes, so the drum also goes on as it would have.
  claim identical(@drum, old @drum)
    and identical(@barrier, old @barrier)
    and identical(@rng, old @rng)

  @dyes = dyes_for(@drum)
}

fn dyes_for(dyed: Drum) -> List<F32> { dyed.beads.map(bead => dye_for(bead, dyed.angle)) }

fn dye_for(bead: Bead, angle: F64) -> F32 {
  F32(0.5 + 0.5 * bead.at.rotate(direction(angle)).x / wall_radius)
}

export fn Engine.pour(edit self, size: BeadSize, at: Point) {
  spec before = old @drum.beads

  // The beads that were there are left alone, and no new one is under a paddle.
  claim @drum.beads.size >= before.size and identical(@drum.beads[..before.size], before)
  claim every i in before.size..@drum.beads.size { not is_under(@drum.beads[i].at, @barrier.pegs) }
  claim identical(@barrier, old @barrier)

  spout.pour(edit @drum, size, at, @barrier.pegs, edit @rng)
  for bead in @drum.beads[@dyes.size..] { @dyes.push(dye_for(bead, @drum.angle)) }
}

export fn Engine.fit(edit self, wanted: [Paddle]) { @barrier = Barrier(wanted) }

export fn Engine.step(edit self, spin: F64) {
  spec before = old @drum.beads

  // The paddles that the beads can't enter are the ones that were fitted.
  claim every i, bead in @drum.beads {
    identical(bead.at, before[i].at) or not goes_through(before[i].at, bead.at, @barrier.fitted)
  }

  claim every i, bead in @drum.beads {
    if is_under(bead.at, @barrier.pegs) { is_under(before[i].at, @barrier.pegs) }
  }

  @drum.turn(spin, @barrier)
}

export fn Engine.is_jammed(self) -> Bool { @drum.is_jammed() }

export fn Engine.review_jam(edit self, spin: F64) { @drum.review_jam(spin, @barrier) }

export fn Engine.angle(self) -> F64 { @drum.angle }

export fn Engine.bead_count(self) -> Int { @drum.beads.size }

export fn Engine.report(self) -> Report {
  claim is_report_on(result, @drum)

  Report {
    mixing: mixing.measure(@drum.beads),
    census: Census { small: @drum.count(:small), large: @drum.count(:large) },
  }
}

export fn Engine.snapshot(self) -> Snapshot {
  claim is_snapshot_of(result, @drum)

  turn = direction(@drum.angle)
  views = List.filled_by(@drum.beads.size, i => {
    bead = @drum.beads[i]
    BeadView {
      at: bead.at.rotate(turn).to_f32(),
      radius: F32(bead.size.radius),
      speed: F32(bead.velocity.length()),
      tone: shading.random(i),
      dye: @dyes[i],
    }
  })

  Snapshot { angle: @drum.angle, beads: views }
}
