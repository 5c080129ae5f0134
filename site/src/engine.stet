// The page's way in to the rules. It runs as Wasm, which is three times as fast as JavaScript here.
import random { Rng }
import shading { Vec2 }
import ./rules/beads { Bead, BeadSize, Point, direction, wall_radius }
import ./rules/drum { Drum }
import ./rules/filling { Recipe }
import ./rules/mixing { Reading }
import ./rules/spout

// A new bed is tilted this far, so that it starts to slide at once.
const starting_angle = 0.25

// A bead as the viewer sees it, so `at` doesn't turn with the drum. `tone` is a random number from
// 0.0 to 1.0 that stays with the bead. `dye` is how far across the drum it was when it was dyed.
pub data BeadView { at: Vec2, radius: F32, speed: F32, tone: F32, dye: F32 }

pub data Snapshot { angle: F64, beads: List<BeadView> }

pub data Census { small: Int = 0, large: Int = 0 }
pub data Report { mixing: Reading = Reading {}, census: Census = Census {} }

pub unique type Engine { drum: Drum, rng: Rng, pegs: List<Bead> = [], dyes: List<F32> = [] }

export fn Engine.new(recipe: Recipe, seed: Int) -> Engine {
  var filled = Engine {
    drum: Drum(filling.fill(recipe, seed), angle: starting_angle),
    rng: random.new(seed),
  }

  filled.dye()
  filled
}

export fn Engine.dye(edit self) { @dyes = @drum.beads.map(bead => dye_for(bead, @drum.angle)) }

fn dye_for(bead: Bead, angle: F64) -> F32 {
  F32(0.5 + 0.5 * bead.at.rotate(direction(angle)).x / wall_radius)
}

export fn Engine.pour(edit self, size: BeadSize, at: Point) {
  spout.pour(edit @drum, size, at, @pegs, edit @rng)
  for bead in @drum.beads[@dyes.size..] { @dyes.push(dye_for(bead, @drum.angle)) }
}

export fn Engine.set_pegs(edit self, take pegs: List<Bead>) { @pegs = pegs }

export fn Engine.step(edit self, spin: F64) { @drum.turn(spin, @pegs) }

export fn Engine.angle(self) -> F64 { @drum.angle }

export fn Engine.report(self) -> Report {
  Report {
    mixing: mixing.measure(@drum.beads),
    census: Census { small: @drum.count(:small), large: @drum.count(:large) },
  }
}

export fn Engine.snapshot(self) -> Snapshot {
  turn = direction(@drum.angle)
  views = List.filled_by(@drum.beads.size, i => {
    bead = @drum.beads[i]
    BeadView {
      at: bead.at.rotate(turn).to_f32(),
      radius: F32(bead.size.radius),
      speed: F32(bead.velocity.length()),
      tone: shading.random(i),
      dye: @dyes[i],
    }
  })

  Snapshot { angle: @drum.angle, beads: views }
}
