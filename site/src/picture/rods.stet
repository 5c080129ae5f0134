// Draws paddles as bent rods of polished steel.
import gpu
import graphics { RenderPass }
import math { tau }
import shading { Quad, Rgba, Vec2, black, direction, rgb, smoothstep }
import ../rules/paddles { Paddle, peg_size }
import ./light { coverage, shade }
import ./stage { Stage }

const silver = rgb(0.72, 0.74, 0.78)
const radius = F32(peg_size.radius)
const shadow_radius = radius + 2.5

// `across` is at right angles to the rod.
data Peg { at: Vec2, across: Vec2 }

fn pegs_of(all: [Paddle], stage: Stage) -> gpu.Buffer<Peg> {
  turn = direction(stage.turned * tau)
  var pegs = List<Peg>()
  for paddle in all {
    for i, at in paddle.pegs {
      along = (if i == 0 { at } else { at - paddle.pegs[i - 1] }).to_f32().normalize_or_zero()
      pegs.push(Peg { at: at.to_f32().rotate(turn), across: along.perpendicular().rotate(turn) })
    }
  }

  gpu.Buffer.of(pegs)
}

pub fn draw(edit pass: RenderPass, all: [Paddle], stage: Stage) {
  pegs = pegs_of(all, stage)
  pass.draw_quads(
    pegs,
    :alpha,
    peg => Quad.square(peg.at, shadow_radius),
    (pixel, peg) => black.with_alpha(
      0.6 * smoothstep(shadow_radius, radius, (pixel.position_2d() - peg.at).length())
    ),
  )
  pass.draw_quads(
    pegs,
    :alpha,
    peg => Quad.square(peg.at, radius + stage.pixel_size),
    (pixel, peg) => peg.color_at(pixel.position_2d(), stage),
  )
}

// Each peg is shaded as part of a cylinder, so that they join up smoothly.
fn Peg.color_at(self, at: Vec2, stage: Stage) -> Rgba {
  slope = @across * ((at - @at).dot(@across) / radius)
  shade(silver, slope, 0.7).with_alpha(coverage((at - @at).length() - radius, stage.pixel_size))
}

// A dotted line shows where a paddle would go.
pub fn draw_preview(edit pass: RenderPass, all: [Paddle], stage: Stage) {
  pass.draw_quads(
    pegs_of(all, stage),
    :alpha,
    peg => Quad.square(peg.at, radius),
    (pixel, peg) => {
      outside = (pixel.position_2d() - peg.at).length() - 0.55
      silver.with_alpha(0.7 * coverage(outside, stage.pixel_size))
    },
  )
}
