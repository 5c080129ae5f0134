// Draws each bead as a ball of glass.
import shading { Quad, Rgb, Rgba, Vec2, smoothstep, vec2 }
import ../engine { BeadView }
import ./light { coverage, shade }
import ./stage { Stage }

pub fn quad(bead: BeadView, stage: Stage) -> Quad {
  Quad.square(bead.at, bead.radius + stage.pixel_size)
}

pub fn color_at(at: Vec2, bead: BeadView, color: Rgb, stage: Stage) -> Rgba {
  slope = (at - bead.at) / bead.radius

  // Light that passes through the bead gathers on the side away from the lamp.
  inner_glow = smoothstep(0.7, 0, (slope - vec2(0.3, 0.45)).length()) * 0.4

  // Moving beads are a little brighter, which picks out the sliding layer.
  lively = 1 + 0.45 * smoothstep(5, 120, bead.speed)
  ((shade(color, slope, 0.25 * bead.radius) + color * inner_glow) * lively).with_alpha(
    coverage((at - bead.at).length() - bead.radius, stage.pixel_size)
  )
}
