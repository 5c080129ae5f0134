// The room, the drum's back plate and its brass rim.
import math { tau }
import shading { Rgb, Rgba, Vec2, abs, exp, fract, noise, rgb, smoothstep, srgb, vec2 }
import ./light { brass, coverage, shade }
import ./stage { Stage, wall }

// This is the page's background too, so the canvas has no visible edge.
const night = srgb(0x0d1016)
const steel = rgb(0.013, 0.017, 0.026)

const rim_width: F32 = 7
const rivet_count: F32 = 36
const spoke_count: F32 = 12

// Everything that's behind the beads.
pub fn backdrop(at: Vec2, stage: Stage) -> Rgb {
  if at.length() < wall + 1 { return back_plate(at, stage) }
  night * (1 - 0.6 * smoothstep(189, 160, at.length()))
}

// The plate was turned on a lathe, so it has fine rings, and two wedges of it catch the lamp. Its
// engraved spokes show that the drum is turning.
fn back_plate(at: Vec2, stage: Stage) -> Rgb {
  radius = at.length()
  sheen = abs(at.normalize_or_zero().dot(vec2(0.56, 0.83))).powi(8)
  grain = 0.7 + 0.6 * noise(vec2(radius * 1.3, 0.5))
  from_spoke =
    abs(fract(stage.bearing_on_drum(at) * spoke_count) - 0.5) * tau / spoke_count * radius
  from_circle = abs(fract(radius / 50 + 0.5) - 0.5) * 50
  engraving = coverage(min(from_spoke, from_circle) - 0.15, stage.pixel_size)
  shadow = exp(((at - vec2(5, 8)).length() - wall) / 9)
  (steel * (0.8 + 1.5 * sheen * grain) + brass * (0.035 * engraving)) / (1 + 2 * shadow)
}

// The rim is drawn over the beads.
pub fn rim(at: Vec2, stage: Stage) -> Rgba {
  middle = wall + rim_width / 2
  (across, outward) = (at.length() - middle, at.normalize_or_zero())
  bevel = (across * 2 / rim_width).clamp(-1, 1).powi(5) * 0.8
  sheen = 0.45 + 0.5 * abs(outward.dot(vec2(0.56, 0.83))).powi(6)
  band = shade(brass * (sheen + 0.1 * noise(vec2(across * 3, 0.5))), outward * bevel, 0.5)

  along = (fract(stage.bearing_on_drum(at) * rivet_count) - 0.5) * tau / rivet_count * middle
  from_rivet = outward * across + outward.perpendicular() * along
  socket = 0.35 + 0.65 * smoothstep(1.2, 2, from_rivet.length())
  (band * socket).mix(
    shade(brass, from_rivet / 1.4, 0.8),
    coverage(from_rivet.length() - 1.3, stage.pixel_size),
  ).with_alpha(coverage(abs(across) - rim_width / 2, stage.pixel_size))
}
