// The ring around the drum. Its outer arc is a gauge of the whole mixing score. Inside that, a bar
// for each wedge turns with the drum, and shows how well that wedge is mixed.
import gpu
import graphics { Fragment, RenderPass }
import math { tau }
import shading { Quad, Rgb, Rgba, Vec2, abs, direction, exp, fract, mix, smoothstep, srgb, white }
import ../rules/mixing { Percent, Reading, wedge_count }
import ./light { coverage }
import ./stage { Stage, bearing }

const sorted_color = srgb(0xff5a5f)
const halfway_color = srgb(0xffc861)
const blended_color = srgb(0x3fe6b4)
const unlit_color = srgb(0x262d3a)

const gauge_radius: F32 = 179
const gauge_half_width: F32 = 1.9

// The gauge leaves a gap at the bottom, where the page prints the score. These are parts of a turn.
const gauge_span: F32 = 0.86
const gauge_start: F32 = 0.25 + (1 - gauge_span) / 2

const bar_base: F32 = 162
const longest_bar: F32 = 9
const bar_half_width: F32 = 1.5

// `level` is a score from 0.0 to 1.0, and `lit` fades to 0.0 where there's no score.
data Lamp { level: F32 = 0, lit: F32 = 0 }
data Bar { outward: Vec2, lamp: Lamp }

pub type Ring { gauge: Lamp, bars: List<Lamp> }

pub fn Ring.new() -> Ring {
  Ring { gauge: Lamp {}, bars: List.filled(wedge_count, Lamp {}) }
}

// Readings come only a few times a second, so the ring glides toward the latest.
pub fn Ring.follow(edit self, reading: Reading, seconds: F64) {
  share = F32(1.0 - (-10.0 * seconds).exp())
  @gauge.follow(reading.overall, share)
  for i, score in reading.wedges { @bars[i].follow(score, share) }
}

fn Lamp.follow(edit self, score: Percent?, share: F32) {
  // A lamp that's dim takes its level at once, so it doesn't pass through the colors of other
  // scores.
  if score is some(percent) { @level = mix(F32(percent) / 100, @level, (1 - share) * @lit) }
  @lit = mix(@lit, if score is none { 0 } else { 1 }, share)
}

pub fn Ring.draw(self, edit pass: RenderPass, stage: Stage) {
  gauge = @gauge
  pass.fill_with_alpha(:premultiplied, pixel => gauge_at(pixel.position_2d(), gauge, stage))

  bars = List.filled_by(wedge_count, i => Bar {
    outward: direction(((F32(i) + 0.5) / F32(wedge_count) + stage.turned) * tau),
    lamp: @bars[i],
  })

  pass.draw_quads(
    gpu.Buffer.of(bars),
    :alpha,
    bar => Quad.stroke(bar.outward * bar_base, bar.outward * (bar_base + longest_bar), 3),
    (pixel, bar) => bar.color_at(pixel.position_2d(), stage),
  )
}

fn Lamp.color(self) -> Rgb {
  color = sorted_color
    .mix(halfway_color, smoothstep(0.35, 0.62, @level))
    .mix(blended_color, smoothstep(0.66, 0.8, @level))
  unlit_color.mix(color, @lit)
}

fn Bar.color_at(self, at: Vec2, stage: Stage) -> Rgba {
  nearest =
    @outward * at.dot(@outward).clamp(bar_base, bar_base + longest_bar * @lamp.level * @lamp.lit)
  @lamp.color()
    .with_alpha(0.8 * coverage((at - nearest).length() - bar_half_width, stage.pixel_size))
}

fn gauge_at(at: Vec2, lamp: Lamp, stage: Stage) -> Rgba {
  if abs(at.length() - gauge_radius) > 11 { return shading.transparent }

  along = (fract(bearing(at) - 0.25) + 0.25 - gauge_start) / gauge_span
  from_track = (at - on_gauge(along.clamp(0, 1))).length()
  from_lit = (at - on_gauge(along.clamp(0, lamp.level))).length()
  from_tip = (at - on_gauge(lamp.level)).length()

  lit = coverage(min(from_lit - gauge_half_width, from_tip - 3.2), stage.pixel_size)
  track = coverage(from_track - gauge_half_width, stage.pixel_size)
  glow = 0.25 * exp(-0.7 * from_lit)
  color = lamp.color().mix(white, lamp.lit * coverage(from_tip - 1.8, stage.pixel_size))
  (unlit_color.opaque() * track).mix(color.opaque(), max(lit, glow))
}

fn on_gauge(level: F32) -> Vec2 {
  direction((gauge_start + level * gauge_span) * tau) * gauge_radius
}
