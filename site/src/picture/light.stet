// One lamp, above and to the left, lights everything in the picture.
import shading { Rgb, Vec2, Vec3, rgb, saturate, smoothstep, sqrt, vec3 }

pub const brass = rgb(0.62, 0.38, 0.13)

const toward_lamp = vec3(-0.42, -0.62, 0.66)
const toward_highlight = (toward_lamp + vec3(0, 0, 1)).normalize_or_zero()
const lamp = rgb(1, 0.95, 0.86)
const room = rgb(0.2, 0.22, 0.28)

// The color of a rounded surface. `slope` is zero where it faces the viewer, and is 1.0 long at its
// outline.
pub fn shade(color: Rgb, slope: Vec2, gloss: F32) -> Rgb {
  normal = Vec3.of(slope, sqrt(saturate(1 - slope.length_squared())))
  highlight = saturate(normal.dot(toward_highlight)).powi(28)
  color * (room + lamp * saturate(normal.dot(toward_lamp))) + lamp * (highlight * gloss)
}

// How much of a pixel a shape covers, given how far outside the shape the pixel's center is.
pub fn coverage(outside: F32, pixel_size: F32) -> F32 {
  smoothstep(0.7, -0.7, outside / pixel_size)
}
