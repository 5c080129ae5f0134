// The ways to color the beads. Nothing in rules/ knows about them.
import shading { Rgb, smoothstep, srgb, step }
import ../engine { BeadView }

pub table Palette | title: Str               | small: u32 | large: u32 {
  saffron         | "Saffron and lapis"      | 0xffb52e   | 0x2458c4
  pepper          | "Sesame and pink pepper" | 0xffe6bd   | 0xc21f45
  blossom         | "Blossom and jade"       | 0xff9fc0   | 0x0f8068
  pearl           | "All alike"              | 0xd8d2c8   | 0xd8d2c8
  stripes         | "Dyed in stripes"        | 0          | 0
  motion          | "The sliding layer"      | 0x5a6680   | 0x39435a
}

// A palette, in the form that a shader needs.
pub type Paint { palette: Palette, small: Rgb, large: Rgb }

pub fn Palette.paint(self) -> Paint {
  Paint { palette: self, small: srgb(@small), large: srgb(@large) }
}

pub fn Paint.color_of(self, bead: BeadView) -> Rgb {
  by_size = if bead.radius > 1.5 { @large } else { @small }
  color = match @palette {
    :stripes => stripe_color(bead.dye)
    :motion if bead.speed > 0 => heat_color(bead.speed)
    else => by_size
  }

  color * (0.75 + 0.5 * bead.tone)
}

const dyes = [srgb(0x8a4be0), srgb(0xf0416c), srgb(0xffb52e), srgb(0x2fd0a0), srgb(0x2f7cf0)]

fn stripe_color(dye: F32) -> Rgb {
  var color = dyes[0]
  for i in 1..dyes.size {
    color = color.mix(dyes[i], step(F32(i) / F32(dyes.size), dye))
  }

  color
}

const ember = srgb(0x962a48)
const flame = srgb(0xff7a22)
const spark = srgb(0xfff0b8)

fn heat_color(speed: F32) -> Rgb {
  ember.mix(flame, smoothstep(5, 80, speed)).mix(spark, smoothstep(80, 240, speed))
}
