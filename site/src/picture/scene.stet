// Draws the whole picture, from back to front.
import browser
import gpu
import graphics
import shading { black }
import ../engine { Snapshot }
import ../rules/paddles { Paddle }
import ./glass
import ./housing
import ./palettes { Palette }
import ./ring { Ring }
import ./rods
import ./stage { Stage }

// What the picture takes from the panel and the pointer.
pub data Choices { palette: Palette, paddles: List<Paddle>, preview: List<Paddle> }

pub fn draw(canvas: HTMLCanvasElement, snapshot: Snapshot, ring: Ring, choices: Choices) {
  frame = graphics.Frame.new(canvas)
  stage = Stage(F64(frame.width), F64(frame.height), snapshot.angle)
  paint = choices.palette.paint()
  frame.render_to_screen(black, (edit pass) => {
    pass.camera = stage.camera
    pass.fill(pixel => housing.backdrop(pixel.position_2d(), stage))
    pass.draw_quads(
      gpu.Buffer.of(snapshot.beads),
      :alpha,
      bead => glass.quad(bead, stage),
      (pixel, bead) => glass.color_at(pixel.position_2d(), bead, paint.color_of(bead), stage),
    )
    rods.draw(edit pass, choices.paddles, stage)
    rods.draw_preview(edit pass, choices.preview, stage)
    pass.fill_with_alpha(:alpha, pixel => housing.rim(pixel.position_2d(), stage))
    ring.draw(edit pass, stage)
  })
}
