// Runs the drum: it takes 60 steps a second, and draws on each frame.
import browser
import gpu
import graphics
import ./engine { Engine }
import ./picture/ring { Ring }
import ./picture/scene
import ./rules/filling { Recipe }
import ./rules/flow { step_seconds }
import ./rules/mixing { Reading }

const steps_per_reading = 12

pub var reading = Reading { overall: none, wedges: [] }
var screen: HTMLCanvasElement? = none
pub var has_gpu: Bool? = none

// A browser may take its GPU away, as after a long sleep, and then have none for a while.
task find_gpu {
  loop {
    @has_gpu = await gpu.start()
    if @has_gpu == true {
      await gpu.lost()
      @has_gpu = none
    }

    await sleep(2s)
  }
}

pub fn draw_on(canvas: HTMLCanvasElement) { @screen = canvas }

// The beads are kept on the CPU, so they only pause while there's no GPU.
task play {
  var drum = Engine(Recipe { fill: 56, small: 45 }, 1)
  @reading = drum.measure()
  var ring = Ring(), steps = 0
  var last_frame = await Window.next_frame(), unspent = step_seconds / 4.0
  loop {
    now = await Window.next_frame()

    // The gap is limited, so a computer that can't keep up runs in slow motion.
    unspent = min(unspent + (now - last_frame) / 1000.0, 2.25 * step_seconds)
    last_frame = now
    canvas = @screen else continue
    if @has_gpu != true { continue }

    while unspent >= step_seconds {
      drum.step(0.175)
      unspent -= step_seconds
      steps += 1
      if steps % steps_per_reading == 0 { @reading = drum.measure() }
      ring.follow(@reading, step_seconds)
    }

    graphics.resize_to_display(canvas)
    scene.draw(canvas, drum.snapshot(), ring)
  }
}
