// The page: it passes the panel's settings to the machine, and draws it on each frame.
import browser
import gpu
import graphics
import site
import ./engine { Report }
import ./machine { Machine }
import ./panel/hopper
import ./panel/motor
import ./panel/score { Score }
import ./rules/flow { step_seconds }

const config = site.Config { wasm: ["site/src/engine"] }

var screen: HTMLCanvasElement? = none
var has_gpu: Bool? = none
var report = Report {}

// A browser may take its GPU away, as after a long sleep, and then have none for a while.
task find_gpu {
  loop {
    @has_gpu = await gpu.start()
    if @has_gpu == true {
      await gpu.lost()
      @has_gpu = none
    }

    await sleep(2s)
  }
}

// The beads are kept on the CPU, so they only pause while there's no GPU.
task play {
  var drum = Machine(hopper.batch)
  var last_frame = await Window.next_frame(), unspent = step_seconds / 4.0
  loop {
    now = await Window.next_frame()

    // The gap is limited, so a computer that can't keep up runs in slow motion.
    unspent = min(unspent + (now - last_frame) / 1000.0, 2.25 * step_seconds)
    last_frame = now
    canvas = @screen else continue
    if @has_gpu != true { continue }

    drum.load(hopper.batch)
    while unspent >= step_seconds {
      drum.beat(motor.pace, motor.spin)
      unspent -= step_seconds
    }

    @report = drum.report
    graphics.resize_to_display(canvas)
    drum.draw(canvas)
  }
}

view Page() {
  <main class="dark">
    <div class="stage">
      <canvas
        role="img"
        aria-label="A turning drum of large and small beads."
        on.mount={@screen = element}
      ></canvas>
      if @has_gpu == true { <Score percent={@report.mixing.overall}/> }
      if @has_gpu == false { <p class="no-gpu" role="alert">"This page needs WebGPU."</p> }
    </div>
    <aside>
      <hgroup>
        <h1>"The Drum That Unmixes"</h1>
        <p>"Tumbling sorts these beads by size. Can you keep them blended?"</p>
      </hgroup>
      <motor.Controls/>
      <hopper.Controls census={@report.census}/>
    </aside>
  </main>
}
