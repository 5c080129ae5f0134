// The page: it passes the panel's settings to the machine, and draws it on each frame.
import browser
import gpu
import graphics
import site
import widgets/tooltips
import ./engine { Report }
import ./machine { Machine }
import ./panel/colors
import ./panel/curves { Curves }
import ./panel/experiments
import ./panel/hand
import ./panel/hopper
import ./panel/motor
import ./panel/results { Results }
import ./panel/score { Chart, Score }
import ./panel/trials
import ./panel/workshop
import ./picture/ring { Ring }
import ./picture/scene { Choices }
import ./rules/flow { step_seconds }
import ./rules/logbook { Summary }

const config = site.Config { wasm: ["site/src/engine"] }

var screen: HTMLCanvasElement? = none
var has_gpu: Bool? = none
var report = Report {}
var summary = Summary {}
var is_jammed = false
var angle = 0.0

// The picture shows the workshop's paddles as they were drawn, with the newest on top. The beads
// meet the same paddles, but their order changes how a drum runs, so the batch has a say in it.
live paddles_for_beads = hopper.batch.in_order(workshop.fitted)

// A browser may take its GPU away, as after a long sleep, and then have none for a while.
task find_gpu {
  loop {
    @has_gpu = await gpu.start()
    if @has_gpu == true {
      await gpu.lost()
      @has_gpu = none
    }

    await sleep(2s)
  }
}

// Frames come a little early or late. With nothing in hand, those of a 60 Hz screen would fall just
// where a beat is due, and get none or two in turn. A quarter of a step keeps them clear of that,
// and those of a 120 Hz screen too.
const time_in_hand = step_seconds / 4.0

// A frame gets two beats at most, so a computer that can't keep up runs in slow motion. After such
// a frame, the same quarter is left in hand.
const most_time_saved = 2.0 * step_seconds + time_in_hand

// The beads are kept on the CPU, so they only pause while there's no GPU.
task play {
  var drum = Machine(hopper.batch), ring = Ring()
  var last_frame = await Window.next_frame(), unspent = time_in_hand
  loop {
    now = await Window.next_frame()
    unspent = min(unspent + (now - last_frame) / 1000.0, most_time_saved)
    last_frame = now
    canvas = @screen else continue
    if @has_gpu != true { continue }

    while unspent >= step_seconds {
      advance(edit drum)
      ring.follow(drum.report.mixing, step_seconds)
      unspent -= step_seconds
    }

    show(drum, ring, canvas)
  }
}

fn advance(edit drum: Machine) {
  drum.load(hopper.batch)
  drum.fit(@paddles_for_beads)
  drum.rock(motor.rocking)
  drum.dye(colors.times_dyed)
  if hand.pouring(drum.angle()) is some((size, at)) { drum.pour(size, at) }
  if not trials.is_running { drum.drop_trial() }

  // Time stands still while a paddle is drawn, so that it comes out in the shape of the stroke.
  drum.beat(if workshop.sketched.is_empty() { motor.pace } else { 0 }, motor.setting.spin())
  trials.follow(drum.trial)
}

fn show(drum: Machine, ring: Ring, canvas: HTMLCanvasElement) {
  @report = drum.report
  @summary = drum.book.summary
  @is_jammed = drum.is_jammed()
  @angle = drum.angle()
  graphics.resize_to_display(canvas)
  drum.draw(canvas, ring, Choices {
    palette: colors.palette,
    paddles: workshop.fitted + workshop.sketched,
    preview: hand.preview(@angle),
  })
}

view Page() {
  <main class="dark">
    <div class="stage">
      <canvas
        role="application"
        tabindex="0"
        aria-describedby="key-help"
        aria-label="A turning drum of large and small beads. Drag in it to draw a paddle."
        on.mount={@screen = element}
        on.pointerdown={hand.press(event, @angle)}
        on.pointermove={hand.move(event, @angle)}
        on.pointerup={hand.release(event)}
        on.pointercancel={hand.cancel(event)}
        on.pointerleave={hand.leave()}
        on.keydown={hand.press_key(event, @angle)}
        on.blur={hand.lose_focus()}
      ></canvas>
      <hand.KeyGuide/>
      if @has_gpu == true {
        <Score percent={@report.mixing.overall} is_jammed={@is_jammed}/>
      }
      if @has_gpu == false { <p class="no-gpu" role="alert">"This page needs WebGPU."</p> }
    </div>
    <div class="panels">
      <aside>
        <hgroup>
          <h1>"The Drum That Unmixes"</h1>
          <p>"Tumbling sorts these beads by size. Can you keep them blended?"</p>
        </hgroup>
        <experiments.Controls/>
        <Chart summary={@summary}/>
        <motor.Controls/>
        <hand.Controls/>
        <workshop.Controls/>
        <hopper.Controls census={@report.census}/>
        <colors.Controls/>
      </aside>
      <section class="trials" aria-label="Trials">
        <trials.Controls/>
        <Curves/>
        <Results/>
      </section>
    </div>
    <tooltips.Tooltips/>
  </main>
}
