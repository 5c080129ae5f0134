// The page.
import browser
import site
import ./machine
import ./score { Score }

const config = site.Config { wasm: ["site/src/engine"] }

view Page() {
  <main class="dark">
    <div class="stage">
      <canvas
        role="img"
        aria-label="A turning drum of large and small beads."
        on.mount={machine.draw_on(element)}
      ></canvas>
      if machine.has_gpu == true { <Score percent={machine.reading.overall}/> }
      if machine.has_gpu == false { <p class="no-gpu" role="alert">"This page needs WebGPU."</p> }
    </div>
  </main>
}
