// The paddles that have been fitted, and the one that's being drawn. Only this file changes them.
// A batch, a trial's setup and the machine each keep a copy.
import icons { Icon }
import extra/undo
import ../rules/beads { Point }
import ../rules/paddles { Paddle, most_paddles }
import ./slider { Slider }

type Copies = Int where 1 <= it <= 8

// A set is a paddle and its copies. Every change to the sets goes through the history, so that
// nothing that was drawn is lost for good.
pub var sets: List<List<Paddle>> = []
var history = undo.History<List<List<Paddle>>>.new()

var sketch: Paddle? = none
var copies: Copies = 4

// These are in the order that they were drawn in.
pub live fitted = @sets.flat_map(set => set)
pub live sketched: List<Paddle> = @sketch?.repeated(@copies) else []

// The paddles that a press here would start.
pub fn preview(at: Point) -> List<Paddle> { Paddle(at).repeated(@copies) }

pub fn begin(at: Point) { @sketch = Paddle(at) }

pub fn extend_to(at: Point) {
  if edit @sketch is some(paddle) { paddle.extend_to(at) }
}

pub fn cancel() { @sketch = none }

// A tap on the rim leaves one peg in the wall, which isn't worth keeping.
pub fn finish() {
  if @sketch.take() is some(paddle) and paddle.pegs.size > 1 { fit(paddle.repeated(@copies)) }
}

// If the drum is full of paddles, the oldest make room.
fn fit(set: List<Paddle>) {
  @history.change(edit @sets, (edit all) => {
    all.push(set)
    while all.sum(kept => kept.size) > most_paddles { _ = all.remove(0) }
  })
}

pub fn fit_only(set: List<Paddle>) {
  fit_sets(if set.is_empty() { [] } else { [set] })
}

pub fn fit_sets(wanted: List<List<Paddle>>) {
  @history.change(edit @sets, (edit all) => { all = wanted })
}

fn in_digits(count: Int) -> Text { "{count}" }

pub view Controls() {
  <section>
    <header>
      <h2>"Paddles"</h2>
      <span class="fitted">
        if @fitted.is_empty() { "None yet" } else { "{@fitted.size} fitted" }
      </span>
    </header>
    <Slider
      title="Copies"
      aria-label="Copies"
      min="1"
      max="8"
      setting={@copies}
      words={in_digits}
      on.input={@copies = value}
    />
    <div class="buttons">
      <button on.click={fit_only(paddles.fins())}>"Fins"</button>
      <button on.click={fit_only(paddles.scoops())}>"Scoops"</button>
      <button disabled={not @history.can_undo()} on.click={@history.undo(edit @sets)}>
        <Icon name={icons.undo_2}/>"Undo"
      </button>
      <button disabled={@sets.is_empty()} on.click={fit_only([])}>
        <Icon name={icons.eraser}/>"Clear"
      </button>
    </div>
  </section>
}
