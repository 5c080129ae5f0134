// What the drum is filled with.
import icons { Icon }
import ../engine { Census }
import ../rules/filling { FillPercent, Recipe, SharePercent }
import ../rules/paddles { Paddle, in_fixed_order }
import ../rules/standings { Setup }
import ../rules/trial { trial_seed }
import ./slider { Slider }
import ./workshop

// A trial's batch starts with the drum at rest, and so does one that sets a trial up again.
pub type Purpose = play | trial(spin: F64) | set_up_again

// A batch is laid around the `paddles` that were fitted when it was asked for, even if they change
// before the next frame. Its `number` tells it from an earlier one that was just the same.
pub data Batch {
  recipe: Recipe,
  seed: Int,
  paddles: List<Paddle> = [],
  purpose: Purpose = :play,
  number: Int = 1,
}

var fill: FillPercent = 55
var small: SharePercent = 45

pub var batch = Batch { recipe: Recipe { fill: @fill, small: @small }, seed: 1 }

// The paddles that are fitted. They stay in a trial's order until they change.
pub live fitted = if in_fixed_order(workshop.fitted) == @batch.paddles {
  @batch.paddles
} else {
  workshop.fitted
}

pub fn recipe(is_layered: Bool) -> Recipe { Recipe { fill: @fill, small: @small, is_layered } }

// Each refill has a new seed, so the same recipe is shuffled differently each time.
fn refill(is_layered: Bool = false) {
  next = @batch.number + 1
  @batch = Batch { recipe: recipe(is_layered), seed: next, paddles: workshop.fitted, number: next }
}

// The beads as a trial begins. Nothing changes until they're loaded.
pub fn batch_for(setup: Setup, purpose: Purpose) -> Batch {
  Batch {
    recipe: setup.recipe,
    seed: trial_seed,
    paddles: setup.paddles(),
    purpose,
    number: @batch.number + 1,
  }
}

pub fn load(next: Batch) {
  (@fill, @small, @batch) = (next.recipe.fill, next.recipe.small, next)
}

pub fn fill_with(chosen: Recipe) {
  (@fill, @small) = (chosen.fill, chosen.small)
  refill(is_layered: chosen.is_layered)
}

fn in_percent(share: Int) -> Text { "{share}%" }

pub view Controls(census: Census) {
  <section>
    <header>
      <h2>"Beads"</h2>
      <span class="census">
        "{census.small.with_commas()} small, {census.large.with_commas()} large"
      </span>
    </header>
    <Slider
      title="Fill"
      aria-label="Fill"
      min="10"
      max="85"
      setting={@fill}
      words={in_percent}
      on.input={@fill = value}
      on.change={refill()}
    />
    <Slider
      title="Small"
      aria-label="Small beads' share"
      min="10"
      max="90"
      step="5"
      setting={@small}
      words={in_percent}
      on.input={@small = value}
      on.change={refill()}
    />
    <div class="buttons">
      <button on.click={refill()}><Icon name={icons.shuffle}/>"Refill blended"</button>
      <button on.click={refill(is_layered: true)}>
        <Icon name={icons.layers}/>"Refill in layers"
      </button>
    </div>
  </section>
}
