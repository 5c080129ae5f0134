// What the drum is filled with.
import icons { Icon }
import ../engine { Census }
import ../rules/batch { Batch, Purpose }
import ../rules/filling { FillPercent, Recipe, SharePercent }
import ../rules/standings { Setup }
import ../rules/trial { trial_seed }
import ./slider { Slider }
import ./workshop

var fill: FillPercent = 55
var small: SharePercent = 45

// The latest refill that was asked for. The machine loads it on its next beat.
pub var batch = Batch { recipe: Recipe { fill: @fill, small: @small }, seed: 1 }

pub fn recipe(is_layered: Bool) -> Recipe { Recipe { fill: @fill, small: @small, is_layered } }

// Each refill has a new seed, so the same recipe is shuffled differently each time.
fn refill(is_layered: Bool = false) {
  next = @batch.number + 1
  @batch = Batch { recipe: recipe(is_layered), seed: next, paddles: workshop.fitted, number: next }
}

// The beads as a trial begins. Nothing changes until they're loaded.
pub fn batch_for(setup: Setup, purpose: Purpose) -> Batch {
  Batch {
    recipe: setup.recipe,
    seed: trial_seed,
    paddles: setup.paddles(),
    purpose,
    number: @batch.number + 1,
  }
}

pub fn load(next: Batch) {
  (@fill, @small, @batch) = (next.recipe.fill, next.recipe.small, next)
}

pub fn fill_with(chosen: Recipe) {
  (@fill, @small) = (chosen.fill, chosen.small)
  refill(is_layered: chosen.is_layered)
}

fn in_percent(share: Int) -> Text { "{share}%" }

pub view Controls(census: Census) {
  <section>
    <header>
      <h2>"Beads"</h2>
      <span class="census">
        "{census.small.with_commas()} small, {census.large.with_commas()} large"
      </span>
    </header>
    <Slider
      title="Fill"
      aria-label="Fill"
      min="10"
      max="85"
      setting={@fill}
      words={in_percent}
      on.input={@fill = value}
      on.change={refill()}
    />
    <Slider
      title="Small"
      aria-label="Small beads' share"
      min="10"
      max="90"
      step="5"
      setting={@small}
      words={in_percent}
      on.input={@small = value}
      on.change={refill()}
    />
    <div class="buttons">
      <button on.click={refill()}><Icon name={icons.shuffle}/>"Refill blended"</button>
      <button on.click={refill(is_layered: true)}>
        <Icon name={icons.layers}/>"Refill in layers"
      </button>
    </div>
  </section>
}
