// The choice of colors.
import ../picture/palettes { Palette }

pub var palette = Palette.saffron

// Choosing stripes dyes the beads afresh, even if they were striped already.
pub var times_dyed = 0

fn choose(chosen: Palette) {
  @palette = chosen
  if chosen == :stripes { @times_dyed += 1 }
}

pub view Controls() {
  <section>
    <header><h2>"Colors"</h2><span>{@palette.title}</span></header>
    <div class="swatches">
      for choice in Palette.all {
        <button
          class="plain swatch-{choice.name}"
          aria-label={choice.title}
          data-tip={choice.title}
          aria-pressed={choice == @palette}
          on.click={choose(choice)}
        ></button>
      }
    </div>
  </section>
}
