// The mixing score, in words and as a chart.
import ../rules/logbook { Summary, blended_percent, scores_kept }
import ../rules/mixing { Percent }

fn verdict(percent: Percent) -> Str {
  if percent >= blended_percent { "Blended" } else if percent >= 60 { "Streaky" } else { "Sorted" }
}

expect [59, 60, 74, 75].map(percent => verdict(percent))
  == ["Sorted", "Streaky", "Streaky", "Blended"]

pub view Score(percent: Percent?, is_jammed: Bool) {
  if is_jammed {
    <p class="alert warning jam-notice" role="alert">
      "The beads have no room to slide. Lower the Fill, or use fewer paddles."
    </p>
  }
  <p class="score">
    if percent is some(known) {
      <strong>"{known}% mixed"</strong>
      <span>
        {if is_jammed { "Jammed" } else { verdict(known) }}
      </span>
    } else {
      <span>"Nothing to mix"</span>
    }
  </p>
}

// The chart is a unit wide for each score, and a unit high for each percent.
fn line_through(scores: [Percent]) -> Text {
  List.filled_by(scores.size, i => "{i},{100 - scores[i]}").join(" ")
}

expect line_through([100, 30]) == "0,0 1,70"

pub view Chart(summary: Summary) {
  live line = line_through(summary.scores)

  <section>
    <header><h2>"Mixing"</h2><span>"{summary.turns.to_fixed(1)} turns"</span></header>
    <svg
      class="chart"
      viewBox="0 -4 {scores_kept} 104"
      preserveAspectRatio="none"
      role="img"
      aria-label="The mixing score over the last two minutes"
    >
      <polygon points="0,100 {@line} {max(summary.scores.size - 1, 0)},100"/>
      <line x1="0" x2={scores_kept} y1={100 - blended_percent} y2={100 - blended_percent}/>
      <polyline points={@line}/>
    </svg>
    <p>
      "Held at {blended_percent}% or more for {summary.streak.to_fixed(1)} turns. "
      "Best: {summary.best_streak.to_fixed(1)}."
    </p>
  </section>
}
