// A trial's figures, in words.
import ../rules/logbook { blended_percent }
import ../rules/standings { Row }
import ../rules/trial { Figures, turns_at }

pub fn start_title(is_layered: Bool) -> Str {
  if is_layered { "Make a blend" } else { "Keep a blend" }
}

pub fn range_of(figures: Figures) -> Text { "{figures.lowest}% to {figures.highest}%" }

// What happened on the way to a row's end.
pub fn story_of(row: Row) -> Text {
  match row.outcome {
    :jammed(turns) => "Jammed at {turns.to_fixed(2)} turns"
    :finished(figures) => crossing_words(figures.crossing, row.setup.recipe.is_layered)
  }
}

fn crossing_words(crossing: Int?, is_layered: Bool) -> Text {
  index = crossing else return if is_layered { "Never blended" } else { "Held throughout" }
  what = if is_layered { "Blended" } else { "Fell under {blended_percent}%" }
  "{what} at {turns_at(index).to_fixed(2)} turns"
}

test crossing_words {
  none, true  => "Never blended"
  none, false => "Held throughout"
  29, true    => "Blended at 1.45 turns"
  0, false    => "Fell under 75% at 0.00 turns"
}

pub fn announcement(row: Row) -> Text {
  :finished(figures) = row.outcome else return "Trial {row.number} ended. {story_of(row)}."
  "Trial {row.number} ended at {figures.average}% ({range_of(figures)}). {story_of(row)}."
}
