// A batch is one refill of the drum: all that's needed to lay its beads and set it going.
import ./filling { Recipe }
import ./paddles { Paddle, in_fixed_order }

// A trial's batch starts with the drum at rest, and so does one that sets a trial up again.
pub type Purpose = play | trial(spin: F64) | set_up_again

// A batch is laid around a copy of the `paddles` that were fitted when it was asked for, even if
// they change before the next frame. For `play` they're in the order that they were drawn in, and
// otherwise in the fixed order. Its `number` tells it from an earlier one that was just the same.
pub data Batch {
  recipe: Recipe,
  seed: Int,
  paddles: List<Paddle> = [],
  purpose: Purpose = :play,
  number: Int = 1,
}

// The order in which this batch's beads meet the paddles that are fitted now. It's the order that
// they were drawn in, except that a trial's own paddles keep their fixed order for as long as its
// beads are in the drum.
pub fn Batch.in_order(self, drawn: List<Paddle>) -> List<Paddle> {
  if in_fixed_order(drawn) == @paddles { @paddles } else { drawn }
}

test "a trial's own paddles keep their fixed order, and any others are met as they were drawn" {
  (drawn, recipe) = (paddles.fins(), Recipe { fill: 55, small: 45 })
  on_trial = Batch { recipe, seed: 0, paddles: in_fixed_order(drawn), purpose: :trial(1.0) }
  expect on_trial.paddles != drawn and on_trial.in_order(drawn) == on_trial.paddles
  expect on_trial.in_order(drawn[..3]) == drawn[..3]
  expect Batch { recipe, seed: 1, paddles: drawn }.in_order(drawn) == drawn
}
