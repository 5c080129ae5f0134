// The figures of several trials, pinned so that a change to the code can't move them unnoticed.
// Each is "Keep a blend", on the opening beads at 20 rpm. page_tests/trials.tests pins some others,
// as the page shows them.
import ./rules/paddles { Paddle }
import ./work { scribbled, trial_within, turn_with_scoops }

// The result, its lowest and highest, and the sum of all 101 scores, which would show any change in
// how the beads move. There are none if the trial takes over twice the work of Scoops.
fn figures_with(fitted: [Paddle]) -> (Int, Int, Int, Int)? {
  run = try trial_within(turn_with_scoops * 10, fitted)
  :finished(figures) = try run.outcome(is_layered: false) else return none
  (figures.average, figures.lowest, figures.highest, run.scores.sum())
}

test "a trial's figures stay as they are, bare or with Fins or Scoops" {
  set_time_limit(10m)
  (fitted, figures) = each(
    (List<Paddle>(), (91, 90, 94, 9607)),
    (paddles.fins(), (94, 93, 96, 9684)),
    (paddles.scoops(), (95, 95, 97, 9727)),
  )

  expect figures_with(fitted) == figures
}

test "a trial's figures stay as they are with 24 paddles scribbled in one spot or in eight" {
  set_time_limit(10m)
  (copies, figures) = each((1, (93, 91, 95, 9704)), (8, (95, 95, 97, 9733)))
  expect figures_with(scribbled(copies)) == figures
}
