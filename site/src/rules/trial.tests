// A trial that has run its five turns, with a score for each twentieth.
pub fn trial_of(score_at: fn(Int) -> Percent?) -> Trial {
  var run = Trial(1.0, score_at(0))
  for index in 1..=100 { run.follow(0.050001, false, () => score_at(index)) }
  run
}

pub fn jammed_trial(turns: F64) -> Trial {
  var run = Trial(1.0, 100)
  run.follow(turns, true, () => 100)
  run
}

test "a score is taken at the start, and at the step that completes each twentieth of a turn" {
  var run = Trial(1.0, 7), steps = 0, scored_at = List<Int>()
  while not run.is_over() {
    expect run.outcome(true) is none
    steps += 1
    run.follow(1.0 / 256.0, false, () => {
      scored_at.push(steps)
      50
    })
  }

  expect scored_at[..5] == [13, 26, 39, 52, 64] and scored_at.size == 100
  expect steps == 5 * 256 and run.scores[..2] == [7, 50]
}

test "the result is the average of the last 20 scores, rounded down, with their lowest and highest" {
  // The scores from 81 to 100 average 90.5.
  expect trial_of(index => index).outcome(true)
    == :finished(Figures { average: 90, lowest: 81, highest: 100, crossing: 75 })
  expect trial_of(index => 100 - index).outcome(false)
    == :finished(Figures { average: 9, lowest: 0, highest: 19, crossing: 26 })
}

test "a moment with no score counts as 0" {
  run = trial_of(index => if index % 100 == 0 { none } else { 80 })
  expect run.outcome(false)
    == :finished(Figures { average: 76, lowest: 0, highest: 80, crossing: 0 })
}

test "exactly 75% is blended" {
  (score, is_layered, crossing) =
    each<(Percent, Bool, Int?)>((75, true, 0), (75, false, none), (74, true, none), (74, false, 0))
  expect trial_of(_ => score).outcome(is_layered) is some(:finished(figures))
    and figures.crossing == crossing
}

test "a jam ends a trial with no result, even at its last step" {
  expect jammed_trial(0.02).outcome(false) == :jammed(0.02)

  var run = Trial(1.0, 100)
  for step in 1..=5 * 256 { run.follow(1.0 / 256.0, step == 5 * 256, () => 100) }
  expect run.scores.size == 101 and run.outcome(false) == :jammed(5.0)
}
