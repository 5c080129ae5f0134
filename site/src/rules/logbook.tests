fn Logbook.turn_to(edit self, score: Percent, turns: F64, is_jammed: Bool = false) {
  @add_turns(turns, is_jammed)
  @add_score(score, is_paused: false)
}

// The total of turns, Held and Best.
fn Logbook.figures(self) -> (F64, F64, F64) {
  (@summary.turns, @summary.streak, @summary.best_streak)
}

test "a streak ends when the score drops, and the best one is kept" {
  var book = Logbook()
  for score in [90, 75, 74, 80] { book.turn_to(score, 0.5) }
  expect book.figures() == (2.0, 0.5, 1.0)
}

test "turns that earn nothing count in the total and the chart, and only a low score ends a streak" {
  var book = Logbook()
  book.turn_to(90, 0.5)
  book.turn_to(80, 2.0, is_jammed: true)
  expect book.figures() == (2.5, 0.5, 0.5)
  book.turn_to(74, 2.0, is_jammed: true)
  expect book.figures() == (4.5, 0.0, 0.5)
  expect book.summary.scores == [90, 80, 74]
}

test "the turns before a pause wait for its end, and only count toward Held if no score was low" {
  (in_pause, paused, resumed) = each<(Percent, F64, F64)>((75, 0.5, 1.75), (74, 0.0, 1.0))
  var book = Logbook()
  book.turn_to(90, 0.5)
  book.add_turns(0.25, is_jammed: false)
  book.add_score(in_pause, is_paused: true)
  expect book.figures() == (0.5, paused, 0.5) and book.summary.scores == [90]
  book.turn_to(80, 1.0)
  expect book.figures() == (1.75, resumed, resumed)
}

test "the oldest scores are dropped" {
  var book = Logbook()
  book.turn_to(99, 0.0)
  for _ in 0..scores_kept { book.turn_to(40, 0.0) }
  expect book.summary.scores.size == scores_kept and not book.summary.scores.has(99)
}
