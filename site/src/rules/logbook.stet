// How the score has gone since the drum was filled.
import ./mixing { Percent }

pub const blended_percent = 75
pub const scores_kept = 600

// `streak` is the number of turns earned since the beads were last less than blended.
pub type Logbook {
  pub readonly scores: List<Percent> = [],
  pub readonly turns: F64 = 0.0,
  pub readonly streak: F64 = 0.0,
  pub readonly best_streak: F64 = 0.0,
}

pub fn Logbook.new() -> Logbook { Logbook {} }

// `turned` is how far the drum has gone since the last entry, in turns either way, and `earned` is
// how much of that counts toward a streak.
pub fn Logbook.record(edit self, score: Percent, turned: F64, earned: F64) {
  @scores.push(score)
  if @scores.size > scores_kept { _ = @scores.remove(0) }

  @turns += turned
  if score < blended_percent {
    @end_streak()
  } else if earned > 0.0 {
    @streak += earned
    @best_streak = max(@best_streak, @streak)
  }
}

pub fn Logbook.end_streak(edit self) { @streak = 0.0 }

test "a streak ends when the score drops, and the best one is kept" {
  var book = Logbook()
  for score in [90, 75, 74, 80] { book.record(score, 0.5, 0.5) }
  expect (book.turns, book.streak, book.best_streak) == (2.0, 0.5, 1.0)
}

test "turns that earn nothing count in the total and the chart, and only a low score ends a streak" {
  var book = Logbook()
  book.record(90, 0.5, 0.5)
  book.record(80, 2.0, 0.0)
  expect (book.turns, book.streak, book.best_streak) == (2.5, 0.5, 0.5)
  book.record(74, 2.0, 0.0)
  expect (book.turns, book.streak, book.best_streak) == (4.5, 0.0, 0.5)
  expect book.scores == [90, 80, 74]
}

test "the oldest scores are dropped" {
  var book = Logbook()
  book.record(99, 0.0, 0.0)
  for _ in 0..scores_kept { book.record(40, 0.0, 0.0) }
  expect book.scores.size == scores_kept and not book.scores.has(99)
}
