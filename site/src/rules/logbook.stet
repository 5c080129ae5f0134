// How the score has gone since the drum was filled. The rules for Held and Best are all here.
import ./mixing { Percent }

pub const blended_percent = 75
pub const scores_kept = 600

// What the page shows, which only changes as a score is taken. `streak` is Held: the number of
// turns earned since the beads were last less than blended.
pub data Summary {
  scores: List<Percent> = [],
  turns: F64 = 0.0,
  streak: F64 = 0.0,
  best_streak: F64 = 0.0,
}

// `turned` is how far the drum has gone since the summary last took in its turns, either way, and
// `earned` is how much of that will count toward a streak.
pub type Logbook {
  pub readonly summary: Summary = Summary {},
  turned: F64 = 0.0,
  pub readonly earned: F64 = 0.0,
}

pub fn Logbook.new() -> Logbook { Logbook {} }

pub fn Logbook.add_turns(edit self, turns: F64, is_jammed: Bool) {
  @turned += turns

  // A jam also drops what was earned since the last score, or Held would grow after it began.
  @earned = if is_jammed { 0.0 } else { @earned + turns }
}

// A low score ends the streak at any time. Nothing else is written down in a pause.
pub fn Logbook.add_score(edit self, score: Percent, is_paused: Bool) {
  if score < blended_percent { (@summary.streak, @earned) = (0.0, 0.0) }
  if is_paused { return }

  @summary.scores.push(score)
  if @summary.scores.size > scores_kept { _ = @summary.scores.remove(0) }

  @summary.turns += @turned
  if @earned > 0.0 {
    @summary.streak += @earned
    @summary.best_streak = max(@summary.best_streak, @summary.streak)
  }

  (@turned, @earned) = (0.0, 0.0)
}

// Held is 0.0, and no turn is left to count toward the next streak.
pub spec fn Logbook.has_no_streak(self) -> Bool { @summary.streak == 0.0 and @earned == 0.0 }

// Nothing has been earned, for now or for later. The streak is kept, unless the score is too low.
pub spec fn Logbook.has_earned_nothing_since(self, before: Logbook, score: Percent) -> Bool {
  identical(@summary.best_streak, before.summary.best_streak)
    and @earned == 0.0
    and (identical(@summary.streak, before.summary.streak)
      or (@summary.streak == 0.0 and score < 75))
}

// The chart, the total of turns and Best are as they were, and so is a blended drum's streak.
pub spec fn Logbook.has_stood_still_since(self, before: Logbook, score: Percent) -> Bool {
  identical(@summary.scores, before.summary.scores)
    and identical(@summary.turns, before.summary.turns)
    and identical(@summary.best_streak, before.summary.best_streak)
    and if score >= 75 {
      identical(@summary.streak, before.summary.streak) and identical(@earned, before.earned)
    }
}
