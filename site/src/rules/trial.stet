// The scores that a trial takes as the drum turns, and the figures that they come to.
import ./logbook { blended_percent }
import ./mixing { Percent }

// Every trial is shuffled by this seed, and no ordinary refill is.
pub const trial_seed = 0

pub const turns_in_trial = 5
pub const scores_per_turn = 20

// The first is taken before the drum has moved.
pub const scores_in_trial = turns_in_trial * scores_per_turn + 1

const scores_in_result = 20

// `spin` is what the motor is set to, in radians a second.
pub type Trial {
  pub readonly spin: F64,
  pub readonly scores: List<Percent>,
  pub readonly turns: F64 = 0.0,
  pub readonly is_jammed: Bool = false,
}
  claim 1 <= @scores.size <= 101

pub fn Trial.new(spin: F64, first_score: Percent?) -> Trial {
  Trial { spin, scores: [first_score else 0] }
}

pub fn Trial.is_over(self) -> Bool { @is_jammed or @scores.size == scores_in_trial }

// How far into a trial the score with this index is taken.
pub fn turns_at(index: Int) -> F64 { F64(index) / F64(scores_per_turn) }

// The drum has taken one more step, of `turned` turns. That's far less than lies between two
// scores.
pub fn Trial.follow(edit self, turned: F64, is_jammed: Bool, take_score: fn() -> Percent?) {
  require not @is_over()
  spec before = old @scores

  // The scores so far are kept, and there's one more once the next twentieth of a turn is done.
  claim @scores.size == before.size + Int(@turns >= F64(before.size) / 20.0)
  claim identical(@scores[..before.size], before)
  claim @is_jammed == is_jammed

  @turns += turned
  @is_jammed = is_jammed
  if @turns >= turns_at(@scores.size) { @scores.push(take_score() else 0) }
}

// `crossing` is the index of the first score that's on the other side of 75% from a trial's start.
pub data Figures { average: Int, lowest: Percent, highest: Percent, crossing: Int? }

pub type Outcome = jammed(turns: F64) | finished(Figures)

// This is none until the trial is over. One that starts in layers is trying to make a blend.
pub fn Trial.outcome(self, is_layered: Bool) -> Outcome? {
  claim (result is none) == (not @is_jammed and @scores.size < 101)
  claim (result is some(:jammed(_))) == @is_jammed
  claim if result is some(:finished(figures)) { are_figures_of(figures, @scores, is_layered) }

  if @is_jammed { return :jammed(@turns) }
  if not @is_over() { return none }

  last = @scores[scores_in_trial - scores_in_result..]
  :finished(Figures {
    average: last.sum() / scores_in_result,
    lowest: last.min() else panic("a result has scores"),
    highest: last.max() else panic("a result has scores"),
    crossing: @scores.find_where(score => (score >= blended_percent) == is_layered),
  })
}

spec fn are_figures_of(figures: Figures, scores: [Percent], is_layered: Bool) -> Bool {
  if scores.size != 101 { return false }
  last = scores[81..]
  20 * figures.average <= last.sum() < 20 * (figures.average + 1)
    and last.has(figures.lowest)
    and last.has(figures.highest)
    and (every score in last { figures.lowest <= score <= figures.highest })
    and is_first_crossing(figures.crossing, scores, is_layered)
}

spec fn is_first_crossing(crossing: Int?, scores: [Percent], is_layered: Bool) -> Bool {
  first = crossing else scores.size
  (crossing is none or 0 <= first < scores.size) and every i, score in scores {
    is_across = if is_layered { score >= 75 } else { score < 75 }
    i > first or is_across == (i == first)
  }
}
