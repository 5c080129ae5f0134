// The trials that have ended, and which of them lead.
import ./drive { Drive }
import ./filling { Recipe }
import ./mixing { Percent }
import ./paddles { Paddle, in_fixed_order }
import ./trial { Outcome, Trial }

const rows_kept = 10

// All that a trial's figures depend on. The paddles are in their sets, as they were drawn.
pub data Setup { sets: List<List<Paddle>>, recipe: Recipe, drive: Drive }

pub fn Setup.paddles(self) -> List<Paddle> { in_fixed_order(@sets.flat_map(set => set)) }

pub data Row { key number: Int, setup: Setup, scores: List<Percent>, outcome: Outcome }

// A recipe is a Fill, a Small and a start, so rows with the same one are rivals.
pub fn Row.is_for(self, recipe: Recipe) -> Bool { @setup.recipe == recipe }

fn Row.average(self) -> Int? {
  if @outcome is :finished(figures) { figures.average } else { none }
}

// The rows are newest first. `count` is how many there have ever been.
pub type Standings { pub readonly rows: List<Row> = [], pub readonly count: Int = 0 }
  claim @rows.size <= 10
  // No number is used twice.
  claim @count >= 0 and every row in @rows { 1 <= row.number <= @count }
  claim every older in 0..@rows.size {
    every newer in 0..older { @rows[newer].number > @rows[older].number }
  }

pub fn Standings.new() -> Standings { Standings {} }

pub fn Standings.row(self, number: Int) -> read Row? {
  @rows.first_where(row => row.number == number)
}

pub fn Standings.add(edit self, setup: Setup, ended: Trial) {
  require ended.is_over()

  outcome = ended.outcome(setup.recipe.is_layered) else panic("the trial is over")
  @count += 1
  var all = [Row { number: @count, setup, scores: ended.scores, outcome }] + @rows
  if all.size > rows_kept {
    oldest = all.find_last_where(row => not is_leader(row, all))
      else panic("each Leader has a rival that isn't one")
    _ = all.remove(oldest)
  }

  @rows = all
}

pub fn is_leader(row: Row, all: [Row]) -> Bool {
  own = row.average() else return false
  var has_rival = false
  for other in all {
    if other.number == row.number or not other.is_for(row.setup.recipe) { continue }
    theirs = other.average() else continue
    if theirs > own or (theirs == own and other.number < row.number) { return false }
    has_rival = true
  }

  has_rival
}
