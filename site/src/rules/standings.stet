// The trials that have ended, and which of them lead.
import ./drive { Drive }
import ./filling { Recipe }
import ./mixing { Percent }
import ./paddles { Paddle, in_fixed_order }
import ./trial { Outcome, Trial }

const rows_kept = 10

// All that a trial's figures depend on. The paddles are in their sets, as they were drawn.
pub data Setup { sets: List<List<Paddle>>, recipe: Recipe, drive: Drive }

pub fn Setup.paddles(self) -> List<Paddle> { in_fixed_order(@sets.flat_map(set => set)) }

pub data Row { key number: Int, setup: Setup, scores: List<Percent>, outcome: Outcome }

// A recipe is a Fill, a Small and a start, so rows with the same one are rivals.
pub fn Row.is_for(self, recipe: Recipe) -> Bool { @setup.recipe == recipe }

fn Row.average(self) -> Int? {
  if @outcome is :finished(figures) { figures.average } else { none }
}

// The rows are newest first. `count` is how many there have ever been.
pub type Standings { pub readonly rows: List<Row> = [], pub readonly count: Int = 0 }
  claim @rows.size <= 10
  // No number is used twice.
  claim @count >= 0 and every row in @rows { 1 <= row.number <= @count }
  claim every older in 0..@rows.size {
    every newer in 0..older { @rows[newer].number > @rows[older].number }
  }

pub fn Standings.new() -> Standings { Standings {} }

pub fn Standings.row(self, number: Int) -> read Row? {
  @rows.first_where(row => row.number == number)
}

pub fn Standings.add(edit self, setup: Setup, ended: Trial) {
  require ended.is_over()
  spec before = old @rows

  // The new row is first, with the next number and the trial's own figures.
  claim @count == old @count + 1 and @rows.size == min(before.size + 1, 10)
  claim @rows[0].number == @count and identical(@rows[0].setup, setup)
  claim identical(@rows[0].scores, ended.scores)
  claim identical(some(@rows[0].outcome), ended.outcome(setup.recipe.is_layered))

  // No other row changes. Of eleven, the oldest that isn't a Leader goes.
  claim if before.size < 10 { identical(@rows[1..], before) }
  claim if before.size == 10 {
    any gone in 0..10 {
      identical(@rows[1..], before[..gone] + before[gone + 1..])
        and not leads(before[gone], [@rows[0]] + before)
        and every older in gone + 1..10 { leads(before[older], [@rows[0]] + before) }
    }
  }

  outcome = ended.outcome(setup.recipe.is_layered) else panic("the trial is over")
  @count += 1
  newest = Row { number: @count, setup, scores: ended.scores, outcome }
  if @rows.size == rows_kept {
    all = [newest] + @rows
    oldest = @rows.find_last_where(row => not is_leader(row, all))
      else panic("each Leader has a rival that isn't one")
    _ = @rows.remove(oldest)
  }

  @rows.insert(0, newest)
}

// It has a rival with a result, and it beats each one, or ties with it and came first.
spec fn leads(row: Row, all: [Row]) -> Bool {
  row.outcome is :finished(own)
    and (any other in all { are_rivals(row, other) and other.outcome is :finished(_) })
    and every other in all {
      if are_rivals(row, other) and other.outcome is :finished(theirs) {
        own.average > theirs.average
          or (own.average == theirs.average and row.number < other.number)
      }
    }
}

spec fn are_rivals(a: Row, b: Row) -> Bool {
  (one, other) = (a.setup.recipe, b.setup.recipe)
  a.number != b.number
    and one.fill == other.fill
    and one.small == other.small
    and one.is_layered == other.is_layered
}

pub fn is_leader(row: Row, all: [Row]) -> Bool {
  claim result == leads(row, all)

  // A drum that mixed nothing because it was stuck never looks like the best design.
  claim if row.outcome is :jammed(_) { not result }

  own = row.average() else return false
  var has_rival = false
  for other in all {
    if other.number == row.number or not other.is_for(row.setup.recipe) { continue }
    theirs = other.average() else continue
    if theirs > own or (theirs == own and other.number < row.number) { return false }
    has_rival = true
  }

  has_rival
}

pub proof fn rivals_have_one_leader(a: Row, b: Row, all: [Row]) {
  require (any row in all { identical(row, a) }) and any row in all { identical(row, b) }

  claim if are_rivals(a, b) { not (is_leader(a, all) and is_leader(b, all)) }
}
