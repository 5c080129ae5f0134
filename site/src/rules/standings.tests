import ./trial { jammed_trial, trial_of }

// The first is the rival of none of the others, each of which differs from it in one way.
const recipes = [
  Recipe { fill: 35, small: 45 },
  Recipe { fill: 36, small: 45 },
  Recipe { fill: 35, small: 50 },
  Recipe { fill: 35, small: 45, is_layered: true },
]

// Each trial has a speed of its own, which doesn't count in who its rivals are.
fn add(edit to: Standings, recipe: Int, average: Percent?) {
  drive = Drive { notch: 1 + to.count % 15, is_reversed: to.count % 2 == 0 }
  run = if average is some(score) { trial_of(_ => score) } else { jammed_trial(0.02) }
  to.add(Setup { sets: [], recipe: recipes[recipe], drive }, run)
}

fn numbers(of: Standings) -> List<Int> { of.rows.map(row => row.number) }

fn leaders(of: Standings) -> List<Int> {
  of.rows.filter(row => is_leader(row, of.rows)).map(row => row.number)
}

test "a Leader needs a rival with a result, and the earlier wins a tie" {
  var list = Standings()
  for recipe in 0..4 { add(edit list, recipe, 50) }
  add(edit list, 0, none)
  expect leaders(list) == []
  add(edit list, 0, 50)
  expect leaders(list) == [1]
  add(edit list, 0, 51)
  add(edit list, 3, 0)
  expect leaders(list) == [7, 4]
}

test "of eleven equal trials, the first stays as Leader and the second goes" {
  var list = Standings()
  for _ in 0..11 { add(edit list, 0, 60) }
  expect numbers(list) == [11, 10, 9, 8, 7, 6, 5, 4, 3, 1] and leaders(list) == [1]
}

test "the eleventh row counts in who is a Leader, before one goes" {
  var list = Standings()
  for recipe in [0, 1, 1, 1, 1, 1, 1, 1, 1, 1] { add(edit list, recipe, 60) }

  // Row 1 stays only if the new row makes it a Leader.
  (recipe, average, gone) = each((0, 10, 3), (1, 90, 1))
  add(edit list, recipe, average)
  expect list.rows.size == 10 and list.row(gone) is none
}

// With so few recipes and results, there are many rivals and ties.
type RecipeIndex = Int where 0 <= it < 4
type Mark = Int where 0 <= it <= 2
data Entry { number: Int, recipe: Int, mark: Int? }

fn leaders_by_sorting(entries: [Entry]) -> List<Int> {
  var found = List<Int>()
  for recipe in 0..4 {
    ranked = entries
      .filter(entry => entry.recipe == recipe and entry.mark is not none)
      .sorted_by(entry => (-(entry.mark else 0), entry.number))
    if ranked.size >= 2 { found.push(ranked[0].number) }
  }

  found.sorted().reversed()
}

test "the list agrees with a plain model" (trials: List<(RecipeIndex, Mark?)>) {
  var list = Standings(), model = List<Entry>()

  // They're run three times over, so that the list fills up.
  for index, (recipe, mark) in trials + trials + trials {
    add(edit list, recipe, mark.map(known => Percent(known)))
    model.push(Entry { number: index + 1, recipe, mark: mark.map(known => Int(known)) })
    if model.size == 11 {
      kept = leaders_by_sorting(model)
      _ = model.remove(model.find_where(entry => not kept.has(entry.number)) else panic("all lead"))
    }

    expect numbers(list) == model.map(entry => entry.number).reversed()
    expect leaders(list) == leaders_by_sorting(model)
  }
}
