// The two-minute chart, Held and Best.
import test_tabs { BrowserTab, css, wait }
import ../rules/beads { point }
import ./viewer { held_line, is_on, open_drum, point_at, run_for, shown_score, total_turns }

with test_tabs

test "the chart follows the turns and the score, and a refill starts it over" {
  set_time_limit(12m)
  tab = open_drum()
  tab.type("Speed", "12")
  tab.click("Reverse")
  run_for(tab, 1500ms)
  expect tab.is_visible("0.2 turns")
  expect tab.is_visible("Held at 75% or more for 0.2 turns. Best: 0.2.")
  expect tab.attribute(css("polyline"), "points") is some(line)
    and line.ends_with(" 6,{100 - shown_score(tab)}")

  tab.click("Refill in layers")
  run_for(tab, 600ms)
  expect tab.is_visible("0.1 turns")
  expect tab.is_visible("Held at 75% or more for 0.0 turns. Best: 0.0.")
}

// Held and Best, as they're shown.
fn held_and_best(tab: BrowserTab) -> (F64, F64) {
  figures =
    held_line(tab).words().list().filter_map(word => (word.strip_suffix(".") else word).to_float())
  (figures[0], figures[1])
}

test "a low score in a pause resets Held, and leaves Best, the turns and the chart" {
  set_time_limit(12m)
  tab = open_drum(:unseen)
  tab.type("Fill", "10")
  tab.type("Small beads' share", "10")
  tab.type("Speed", "15")
  tab.click("Refill blended")
  wait(4s)
  tab.click("Pause")
  wait(250ms)
  (held, best) = held_and_best(tab)
  expect 1.0 <= held <= 1.2 and held == best
  before = (total_turns(tab), tab.attribute(css(".chart polyline"), "points"))

  tab.click("Pour small")
  for k in 0..10 {
    if shown_score(tab) < 75 { break }
    expect held_and_best(tab) == (held, best)
    point_at(tab, point(F64(k) * 20.0 - 90.0, -80.0))
    tab.pointer_down()
    wait(500ms)
    tab.pointer_up()
  }

  expect shown_score(tab) < 75 and held_and_best(tab) == (0.0, best)
  expect (total_turns(tab), tab.attribute(css(".chart polyline"), "points")) == before
}

test "Held never runs on through a low score, however often the drum is paused" {
  set_time_limit(20m)
  tab = open_drum(:unseen)
  tab.type("Fill", "10")
  tab.type("Speed", "15")
  for button in ["Scoops", "Refill blended"] { tab.click(button) }
  var turns_at_low = 0.0, streaks_ended_in_pause = 0, last_held = 0.0
  while total_turns(tab) < 10.0 {
    tab.click("Pause")
    is_paused = is_on(tab, "Pause")
    wait(if is_paused { 100ms } else { 170ms })
    (held, turns) = (held_and_best(tab).0, total_turns(tab))
    if shown_score(tab) < 75 {
      expect held == 0.0
      turns_at_low = turns
      streaks_ended_in_pause += Int(is_paused and last_held > 0.0)
    }

    // Each of the three figures is rounded to a tenth.
    expect held <= turns - turns_at_low + 0.15
    last_held = held
  }

  expect streaks_ended_in_pause > 0
}
