// Fitting paddles, and taking them back.
import random
import test_tabs { open_tab, wait }
import ../rules/beads { direction, point }
import ./viewer {
  census, color_at, fitted_count, is_blue, is_gold, open_drum, run_for, shown_score, tap_at,
}

with test_tabs

test "scoops carry beads to the top of the drum, whether they're fitted before a refill or after" {
  set_time_limit(12m)
  tab = open_drum()
  tab.type("Fill", "20")
  for button in each(["Scoops", "Refill blended"], ["Refill blended", "Scoops"]) {
    tab.click(button)
    wait(20ms)
  }

  tab.type("Speed", "11")
  run_for(tab, 3s)
  high_up = List.filled_by(60, k => color_at(tab, direction(-2.7 + F64(k) * 0.022) * 115.0))
  expect high_up.count(color => is_gold(color) or is_blue(color)) >= 5
}

test "trying Scoops and undoing them costs no bead, and moves none" {
  set_time_limit(12m)
  tab = open_drum()
  tab.click("Pause")
  run_for(tab, 250ms)
  near_wall = List.filled_by(150, k => direction(F64(k) * 0.02) * 135.0)
  before = (near_wall.map(at => color_at(tab, at)), census(tab), shown_score(tab))
  tab.click("Scoops")
  run_for(tab, 250ms)
  expect near_wall.map(at => color_at(tab, at)) != before.0

  tab.click("Undo")
  run_for(tab, 250ms)
  expect (near_wall.map(at => color_at(tab, at)), census(tab), shown_score(tab)) == before
}

test "the oldest paddles make room for new ones" {
  set_time_limit(2m)
  tab = open_tab("/")
  tab.type("Copies", "7")
  for fitted in [7, 14, 21, 21] {
    tap_at(tab, point(0.0, -100.0))
    expect tab.is_visible("{fitted} fitted")
  }

  tab.click("Clear")
  expect tab.is_visible("None yet")
}

test "Undo brings back drawn paddles that Scoops replaced" {
  set_time_limit(2m)
  tab = open_tab("/")
  tap_at(tab, point(0.0, -100.0))
  tab.click("Scoops")
  tab.click("Undo")
  expect tab.is_visible("4 fitted")
}

test "Undo goes back through any changes to the paddles, one at a time" {
  set_time_limit(5m)
  tab = open_tab("/")
  var rng = random.new(each(1..=3)), earlier = List<Text>()
  for _ in 0..6 {
    // Each round is some strokes, which may push out old paddles, and then a button.
    for _ in 0..=rng.below(5) {
      earlier.push(fitted_count(tab))
      tab.type("Copies", "{4 + rng.below(5)}")
      tap_at(tab, point(F64(earlier.size), -100.0))
    }

    earlier.push(fitted_count(tab))
    tab.click(["Fins", "Scoops", "Clear", "Mill", "Petals"][rng.below(5)])
  }

  for count in reverse earlier {
    tab.click("Undo")
    expect fitted_count(tab) == count
  }

  expect tab.is_disabled("Undo")
}
