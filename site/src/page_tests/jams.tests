// When the drum jams, and what the page says. A jam in a trial is in trials.tests.
import test_tabs { css, role, wait }
import ./viewer { census, held_line, open_drum, run_for, shown_score, total_turns }

with test_tabs

const jam_notice = "The beads have no room to slide. Lower the Fill, or use fewer paddles."

test "a jammed drum says so, and earns no turns until it's refilled" {
  set_time_limit(20m)
  tab = open_drum()
  tab.type("Fill", "85")
  tab.type("Small beads' share", "10")
  tab.click("Fins")
  tab.type("Speed", "15")
  run_for(tab, 30s)
  expect tab.texts(css(".score span")) == ["Jammed"] and tab.texts(role(:alert)) == [jam_notice]

  (turns, held) = (total_turns(tab), held_line(tab))
  expect held != "Held at 75% or more for 0.0 turns. Best: 0.0."
  run_for(tab, 29_960ms)
  expect total_turns(tab).is_near(turns + 10.0, 0.01) and held_line(tab) == held
  expect census(tab) == "1,721 small, 3,200 large" and shown_score(tab) >= 75

  tab.click("Pause")
  run_for(tab, 1500ms)
  expect tab.is_visible("Jammed") and tab.is_visible(jam_notice)
  for (width, height) in [(360, 740), (740, 360), (900, 570)] {
    tab.resize(width, height)
    box = tab.bounding_box(role(:alert))
    expect 0.0 <= box.x and box.x + box.width <= F64(width)
    expect 0.0 <= box.y and box.y + box.height <= F64(height)
    expect not box.overlaps(tab.bounding_box(css(".score")))
  }

  tab.type("Fill", "55")
  tab.press("enter")
  wait(20ms)
  expect tab.texts(css(".score span")) == ["Blended"] and not tab.is_visible(jam_notice)
  expect held_line(tab) == "Held at 75% or more for 0.0 turns. Best: 0.0."

  tab.click("Pause")
  run_for(tab, 1600ms)
  expect held_line(tab) == "Held at 75% or more for 0.5 turns. Best: 0.5."
}

// Hurry gets through the drum's minute in 20 seconds.
test "no experiment jams in its first minute" {
  set_time_limit(20m)
  tab = open_drum()
  tab.set_gpu_drawing(false)
  (title, rpm) = each(("Petals", 1.7), ("Core", 3.0), ("Sun", 3.0), ("Mill", 4.0), ("Storm", 20.0))
  tab.click("Hurry")
  tab.click(title)
  always(() => not tab.is_visible("Jammed"), () => wait(20_200ms))
  expect total_turns(tab) >= rpm - 0.1

  // Mill still does its job, though it's now filled around its scoops.
  if title == "Mill" { expect tab.is_visible("Blended") }
}
