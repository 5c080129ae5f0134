// Rock, as a paddle in the picture shows it.
import math { tau }
import test_tabs { BrowserTab, becomes_true, open_blank_tab, wait }
import ../rules/beads { direction, point }
import ./viewer {
  census, color_at, held_line, is_on, is_silver, open_drum, shown_score, tap_at, total_turns,
}

with test_tabs

test "Rock is off at first, works by keys and by touch, and is switched off by each experiment" {
  set_time_limit(2m)
  tab = open_blank_tab()
  tab.add_touch_screen()
  tab.resize(360, 740)
  tab.visit("/")
  expect not is_on(tab, "Rock")
  tab.focus("Reverse")
  for key in ["tab", "space"] { tab.press(key) }
  expect is_on(tab, "Rock") and not is_on(tab, "Reverse")
  tab.press("enter")
  expect not is_on(tab, "Rock")

  for experiment in ["Petals", "Core", "Sun", "Mill", "Storm"] {
    tab.tap("Rock")
    expect is_on(tab, "Rock")
    tab.click(experiment)
    expect not is_on(tab, "Rock")
  }
}

// The drum is paused, with Fill 10%, 4 rpm and one short paddle at the top.
fn open_marked_drum() -> BrowserTab {
  tab = open_drum(:timed)
  tab.click("Pause")
  for (slider, value) in [("Fill", "10"), ("Speed", "8"), ("Copies", "1")] {
    tab.type(slider, value)
  }

  wait(100ms)
  tap_at(tab, point(0.0, -120.0))
  tab
}

// Lets time pass, and then looks in the picture for the paddle. It should be within a hundredth of
// a turn of `turns`, which go clockwise from the top.
fn shows_paddle(tab: BrowserTab, after: Duration, turns: F64) -> Bool {
  wait(after - 40ms)
  tab.set_gpu_drawing(true)
  wait(40ms)
  is_there = List
    .filled_by(11, k => direction((turns - 0.26 + F64(k) * 0.002) * tau))
    .any(way => [125.0, 135.0, 145.0].all(radius => is_silver(color_at(tab, way * radius))))
  tab.set_gpu_drawing(false)
  is_there
}

// At 4 rpm the drum goes a quarter of a turn in 3.75 seconds, and an end adds half a second.
test "the paddle goes down the right side, and turns back at the bottom and then at the top" {
  set_time_limit(12m)
  tab = open_marked_drum()
  expect shows_paddle(tab, 100ms, 0.0) and not shows_paddle(tab, 100ms, 0.03)
  for button in ["Rock", "Pause"] { tab.click(button) }
  always(
    () => not is_on(tab, "Reverse"),
    () => {
      for turns in [0.26, 0.5, 0.24, 0.0] { expect shows_paddle(tab, 3950ms, turns) }
      expect total_turns(tab) == 1.0
      expect shows_paddle(tab, 3950ms, 0.25)
    },
  )
}

// The drum first turns back after 3.15 seconds, and then every 3.83.
test "at 20 rpm the paddle runs a fifth of a turn past each end, on the twentieth swing as on the first" {
  set_time_limit(20m)
  tab = open_marked_drum()
  tab.type("Speed", "15")
  pace = each(1, 3)
  if pace == 3 { tab.click("Hurry") }
  for button in ["Rock", "Pause"] { tab.click(button) }
  for (time, turns) in [(3150ms, 0.69), (3830ms, -0.19), (17 * 3830ms, 0.69), (3830ms, -0.19)] {
    expect shows_paddle(tab, time / pace, turns)
  }
}

test "after Reverse at the right, the paddle swings between left and right by way of the top" {
  set_time_limit(12m)
  tab = open_marked_drum()
  for button in ["Rock", "Pause"] { tab.click(button) }
  expect shows_paddle(tab, 3800ms, 0.25)
  tab.click("Reverse")
  always(
    () => is_on(tab, "Reverse"),
    () => {
      expect shows_paddle(tab, 4200ms, 0.0)
      for turns in [-0.25, 0.0, 0.25, 0.0, -0.25] { expect shows_paddle(tab, 3980ms, turns) }
    },
  )
}

// At 2 rpm a quarter of a turn takes 7.5 seconds, and an end adds a quarter of a second.
test "a pause and a change of speed leave the ends alone, and without Rock the drum turns on" {
  set_time_limit(20m)
  tab = open_marked_drum()
  for button in ["Rock", "Pause"] { tab.click(button) }
  expect shows_paddle(tab, 11s, 0.3)
  tab.click("Pause")
  tab.type("Speed", "5")
  expect shows_paddle(tab, 500ms, 0.3)
  for button in ["Pause", "Hurry"] { tab.click(button) }
  expect shows_paddle(tab, 9s / 3, 0.0)
  for turns in [0.25, 0.5, 0.25] { expect shows_paddle(tab, 7620ms / 3, turns) }

  tab.click("Rock")
  for turns in [0.5, 0.75, 1.0, 1.25, 1.5] { expect shows_paddle(tab, 7550ms / 3, turns) }
}

// No frame is drawn between the two presses. Had they not counted, the paddle would come back.
test "two quick presses of Rock, or of Reverse, begin a new swing from where the drum is" {
  set_time_limit(12m)
  tab = open_marked_drum()
  for button in ["Rock", "Hurry", "Pause"] { tab.click(button) }
  expect shows_paddle(tab, 3800ms / 3, 0.25)
  button = each("Rock", "Reverse")
  for _ in 0..2 { tab.click(button) }
  expect shows_paddle(tab, 7500ms / 3, 0.75) and shows_paddle(tab, 4200ms / 3, 0.5)
}

fn wait_for_total(tab: BrowserTab, turns: F64) {
  expect becomes_true(90s, () => total_turns(tab) >= turns) and total_turns(tab) == turns
}

test "at 4 rpm the opening beads end five turns better mixed with Rock than without" {
  set_time_limit(30m)
  (is_rocking, lowest, highest) = each((true, 53, 70), (false, 38, 52))
  tab = open_drum(:unseen)
  tab.type("Speed", "8")
  if is_rocking { tab.click("Rock") }
  for button in ["Refill blended", "Hurry"] { tab.click(button) }
  wait_for_total(tab, 5.0)
  expect lowest <= shown_score(tab) <= highest and census(tab) == "5,011 small, 1,265 large"
}

test "turning either way counts toward Held and Best, and Mill then turns the drum one way" {
  set_time_limit(20m)
  tab = open_drum(:timed)
  tab.type("Speed", "15")
  for button in ["Rock", "Refill blended"] { tab.click(button) }
  wait_for_total(tab, 2.0)
  expect held_line(tab) == "Held at 75% or more for 2.0 turns. Best: 2.0."

  tab.click("Mill")
  wait(2s)
  expect not is_on(tab, "Rock")

  // One paddle takes the place of the scoops, to show how the drum goes.
  for button in ["Clear", "Hurry"] { tab.click(button) }
  tab.type("Copies", "1")
  tap_at(tab, point(0.0, -120.0))
  for turns in [0.25, 0.5, 0.75, 1.0, 1.25] { expect shows_paddle(tab, 3750ms / 3, turns) }
}
