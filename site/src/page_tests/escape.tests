// Escape, which drops a stroke or ends a pour.
import test_tabs { BrowserTab, css, open_tab, wait }
import ../rules/beads { Point, point }
import ./viewer {
  census, color_at, finish, fitted_count, is_dark, known_ending, news, open_drum, pixel_of,
  point_at, run_for, start_known_trial, tap_at, total_turns,
}

with test_tabs

test "a stroke by keys is dropped by Escape, and kept if the focus or a pointer takes over" {
  set_time_limit(2m)
  tab = open_tab("/")
  tab.focus(css("canvas"))
  for key in ["enter", "escape"] { tab.press(key) }
  expect tab.is_visible("None yet")
  for key in ["enter", "tab"] { tab.press(key) }
  expect tab.is_visible("4 fitted")
  tab.press_in(css("canvas"), "enter")
  tap_at(tab, point(80.0, 0.0))
  expect tab.is_visible("12 fitted")
}

type Grip = mouse | finger | keys

fn put_down(tab: BrowserTab, grip: Grip, at: Point) {
  match grip {
    :mouse => {
      point_at(tab, at)
      tab.pointer_down()
    }
    :finger => tab.finger_down(css("canvas"), pixel_of(tab, at).x, pixel_of(tab, at).y)
    :keys => tab.press_in(css("canvas"), "enter")
  }
}

// Escape has lifted a hand that the keys put down, so they only move it.
fn drag_and_let_go(tab: BrowserTab, grip: Grip, to: Point, while_down: fn()) {
  match grip {
    :mouse => point_at(tab, to)
    :finger => tab.finger_move(css("canvas"), pixel_of(tab, to).x, pixel_of(tab, to).y)
    :keys => tab.press("down")
  }

  while_down()
  if grip == :mouse { tab.pointer_up() }
  if grip == :finger { tab.finger_up() }
}

// Whether a stroke, or the dotted line for one, comes down from the top of the drum.
fn shows_a_line(tab: BrowserTab) -> Bool {
  run_for(tab, 40ms)
  colors = List.filled_by(12, k => color_at(tab, point(0.0, F64(k) * 0.7 - 130.0)))
  tab.set_gpu_drawing(false)
  not colors.all(is_dark)
}

// A finger doesn't give the drum the focus. Petals has a tooltip, which Escape also closes.
test "Escape ends a press of any tool by any means, wherever the focus is, and the next one works" {
  set_time_limit(20m)
  (grip, is_focus_moved) = each(
    (Grip.keys, false),
    (Grip.mouse, false),
    (Grip.mouse, true),
    (Grip.finger, false),
    (Grip.finger, true),
  )

  tab = open_drum(:unseen)
  tab.type("Fill", "10")
  tab.type("Speed", "12")
  for tool in ["Pour small", "Pour large", "Draw paddles"] {
    tab.click(tool)
    wait(250ms)
    before = census(tab)
    put_down(tab, grip, point(0.0, -100.0))
    if is_focus_moved {
      tab.focus("Core")
      tab.press("shift+tab")
    }

    wait(400ms)
    tab.press("escape")
    wait(250ms)
    (turns, poured) = (total_turns(tab), census(tab))
    expect (poured == before) == (tool == "Draw paddles")
    drag_and_let_go(tab, grip, point(0.0, -60.0), () => {
      wait(900ms)
      expect total_turns(tab) > turns
      if tool == "Draw paddles" { expect shows_a_line(tab) == (grip == :keys) }
    })

    wait(250ms)
    expect census(tab) == poured and fitted_count(tab) == "None yet" and tab.is_disabled("Undo")
  }

  put_down(tab, grip, point(0.0, -100.0))
  drag_and_let_go(tab, grip, point(0.0, -60.0), () => {})
  if grip == :keys { tab.press("enter") }
  expect fitted_count(tab) == "4 fitted"
}

fn turns_so_far(tab: BrowserTab) -> Text { tab.texts(css(".trial-progress span"))[0] }

test "Escape drops a stroke that's made with the mouse, and the trial goes on" {
  set_time_limit(12m)
  tab = open_drum(:unseen)
  start_known_trial(tab)
  wait(800ms)
  point_at(tab, point(0.0, -100.0))
  tab.pointer_down()
  point_at(tab, point(30.0, -60.0))
  wait(100ms)
  stood_at = turns_so_far(tab)
  wait(300ms)
  expect turns_so_far(tab) == stood_at

  tab.press("escape")
  wait(300ms)
  expect turns_so_far(tab) != stood_at
  point_at(tab, point(60.0, 0.0))
  tab.pointer_up()
  expect fitted_count(tab) == "None yet" and tab.is_disabled("Undo")
  finish(tab)
  expect news(tab) == known_ending
  tap_at(tab, point(0.0, -100.0))
  expect fitted_count(tab) == "4 fitted"
}

test "after Escape a finger keeps the hand from any other, until it lifts or is interrupted" {
  set_time_limit(2m)
  tab = open_tab("/")
  put_down(tab, :finger, point(0.0, -100.0))
  tab.press("escape")
  second = pixel_of(tab, point(80.0, 0.0))
  tab.finger_down(css("canvas"), second.x, second.y, finger: 2)
  tab.finger_up(finger: 2)
  for _ in 0..2 { tab.press_in(css("canvas"), "enter") }
  if each(true, false) { tab.finger_up() } else { tab.cancel_touch() }
  expect fitted_count(tab) == "None yet"

  for _ in 0..2 { tab.press_in(css("canvas"), "enter") }
  expect fitted_count(tab) == "4 fitted"
}
