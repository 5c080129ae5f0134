// Drawing and pouring, by mouse, finger and keys. Escape is in escape.tests.
import test_tabs { TestColor, css, open_tab, wait }
import ../rules/beads { direction, point }
import ./viewer {
  census, color_at, colors_near, finish, fitted_count, is_blue, is_dark, is_silver, is_turning,
  known_ending, news, open_drum, pixel_of, point_at, run_for, start_known_trial, tap_at,
}

with test_tabs

test "a stroke makes a paddle and its copies, which turn with the drum and can be undone" {
  set_time_limit(12m)
  tab = open_drum()
  tab.type("Copies", "2")
  point_at(tab, point(0.0, -100.0))
  tab.pointer_down()
  expect not is_turning(tab)
  point_at(tab, point(50.0, -100.0))
  wait(20ms)
  on_paddles = [point(0.0, -130.0), point(30.0, -100.0), point(0.0, 130.0), point(-30.0, 100.0)]
  expect on_paddles.all(at => is_silver(color_at(tab, at)))
  expect is_dark(color_at(tab, point(-30.0, -100.0)))

  // At 1.7 turns a minute, the drum turns by 0.178 radians in a second.
  tab.pointer_up()
  run_for(tab, 960ms)
  carried = point(0.0, -130.0).rotate(direction(0.178))
  expect is_silver(color_at(tab, carried)) and tab.is_visible("2 fitted")

  tab.click("Pause")
  tab.click("Undo")
  wait(20ms)
  expect is_dark(color_at(tab, carried)) and tab.is_disabled("Undo")
}

test "a dotted line shows where a paddle would go" {
  set_time_limit(12m)
  tab = open_drum()
  on_line = List.filled_by(8, k => point(0.0, F64(k) * 0.7 - 130.0))
  expect on_line.all(at => is_dark(color_at(tab, at)))
  point_at(tab, point(0.0, -100.0))
  wait(20ms)
  expect not on_line.all(at => is_dark(color_at(tab, at)))
}

test "a paddle can be drawn with the keyboard alone" {
  set_time_limit(12m)
  tab = open_drum()
  tab.click("Pause")
  tab.type("Copies", "1")

  // The hand starts 100 units above the axle, and each arrow moves it by 5.
  tab.focus(css("canvas"))
  tab.press("enter")
  for key in ["down", "down", "right", "right", "right", "right"] { tab.press(key) }
  tab.press("enter")
  wait(20ms)
  expect tab.is_visible("1 fitted")
  on_paddle = [point(0.0, -130.0), point(0.0, -95.0), point(15.0, -90.0)]
  expect on_paddle.all(at => is_silver(color_at(tab, at)))
  expect is_dark(color_at(tab, point(-15.0, -90.0)))
}

test "the keys take the hand no further than the wall, where a press fits nothing" {
  set_time_limit(12m)
  tab = open_drum(:unseen)
  tab.click("Pause")
  tab.type("Copies", "1")
  tab.focus(css("canvas"))
  for _ in 0..30 { tab.press("up") }
  for key in ["enter", "enter"] { tab.press(key) }
  expect fitted_count(tab) == "None yet"
  for key in ["down", "down", "enter", "enter"] { tab.press(key) }
  expect fitted_count(tab) == "1 fitted"
}

test "each of the hand's tools does the same by keys as by the pointer" {
  set_time_limit(20m)
  tool = each("Draw paddles", "Pour small", "Pour large")
  var outcomes = List<(Text, Text, List<TestColor>)>()
  for is_by_keys in [false, true] {
    tab = open_drum()
    tab.click("Pause")
    tab.click("Refill blended")
    tab.click(tool)
    if is_by_keys {
      tab.focus(css("canvas"))
      for key in ["left", "up", "space"] { tab.press(key) }
    } else {
      point_at(tab, point(-5.0, -105.0))
      tab.pointer_down()
    }

    run_for(tab, 100ms)
    if is_by_keys { tab.press("space") } else { tab.pointer_up() }
    run_for(tab, 250ms)
    outcomes.push((fitted_count(tab), census(tab), colors_near(tab, point(-5.0, -105.0))))
    tab.close()
  }

  expect outcomes[0] == outcomes[1] and not outcomes[0].2.all(is_dark)
}

test "holding the spout pours beads of one size, until it's let go" {
  set_time_limit(12m)
  tab = open_drum()
  tab.click("Pour large")
  point_at(tab, point(40.0, -100.0))
  tab.pointer_down()
  run_for(tab, 400ms)
  expect colors_near(tab, point(40.0, -85.0)).any(is_blue)

  tab.pointer_up()
  run_for(tab, 250ms)
  poured = census(tab)
  expect poured == "5,011 small, 1,299 large" and tab.is_visible("None yet")
  run_for(tab, 250ms)
  expect census(tab) == poured
}

test "a second finger doesn't end the first one's stroke, or start its own" {
  set_time_limit(2m)
  tab = open_tab("/")
  (first, second) = (pixel_of(tab, point(0.0, -100.0)), pixel_of(tab, point(80.0, 0.0)))
  tab.finger_down(css("canvas"), first.x, first.y)
  tab.finger_down(css("canvas"), second.x, second.y, finger: 2)
  tab.finger_up(finger: 2)
  expect tab.is_visible("None yet")
  tab.finger_up()
  expect tab.is_visible("4 fitted")
}

test "an interrupted touch in the drum fits nothing, and a trial goes on" {
  set_time_limit(12m)
  tab = open_drum(:phone)
  tab.click("Hurry")
  start_known_trial(tab)
  (from, to) = (pixel_of(tab, point(0.0, -100.0)), pixel_of(tab, point(30.0, -60.0)))
  tab.finger_down(css("canvas"), from.x, from.y)
  tab.finger_move(css("canvas"), to.x, to.y)
  wait(100ms)
  tab.cancel_touch()
  expect fitted_count(tab) == "None yet" and tab.is_disabled("Undo")
  finish(tab)
  expect news(tab) == known_ending
}

test "a click on the ring, a drag from beyond it and a right click fit nothing, and a trial goes on" {
  set_time_limit(12m)
  tab = open_drum(:unseen)
  tab.click("Hurry")
  start_known_trial(tab)
  tap_at(tab, point(166.0, 0.0))
  tab.point_at(css("canvas"), 2.0, 2.0)
  tab.pointer_down()
  point_at(tab, point(-30.0, -60.0))
  wait(100ms)
  tab.pointer_up()
  tab.right_click(css("canvas"))
  expect fitted_count(tab) == "None yet" and tab.is_disabled("Undo")
  finish(tab)
  expect news(tab) == known_ending
}
