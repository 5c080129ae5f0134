import test_tabs { css, open_blank_tab, open_tab }
import ./viewer { is_on }

with test_tabs

test "Rock is off at first, works by keys and by touch, and is switched off by each experiment" {
  set_time_limit(2m)
  tab = open_blank_tab()
  tab.add_touch_screen()
  tab.resize(360, 740)
  tab.visit("/")
  expect not is_on(tab, "Rock")
  tab.focus("Reverse")
  for key in ["tab", "space"] { tab.press(key) }
  expect is_on(tab, "Rock") and not is_on(tab, "Reverse")
  tab.press("enter")
  expect not is_on(tab, "Rock")

  for experiment in ["Petals", "Core", "Sun", "Mill", "Storm"] {
    tab.tap("Rock")
    expect is_on(tab, "Rock")
    tab.click(experiment)
    expect not is_on(tab, "Rock")
  }
}

test "Rock is beside Reverse, and a laptop shows every control without scrolling" {
  set_time_limit(2m)
  tab = open_tab("/")
  for (width, height) in [(320, 600), (740, 360), (1200, 760)] {
    tab.resize(width, height)
    (left, right) = (tab.bounding_box("Reverse"), tab.bounding_box("Rock"))
    expect left.y == right.y and 0.0 < right.x - (left.x + left.width) < 8.0
    for button in ["Pause", "Reverse", "Rock", "Hurry", css(".motor")] {
      expect not tab.overflows_horizontally(button)
    }
  }

  boxes = tab.bounding_boxes(css(".panels :is(button, input)"))
  expect boxes.size == 30
  for box in boxes {
    expect 0.0 <= box.y and box.y + box.height <= 760.0 and box.x + box.width <= 1200.0
  }
}
