// How the page fits a phone and a laptop.
import test_tabs { css, open_tab, role }
import ./viewer { open_quick_drum, run_trial }

with test_tabs

test "the page fits a phone" {
  set_time_limit(2m)
  tab = open_tab("/")
  tab.resize(360, 740)
  expect not tab.overflows_horizontally(css("html"))
    and not tab.overflows_horizontally(css("aside"))
  expect tab.bounding_box(css("canvas")).height >= 360.0
}

test "Rock is beside Reverse, and a laptop shows every control without scrolling" {
  set_time_limit(2m)
  tab = open_tab("/")
  for (width, height) in [(320, 600), (740, 360), (1200, 760)] {
    tab.resize(width, height)
    (left, right) = (tab.bounding_box("Reverse"), tab.bounding_box("Rock"))
    expect left.y == right.y and 0.0 < right.x - (left.x + left.width) < 8.0
    for button in ["Pause", "Reverse", "Rock", "Hurry", css(".motor")] {
      expect not tab.overflows_horizontally(button)
    }
  }

  boxes = tab.bounding_boxes(css(".panels :is(button, input)"))
  expect boxes.size == 30
  for box in boxes {
    expect 0.0 <= box.y and box.y + box.height <= 760.0 and box.x + box.width <= 1200.0
  }
}

test "the trials show on a laptop without scrolling, fit a phone, and never cover the drum" {
  set_time_limit(12m)
  tab = open_quick_drum()
  run_trial(tab, "Make a blend")
  tab.click("Make a blend")
  tab.resize(1200, 760)
  for target in [
    "Keep a blend", "Make a blend", role(:progressbar), "Stop", css(".results tbody tr"),
  ] {
    box = tab.bounding_box(target)
    expect 0.0 <= box.y and box.y + box.height <= 760.0 and box.x + box.width <= 1200.0
    expect not box.overlaps(tab.bounding_box(css("canvas")))
  }

  for (width, height) in [(360, 740), (740, 360), (900, 570), (1200, 760)] {
    tab.resize(width, height)
    for part in ["html", ".panels", "aside", ".trials", ".results"] {
      expect not tab.overflows_horizontally(css(part))
    }

    expect not tab.bounding_box(css(".panels")).overlaps(tab.bounding_box(css("canvas")))
    for button in ["Set up again: trial 1", "Chart trial 1", "Make a blend", "Stop"] {
      tab.click(button)
    }
  }
}
