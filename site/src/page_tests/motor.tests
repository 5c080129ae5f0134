// Speed, Pause, Reverse and Hurry. Rock is in rocking.tests.
import test_tabs
import ../rules/beads { point }
import ./viewer { colors_near, is_blue, is_dark, is_turning, open_drum, run_for }

with test_tabs

test "the drum stops when it's paused, or when its speed is zero" {
  set_time_limit(12m)
  tab = open_drum()
  tab.click("Pause")
  expect not is_turning(tab)
  tab.click("Pause")
  expect is_turning(tab)
  tab.type("Speed", "0")
  expect tab.is_visible("0.0 rpm") and not is_turning(tab)
}

// Without Hurry, the bed would only just have come level.
test "in reverse the bed climbs the other wall, and Hurry gets it there sooner" {
  set_time_limit(12m)
  tab = open_drum()
  tab.click("Reverse")
  tab.click("Hurry")
  run_for(tab, 1300ms)
  expect colors_near(tab, point(110.0, -35.0)).any(is_blue)
  expect colors_near(tab, point(-110.0, -15.0)).all(is_dark)
}
