// What an experiment sets, and what it leaves alone.
import test_tabs { wait }
import ./viewer { census, fitted_count, is_on, open_drum, shown_score }

with test_tabs

test "an experiment sets the beads, the speed and the paddles" {
  set_time_limit(12m)
  tab = open_drum()
  tab.click("Mill")
  wait(20ms)
  expect census(tab) == "3,098 small, 773 large" and shown_score(tab) < 10
  expect tab.is_visible("4.0 rpm") and tab.is_visible("5 fitted") and tab.value("Fill") == "35"

  tab.click("Petals")
  wait(20ms)
  expect census(tab) == "5,011 small, 1,265 large" and tab.is_visible("None yet")
}

test "an experiment ends Pause and Reverse, keeps Hurry and the colors, and can be undone" {
  set_time_limit(12m)
  tab = open_drum(:unseen)
  for button in ["Fins", "Pause", "Reverse", "Hurry", "All alike"] { tab.click(button) }
  for (title, beads, speed) in [
    ("Core", "2,976 small, 1,142 large", "3.0 rpm"),
    ("Sun", "5,670 small, 2,175 large", "3.0 rpm"),
    ("Storm", "2,733 small, 690 large", "20.0 rpm"),
  ] {
    tab.click(title)
    wait(100ms)
    expect census(tab) == beads and tab.is_visible(speed) and fitted_count(tab) == "None yet"
  }

  expect not is_on(tab, "Pause") and not is_on(tab, "Reverse")
  expect is_on(tab, "Hurry") and is_on(tab, "All alike")
  tab.click("Undo")
  expect fitted_count(tab) == "4 fitted"
}
