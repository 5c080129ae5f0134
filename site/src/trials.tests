import test_tabs { BrowserTab, becomes_true, css, open_tab, role, wait }
import ./rules/beads { point }
import ./viewer {
  bead_counts, census, colors_near, draw_floor, fitted_count, held_line, open_drum, point_at,
  run_for, shown_score, tap_at, total_turns,
}

with test_tabs

// With Fill 10% and 20 rpm, a trial takes 15 seconds, or 5 in a hurry.
pub fn open_quick_drum() -> BrowserTab {
  tab = open_drum()
  tab.set_gpu_drawing(false)
  tab.type("Fill", "10")
  tab.type("Speed", "15")
  tab.click("Hurry")
  tab
}

pub fn news(tab: BrowserTab) -> Text { tab.texts(css(".trials > [role=status]")).join("") }

pub fn is_on(tab: BrowserTab, button: Str) -> Bool {
  tab.attribute(button, "aria-pressed") == "true"
}

pub fn finish(tab: BrowserTab) {
  expect tab.is_visible(role(:button, "Stop"))
    and becomes_true(90s, () => not tab.is_visible(role(:button, "Stop")))
}

pub fn run_trial(tab: BrowserTab, button: Str) {
  tab.click(button)
  finish(tab)
}

test "a trial ends a pause, shows its progress, pauses at five turns and announces its figures" {
  set_time_limit(12m)
  tab = open_quick_drum()
  tab.click("Pause")
  tab.click("Keep a blend")
  wait(2530ms)
  expect tab.texts(css(".trial-progress span")) is [progress]
    and progress.starts_with("2.")
    and progress.ends_with(" of 5 turns")
  expect not is_on(tab, "Pause") and news(tab) == ""

  finish(tab)
  expect is_on(tab, "Pause") and total_turns(tab) == 5.0
  expect news(tab).starts_with("Trial 1 ended at ")
  wait(1s)
  expect total_turns(tab) == 5.0
}

test "after Reverse the drum goes on with the same beads, and the next trial to end is the first" {
  set_time_limit(12m)
  tab = open_quick_drum()
  tab.click("Make a blend")
  wait(1100ms)
  before = census(tab)
  tab.click("Reverse")
  wait(6s)
  expect news(tab) == "A trial was abandoned because the direction changed."
  expect census(tab) == before and total_turns(tab) > 6.0 and not is_on(tab, "Pause")

  run_trial(tab, "Make a blend")
  expect news(tab).starts_with("Trial 1 ended") and is_on(tab, "Reverse")
}

// No frame is drawn here, so each has to count at once, even if it's then taken back.
test "each control that abandons a trial says why" {
  set_time_limit(5m)
  tab = open_tab("/")
  tab.click("Fins")
  for (buttons, why) in [
    ("Stop", "you pressed Stop"),
    ("Scoops,Undo", "the paddles changed"),
    ("Clear", "the paddles changed"),
    ("Undo", "the paddles changed"),
    ("Reverse,Reverse", "the direction changed"),
    ("Refill blended", "the drum was refilled"),
    ("Refill in layers", "the drum was refilled"),
    ("Mill", "an experiment began"),
  ] {
    tab.click("Keep a blend")
    for button in buttons.split(',') { tab.click(button) }
    expect news(tab) == "A trial was abandoned because {why}."
      and not tab.is_visible(role(:button, "Stop"))
  }

  for (slider, value, why) in [
    ("Speed", "9", "the speed changed"),
    ("Fill", "20", "the drum was refilled"),
    ("Small beads' share", "20", "the drum was refilled"),
  ] {
    tab.click("Keep a blend")
    tab.type(slider, value)
    tab.press("enter")
    expect news(tab) == "A trial was abandoned because {why}." and tab.value(slider) == value
  }

  tab.click("Keep a blend")
  tap_at(tab, point(0.0, -100.0))
  expect news(tab) == "A trial was abandoned because the paddles changed."
  expect fitted_count(tab) == "9 fitted"

  for button in ["Keep a blend", "Make a blend"] { tab.click(button) }
  expect news(tab) == "A trial was abandoned because another trial began."
    and tab.is_visible(role(:button, "Stop"))
}

test "a poured bead abandons a trial, and so does Stop, and the drum goes on past five turns" {
  set_time_limit(12m)
  tab = open_quick_drum()
  tab.click("Pour large")
  tab.click("Keep a blend")
  wait(200ms)
  (before, is_poured) = (bead_counts(tab), each(true, false))
  if is_poured {
    point_at(tab, point(0.0, 0.0))
    tab.pointer_down()
    wait(50ms)
    tab.pointer_up()
  } else {
    tab.press_in("Stop", "enter")
    expect tab.is_focused(role(:group, "The running trial"))
  }

  wait(6s)
  why = if is_poured { "a bead was poured in" } else { "you pressed Stop" }
  expect news(tab) == "A trial was abandoned because {why}." and total_turns(tab) > 5.5
  expect (bead_counts(tab).1 > before.1) == is_poured
}

test "there's no trial at 0 rpm, or with nothing to mix, and every bead stays where it was" {
  set_time_limit(12m)
  tab = open_drum()
  tab.click("Pause")
  is_stopped = each(true, false)
  if is_stopped {
    tab.type("Speed", "0")
  } else {
    tab.set_gpu_drawing(false)
    tab.type("Fill", "10")
    tab.press("enter")
    wait(20ms)
    draw_floor(tab)
  }

  run_for(tab, 250ms)
  before = (colors_near(tab, point(0.0, 135.0)), census(tab), shown_score(tab), held_line(tab))
  for button in ["Keep a blend", "Make a blend"] {
    tab.click(button)
    run_for(tab, 250ms)
    expect news(tab)
      == if is_stopped {
        "There can be no trial at 0 rpm. Choose a speed first."
      } else {
        "There can be no trial, since these paddles would leave nothing to mix."
      }

    expect is_on(tab, "Pause") and not tab.is_visible(role(:button, "Stop"))
    expect (colors_near(tab, point(0.0, 135.0)), census(tab), shown_score(tab), held_line(tab))
      == before
  }
}

// The beads that the scoops leave out depend on the shuffle.
test "trials start from one shuffle, and the refills between them all differ" {
  set_time_limit(12m)
  tab = open_drum()
  tab.set_gpu_drawing(false)
  tab.click("Scoops")
  var of_trials = Set<Text>(), of_refills = Set<Text>()
  for _ in 0..3 {
    tab.click("Keep a blend")
    wait(20ms)
    of_trials.add(census(tab))
    tab.click("Refill blended")
    wait(20ms)
    of_refills.add(census(tab))
  }

  expect of_trials.size == 1 and of_refills.size == 3
}
