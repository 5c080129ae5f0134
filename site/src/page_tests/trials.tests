// Running, abandoning and comparing trials.
import math { tau }
import test_tabs { BrowserTab, css, open_tab, role, wait }
import ../rules/beads { direction, point }
import ./viewer {
  bead_counts, census, colors_near, draw_floor, draw_spokes, finish, fitted_count, held_line, is_on,
  is_on_trial, news, open_drum, open_quick_drum, point_at, run_for, run_trial, shown_score, tap_at,
  total_turns,
}

with test_tabs

const purpose = "Put a design on trial, to see how well it keeps or makes a blend. "
  + "Each result is listed here, so you can compare paddles and speeds."

data ShownRow { number: Int, result: Text, story: Text, settings: Text, is_leader: Bool }

fn rows(tab: BrowserTab) -> List<ShownRow> {
  tab.texts(css(".trial-number")).map(shown => {
    number = shown.to_int() else panic("a row has no number")
    within = `tr:has([aria-label="Set up again: trial ` + "{number}" + `"])`
    ShownRow {
      number,
      result: tab.texts(css("{within} .trial-result :not(.badge)")).join(" "),
      story: tab.texts(css("{within} .trial-story"))[0],
      settings: tab.texts(css("{within} .trial-settings"))[0],
      is_leader: tab.texts(css("{within} .badge")) == ["Leader"],
    }
  })
}

fn ShownRow.percent(self) -> Int { @result.cut('%').0.to_int() else panic("there's no result") }

fn ShownRow.turns(self) -> F64 {
  @story.words().list().filter_map(word => word.to_float()).first() else panic("it has no turns")
}

fn leaders(tab: BrowserTab) -> List<Int> {
  rows(tab).filter(row => row.is_leader).map(row => row.number)
}

// The chart's curves by their labels, each as its points.
fn curves(tab: BrowserTab) -> Map<Text, Text> {
  var found = Map<Text, Text>()
  for i, label in tab.texts(css(".curve text")) {
    line = css(":nth-child({i + 1} of .curve) > .scores")
    found[label] = tab.attribute(line, "points") else panic("a curve has no points")
  }

  found
}

fn charted(tab: BrowserTab) -> List<Text> { tab.texts(css(".curve text")).sorted() }

test "a trial ends a pause, shows its progress, pauses at five turns and announces its figures" {
  set_time_limit(12m)
  tab = open_quick_drum()
  tab.click("Pause")
  tab.click("Keep a blend")
  wait(2530ms)
  expect tab.texts(css(".trial-progress span")) is [progress]
    and progress.starts_with("2.")
    and progress.ends_with(" of 5 turns")
  expect not is_on(tab, "Pause") and news(tab) == ""

  finish(tab)
  expect is_on(tab, "Pause") and total_turns(tab) == 5.0
  [row] = rows(tab) else panic("there isn't one row")
  expect news(tab) == "Trial 1 ended at {row.result}. {row.story}."
  wait(1s)
  expect total_turns(tab) == 5.0
}

test "after Reverse the drum goes on with the same beads, and the next trial to end is the first" {
  set_time_limit(12m)
  tab = open_quick_drum()
  tab.click("Make a blend")
  wait(1100ms)
  before = census(tab)
  tab.click("Reverse")
  wait(6s)
  expect news(tab) == "A trial was abandoned because the direction changed."
  expect census(tab) == before and total_turns(tab) > 6.0 and not is_on(tab, "Pause")
  expect rows(tab) == [] and tab.is_visible(purpose)

  run_trial(tab, "Make a blend")
  expect rows(tab).map(row => (row.number, row.settings))
    == [(1, "Make a blend, 20.0 rpm reversed, Fill 10%, Small 45%")]
}

// No frame is drawn here, so each has to count at once, even if it's then taken back.
test "each control that abandons a trial says why" {
  set_time_limit(5m)
  tab = open_tab("/")
  tab.click("Fins")
  for (buttons, why) in [
    ("Stop", "you pressed Stop"),
    ("Scoops,Undo", "the paddles changed"),
    ("Clear", "the paddles changed"),
    ("Undo", "the paddles changed"),
    ("Reverse,Reverse", "the direction changed"),
    ("Rock", "Rock was switched on"),
    ("Rock,Rock", "Rock was switched on"),
    ("Refill blended", "the drum was refilled"),
    ("Refill in layers", "the drum was refilled"),
    ("Mill", "an experiment began"),
  ] {
    tab.click("Keep a blend")
    for button in buttons.split(',') { tab.click(button) }
    expect news(tab) == "A trial was abandoned because {why}." and not is_on_trial(tab)
  }

  for (slider, value, why) in [
    ("Speed", "9", "the speed changed"),
    ("Fill", "20", "the drum was refilled"),
    ("Small beads' share", "20", "the drum was refilled"),
  ] {
    tab.click("Keep a blend")
    tab.type(slider, value)
    tab.press("enter")
    expect news(tab) == "A trial was abandoned because {why}." and tab.value(slider) == value
  }

  tab.click("Keep a blend")
  tap_at(tab, point(0.0, -100.0))
  expect news(tab) == "A trial was abandoned because the paddles changed."
  expect fitted_count(tab) == "9 fitted"

  for button in ["Keep a blend", "Make a blend"] { tab.click(button) }
  expect news(tab) == "A trial was abandoned because another trial began." and is_on_trial(tab)
}

test "a poured bead abandons a trial, and so does Stop, and the drum goes on past five turns" {
  set_time_limit(12m)
  tab = open_quick_drum()
  tab.click("Pour large")
  tab.click("Keep a blend")
  wait(200ms)
  (before, is_poured) = (bead_counts(tab), each(true, false))
  if is_poured {
    point_at(tab, point(0.0, 0.0))
    tab.pointer_down()
    wait(50ms)
    tab.pointer_up()
  } else {
    tab.press_in("Stop", "enter")
    expect tab.is_focused(role(:group, "The running trial"))
  }

  wait(6s)
  why = if is_poured { "a bead was poured in" } else { "you pressed Stop" }
  expect news(tab) == "A trial was abandoned because {why}." and total_turns(tab) > 5.5
  expect (bead_counts(tab).1 > before.1) == is_poured
}

test "there's no trial at 0 rpm, or with nothing to mix, and every bead stays where it was" {
  set_time_limit(12m)
  tab = open_drum()
  tab.click("Pause")
  is_stopped = each(true, false)
  if is_stopped {
    tab.type("Speed", "0")
  } else {
    tab.set_gpu_drawing(false)
    tab.type("Fill", "10")
    tab.press("enter")
    wait(20ms)
    draw_floor(tab)
  }

  run_for(tab, 250ms)
  before = (colors_near(tab, point(0.0, 135.0)), census(tab), shown_score(tab), held_line(tab))
  for button in ["Keep a blend", "Make a blend"] {
    tab.click(button)
    run_for(tab, 250ms)
    expect news(tab)
      == if is_stopped {
        "There can be no trial at 0 rpm. Choose a speed first."
      } else {
        "There can be no trial, since these paddles would leave nothing to mix."
      }

    expect is_on(tab, "Pause") and not is_on_trial(tab)
    expect (colors_near(tab, point(0.0, 135.0)), census(tab), shown_score(tab), held_line(tab))
      == before
  }
}

// The beads that the scoops leave out depend on the shuffle.
test "trials start from one shuffle, and the refills between them all differ" {
  set_time_limit(12m)
  tab = open_drum()
  tab.set_gpu_drawing(false)
  tab.click("Scoops")
  var of_trials = Set<Text>(), of_refills = Set<Text>()
  for _ in 0..3 {
    tab.click("Keep a blend")
    wait(20ms)
    of_trials.add(census(tab))
    tab.click("Refill blended")
    wait(20ms)
    of_refills.add(census(tab))
  }

  expect of_trials.size == 1 and of_refills.size == 3
}

test "24 spokes keep a blend and can't make one" {
  set_time_limit(20m)
  tab = open_drum(:unseen)
  tab.type("Speed", "12")
  tab.click("Hurry")
  draw_spokes(tab)
  for button in ["Keep a blend", "Make a blend"] { run_trial(tab, button) }
  [made, kept] = rows(tab) else panic("there aren't two rows")
  expect kept.percent() >= 95 and kept.story == "Held throughout"
  expect made.percent() < 15 and made.story == "Never blended"
  expect leaders(tab) == [] and tab.count(css(".design polyline")) == 48
}

test "a jam ends a trial with no result, and its rival isn't Leader" {
  set_time_limit(20m)
  tab = open_quick_drum()
  tab.type("Fill", "85")
  tab.type("Small beads' share", "10")
  tab.click("Pause")
  tab.type("Copies", "8")
  for k in 0..3 { tap_at(tab, direction(F64(k) * tau / 24.0) * 109.9) }
  run_trial(tab, "Keep a blend")
  wait(1s)
  expect is_on(tab, "Pause") and tab.texts(role(:alert)) is [notice] and notice.contains("no room")
  jammed = rows(tab)[0]
  expect jammed.result == "" and jammed.story.starts_with("Jammed at ") and jammed.turns() < 5.0
  expect total_turns(tab).is_near(jammed.turns(), 0.06)
  expect news(tab) == "Trial 1 ended. {jammed.story}."

  tab.click("Clear")
  run_trial(tab, "Keep a blend")
  expect rows(tab)[0].percent() > 0 and rows(tab)[1] == jammed and leaders(tab) == []
}

test "eleven runs of a trial have the same figures, whatever goes on that doesn't disturb it" {
  set_time_limit(30m)
  tab = open_quick_drum()
  tab.click("Fins")
  for number in 1..=11 {
    tab.click("Keep a blend")
    wait(500ms)
    match number {
      3 => for key in ["enter", "down", "escape"] {
        tab.press_in(css("canvas"), key)
        wait(300ms)
      }
      4 => for button in ["Pause", "Dyed in stripes", "Pause", "Hurry", "Fins", "Hurry"] {
        tab.click(button)
        wait(170ms)
      }
      5 => tab.type("Copies", "7")
      6 => tab.lose_gpu(missing_for: 1s)
      7 => tab.set_frame_rate(11)
      8 => tab.set_frame_rate(30)
      else => {}
    }

    finish(tab)
    expect Set.of(rows(tab).map(row => (row.result, row.story, row.settings))).size == 1
    expect Set.of(curves(tab).values()).size == 1
  }

  expect rows(tab).map(row => row.number) == [11, 10, 9, 8, 7, 6, 5, 4, 3, 1]
  expect leaders(tab) == [1] and curves(tab).size == 10
}

test "Set up again puts back a row's settings and its paddles in their sets, and Undo takes those back" {
  set_time_limit(12m)
  tab = open_quick_drum()
  tab.click("Reverse")
  tab.type("Small beads' share", "30")
  tab.type("Copies", "8")
  for k in 0..3 { tap_at(tab, direction(F64(k) * tau / 24.0) * 135.0) }
  run_trial(tab, "Keep a blend")
  counts = census(tab)

  for button in ["Mill", "Make a blend"] { tab.click(button) }
  wait(100ms)
  tab.press_in("Set up again: trial 1", "enter")
  wait(500ms)
  expect news(tab) == "A trial was abandoned because an earlier one was set up again."
  expect census(tab) == counts and total_turns(tab) == 0.0 and shown_score(tab) >= 90
  expect ["Fill", "Small beads' share", "Speed"].map(name => tab.value(name)) == ["10", "30", "15"]
  expect is_on(tab, "Pause") and is_on(tab, "Reverse") and fitted_count(tab) == "24 fitted"
  expect rows(tab).size == 1 and not is_on_trial(tab)

  // Only the oldest set makes room for a new one.
  tap_at(tab, point(0.0, -100.0))
  expect fitted_count(tab) == "24 fitted"
  for _ in 0..2 { tab.click("Undo") }
  expect fitted_count(tab) == "5 fitted"
}

test "Scoops lead a bare drum at making a blend and at keeping one, and repeat their figures" {
  set_time_limit(40m)
  tab = open_drum(:unseen)
  for button in ["Mill", "Clear", "Make a blend"] { tab.click(button) }
  wait(74s)
  expect rows(tab) == [] and charted(tab) == ["Now"]
  finish(tab)
  expect is_on(tab, "Pause") and total_turns(tab) == 5.0 and census(tab) == "3,189 small, 805 large"
  bare = rows(tab)[0]
  expect 38 <= bare.percent() <= 52 and bare.story == "Never blended" and not bare.is_leader

  for button in ["Hurry", "Scoops"] { tab.click(button) }
  run_trial(tab, "Make a blend")
  scooped = rows(tab)[0]
  expect 78 <= scooped.percent() <= 88 and scooped.story.starts_with("Blended at ")
  expect 0.8 <= scooped.turns() <= 2.2 and leaders(tab) == [2] and charted(tab) == ["1", "2"]

  for button in ["Hurry", "Storm", "Pour large"] { tab.click(button) }
  wait(5s)
  point_at(tab, point(0.0, 0.0))
  tab.pointer_down()
  wait(300ms)
  tab.pointer_up()
  tab.click("Set up again: trial 2")
  wait(100ms)
  expect is_on(tab, "Pause") and shown_score(tab) < 10 and fitted_count(tab) == "5 fitted"
  expect tab.value("Fill") == "35" and tab.value("Small beads' share") == "45"
  expect tab.is_visible("4.0 rpm") and census(tab) == "3,098 small, 773 large"

  for button in ["Make a blend", "Pause", "All alike", "Pause", "Hurry", "Hurry", "Hurry"] {
    tab.click(button)
    wait(1100ms)
  }

  finish(tab)
  expect rows(tab)[0] == ShownRow { ..scooped, number: 3, is_leader: false } and leaders(tab) == [2]
  expect curves(tab).get("3") == curves(tab).get("2") and charted(tab) == ["1", "2", "3"]
  expect curves(tab).get("3") != curves(tab).get("1")

  run_trial(tab, "Keep a blend")
  expect 77 <= rows(tab)[0].percent() <= 88 and leaders(tab) == [2] and charted(tab) == ["4"]
  tab.click("Clear")
  run_trial(tab, "Keep a blend")
  lost = rows(tab)[0]
  expect 35 <= lost.percent() <= 48 and lost.story.starts_with("Fell under 75% at ")
  expect lost.turns() <= 1.0 and leaders(tab) == [4, 2]
}

test "the chart has the running trial or else the chosen row, with its rivals and its own scores" {
  set_time_limit(12m)
  tab = open_quick_drum()
  for button in ["Make a blend", "Keep a blend"] { run_trial(tab, button) }
  expect charted(tab) == ["2"] and tab.texts(css(".curves .blended")) == ["75%"]

  // The plot is 120 high and 200 wide, and its corner at 0% and no turns is at 32,130.
  points = (curves(tab).get("2") else "").words().list()
  expect points.size == 101 and points[100] == "232,{130 - shown_score(tab) * 120 / 100}"

  tab.press_in("Chart trial 1", "space")
  expect charted(tab) == ["1"] and is_on(tab, "Chart trial 1") and not is_on(tab, "Chart trial 2")
  tab.click("Keep a blend")
  wait(1s)
  expect charted(tab) == ["2", "Now"] and tab.texts(css(".curve.shown")) == ["Now"]
  expect (curves(tab).get("2") else "").starts_with(curves(tab).get("Now") else "none")
  tab.click("Stop")
  expect charted(tab) == ["1"]
  run_trial(tab, "Keep a blend")
  expect charted(tab) == ["2", "3"] and tab.texts(css(".curve.shown")) == ["3"]
}

test "the order in which the paddles were drawn makes no difference" {
  set_time_limit(12m)
  tab = open_quick_drum()
  tab.click("Pause")
  places = [point(0.0, -100.0), point(6.0, -110.0), point(-70.0, 70.0)]
  for order in [places.reversed(), places.map(at => at)] {
    // A refill puts the paused drum back at the same angle.
    tab.click("Refill blended")
    wait(100ms)
    for at in order { tap_at(tab, at) }
    run_trial(tab, "Keep a blend")
    tab.click("Clear")
  }

  expect charted(tab) == ["1", "2"] and curves(tab).get("1") == curves(tab).get("2")
}

test "a trial switches Rock off, and has the figures of one that never met it" {
  set_time_limit(12m)
  tab = open_quick_drum()
  run_trial(tab, "Make a blend")
  for button in ["Rock", "Pause"] { tab.click(button) }

  // The drum is on its way back by then.
  wait(1500ms)
  tab.click("Make a blend")
  expect news(tab) == "Rock was switched off, since a trial turns one way."
  expect not is_on(tab, "Rock")
  finish(tab)
  [second, first] = rows(tab) else panic("there aren't two rows")
  expect second == ShownRow { ..first, number: 2, is_leader: false }
  expect charted(tab) == ["1", "2"] and curves(tab).get("1") == curves(tab).get("2")

  tab.click("Make a blend")
  wait(200ms)
  tab.click("Rock")
  wait(200ms)
  expect news(tab) == "A trial was abandoned because Rock was switched on." and is_on(tab, "Rock")

  // A trial that's refused changes nothing.
  tab.type("Speed", "0")
  tab.click("Make a blend")
  expect is_on(tab, "Rock")
  tab.click("Set up again: trial 1")
  expect not is_on(tab, "Rock") and rows(tab) == [second, first]
}

test "the column says what it's for until it has a row, whose small print breaks between phrases" {
  set_time_limit(12m)
  tab = open_quick_drum()
  expect tab.texts(css(".trials > p")).has(purpose) and tab.count(css(".results")) == 0
  run_trial(tab, "Make a blend")
  expect not tab.is_visible(purpose)

  tab.resize(1200, 760)
  phrases = css(".trial-settings span")
  expect tab.texts(phrases) == ["Make a blend,", "20.0 rpm clockwise,", "Fill 10%, Small 45%"]
  for box in tab.bounding_boxes(phrases) {
    expect box.height < 16.0 and not box.overlaps(tab.bounding_box("Set up again: trial 1"))
  }
}

// README.md gives this as its example.
test "Mill makes a blend with its scoops, and not without them" {
  set_time_limit(20m)
  tab = open_drum(:unseen)
  for button in ["Mill", "Hurry"] { tab.click(button) }
  run_trial(tab, "Make a blend")
  expect news(tab) == "Trial 1 ended at 83% (82% to 85%). Blended at 1.35 turns."
  tab.click("Clear")
  run_trial(tab, "Make a blend")
  expect news(tab) == "Trial 2 ended at 45% (42% to 50%). Never blended." and leaders(tab) == [1]
}

test "at Fill 20% and 20 rpm, Scoops lose a blend for a while, and a bare drum makes one" {
  set_time_limit(12m)
  tab = open_drum(:unseen)
  tab.type("Fill", "20")
  tab.type("Speed", "15")
  for button in ["Hurry", "Scoops"] { tab.click(button) }
  run_trial(tab, "Keep a blend")
  expect census(tab) == "1,744 small, 446 large"
  expect news(tab) == "Trial 1 ended at 77% (74% to 80%). Fell under 75% at 4.75 turns."
  tab.click("Clear")
  run_trial(tab, "Make a blend")
  expect census(tab) == "1,822 small, 460 large"
  expect news(tab) == "Trial 2 ended at 95% (92% to 98%). Blended at 2.00 turns."
}
