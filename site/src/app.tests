import math { tau }
import random
import test_tabs { BrowserTab, TestColor, css, open_tab, role, wait }
import ./rules/beads { Point, direction, point }
import ./rules/bed { is_hidden }
import ./rules/filling { Recipe }
import ./rules/mixing
import ./rules/paddles { Paddle }
import ./viewer {
  bars_near, bead_counts, census, color_at, colors_near, draw_floor, draw_spokes, fitted_count,
  held_line, is_blue, is_dark, is_gold, is_green, is_on, is_red, is_silver, is_turning, on_gauge,
  open_drum, pixel_of, point_at, run_for, shown_score, tap_at, total_turns,
}

with test_tabs

test "the first picture has both sizes of bead below, air above, and a rim around them" {
  set_time_limit(12m)
  tab = open_drum()
  bed = colors_near(tab, point(0.0, 80.0))
  expect bed.count(is_gold) >= 4 and bed.count(is_blue) >= 4
  expect colors_near(tab, point(0.0, -80.0)).all(is_dark)
  expect is_gold(color_at(tab, point(0.0, -153.0)))

  // The drum turns clockwise, so the bed is higher on the left.
  expect colors_near(tab, point(-110.0, -20.0)).any(is_blue)
  expect colors_near(tab, point(110.0, -20.0)).all(is_dark)
}

// The proofs stop at the list that the scene is given, and at the report that the machine keeps.
test "each bead is drawn in its own place, and the figures shown are for those beads" {
  set_time_limit(20m)
  tab = open_drum()
  tab.click("Pause")
  tab.type("Fill", "10")
  tab.type("Small beads' share", "10")
  tab.click("Refill in layers")
  run_for(tab, 20ms)

  // This is the page's fourth batch, and it's tilted as it was poured.
  laid = filling.fill(Recipe { fill: 10, small: 10, is_layered: true }, 4)
  for bead in laid {
    color = color_at(tab, bead.at.rotate(direction(0.25)))
    expect (color.r > color.b) == (bead.size == :small) and not is_dark(color)
  }

  expect census(tab) == "202 small, 376 large" and mixing.measure(laid).overall == shown_score(tab)
}

test "the picture comes back after the GPU is lost" {
  set_time_limit(12m)
  tab = open_drum()
  tab.lose_gpu(missing_for: 1s)
  run_for(tab, 2100ms)
  expect colors_near(tab, point(0.0, 80.0)).any(is_blue)
}

test "a browser with no GPU is told so" {
  expect open_tab("/").is_visible("This page needs WebGPU.")
}

test "a fresh blend lights the whole gauge, and the bars beside the beads" {
  set_time_limit(12m)
  tab = open_drum()
  run_for(tab, 600ms)
  expect shown_score(tab) >= 97 and tab.is_visible("Blended")
  expect [2, 50, 94].all(percent => is_green(color_at(tab, on_gauge(percent))))

  // The bars have turned with the bed, so they're lit just above nine o'clock and not below three.
  expect bars_near(tab, 0.25 * tau).any(is_green) and bars_near(tab, 0.52 * tau).any(is_green)
  expect bars_near(tab, 0.75 * tau).all(is_dark) and bars_near(tab, 0.97 * tau).all(is_dark)
}

test "the sliders choose the beads, and layers put the small ones on top" {
  set_time_limit(12m)
  tab = open_drum()
  expect census(tab) == "5,011 small, 1,265 large"
  tab.type("Fill", "40")
  tab.type("Small beads' share", "50")
  tab.click("Refill in layers")
  run_for(tab, 600ms)
  expect census(tab) == "4,050 small, 836 large"
  expect colors_near(tab, point(0.0, 50.0)).count(is_gold) >= 12
  expect colors_near(tab, point(0.0, 120.0)).count(is_blue) >= 12
  expect shown_score(tab) < 10 and tab.is_visible("Sorted")
  expect is_dark(color_at(tab, on_gauge(20))) and not is_dark(color_at(tab, on_gauge(0)))
}

test "the drum stops when it's paused, or when its speed is zero" {
  set_time_limit(12m)
  tab = open_drum()
  tab.click("Pause")
  expect not is_turning(tab)
  tab.click("Pause")
  expect is_turning(tab)
  tab.type("Speed", "0")
  expect tab.is_visible("0.0 rpm") and not is_turning(tab)
}

// Without Hurry, the bed would only just have come level.
test "in reverse the bed climbs the other wall, and Hurry gets it there sooner" {
  set_time_limit(12m)
  tab = open_drum()
  tab.click("Reverse")
  tab.click("Hurry")
  run_for(tab, 1300ms)
  expect colors_near(tab, point(110.0, -35.0)).any(is_blue)
  expect colors_near(tab, point(-110.0, -15.0)).all(is_dark)
}

test "a stroke makes a paddle and its copies, which turn with the drum and can be undone" {
  set_time_limit(12m)
  tab = open_drum()
  tab.type("Copies", "2")
  point_at(tab, point(0.0, -100.0))
  tab.pointer_down()
  expect not is_turning(tab)
  point_at(tab, point(50.0, -100.0))
  wait(20ms)
  on_paddles = [point(0.0, -130.0), point(30.0, -100.0), point(0.0, 130.0), point(-30.0, 100.0)]
  expect on_paddles.all(at => is_silver(color_at(tab, at)))
  expect is_dark(color_at(tab, point(-30.0, -100.0)))

  // At 1.7 turns a minute, the drum turns by 0.178 radians in a second.
  tab.pointer_up()
  run_for(tab, 960ms)
  carried = point(0.0, -130.0).rotate(direction(0.178))
  expect is_silver(color_at(tab, carried)) and tab.is_visible("2 fitted")

  tab.click("Pause")
  tab.click("Undo")
  wait(20ms)
  expect is_dark(color_at(tab, carried)) and tab.is_disabled("Undo")
}

test "a paddle can be drawn with the keyboard alone" {
  set_time_limit(12m)
  tab = open_drum()
  tab.click("Pause")
  tab.type("Copies", "1")

  // The hand starts 100 units above the axle, and each arrow moves it by 5.
  tab.focus(css("canvas"))
  tab.press("enter")
  for key in ["down", "down", "right", "right", "right", "right"] { tab.press(key) }
  tab.press("enter")
  wait(20ms)
  expect tab.is_visible("1 fitted")
  on_paddle = [point(0.0, -130.0), point(0.0, -95.0), point(15.0, -90.0)]
  expect on_paddle.all(at => is_silver(color_at(tab, at)))
  expect is_dark(color_at(tab, point(-15.0, -90.0)))
}

test "each of the hand's tools does the same by keys as by the pointer" {
  set_time_limit(20m)
  tool = each("Draw paddles", "Pour small", "Pour large")
  var outcomes = List<(Text, Text, List<TestColor>)>()
  for is_by_keys in [false, true] {
    tab = open_drum()
    tab.click("Pause")
    tab.click("Refill blended")
    tab.click(tool)
    if is_by_keys {
      tab.focus(css("canvas"))
      for key in ["left", "up", "space"] { tab.press(key) }
    } else {
      point_at(tab, point(-5.0, -105.0))
      tab.pointer_down()
    }

    run_for(tab, 100ms)
    if is_by_keys { tab.press("space") } else { tab.pointer_up() }
    run_for(tab, 250ms)
    outcomes.push((fitted_count(tab), census(tab), colors_near(tab, point(-5.0, -105.0))))
    tab.close()
  }

  expect outcomes[0] == outcomes[1] and not outcomes[0].2.all(is_dark)
}

test "a stroke by keys is dropped by Escape, and kept if the focus or a pointer takes over" {
  set_time_limit(2m)
  tab = open_tab("/")
  tab.focus(css("canvas"))
  for key in ["enter", "escape"] { tab.press(key) }
  expect tab.is_visible("None yet")
  for key in ["enter", "tab"] { tab.press(key) }
  expect tab.is_visible("4 fitted")
  tab.press_in(css("canvas"), "enter")
  tap_at(tab, point(80.0, 0.0))
  expect tab.is_visible("12 fitted")
}

type Grip = mouse | finger | keys

fn put_down(tab: BrowserTab, grip: Grip, at: Point) {
  match grip {
    :mouse => {
      point_at(tab, at)
      tab.pointer_down()
    }
    :finger => tab.finger_down(css("canvas"), pixel_of(tab, at).x, pixel_of(tab, at).y)
    :keys => tab.press_in(css("canvas"), "enter")
  }
}

// Escape has lifted a hand that the keys put down, so they only move it.
fn drag_and_let_go(tab: BrowserTab, grip: Grip, to: Point, while_down: fn()) {
  match grip {
    :mouse => point_at(tab, to)
    :finger => tab.finger_move(css("canvas"), pixel_of(tab, to).x, pixel_of(tab, to).y)
    :keys => tab.press("down")
  }

  while_down()
  if grip == :mouse { tab.pointer_up() }
  if grip == :finger { tab.finger_up() }
}

// Whether a stroke, or the dotted line for one, comes down from the top of the drum.
fn shows_a_line(tab: BrowserTab) -> Bool {
  run_for(tab, 40ms)
  colors = List.filled_by(12, k => color_at(tab, point(0.0, F64(k) * 0.7 - 130.0)))
  tab.set_gpu_drawing(false)
  not colors.all(is_dark)
}

// A finger doesn't give the drum the focus. Petals has a tooltip, which Escape also closes.
test "Escape ends a press of any tool by any means, wherever the focus is, and the next one works" {
  set_time_limit(20m)
  (grip, is_focus_moved) = each(
    (Grip.keys, false),
    (Grip.mouse, false),
    (Grip.mouse, true),
    (Grip.finger, false),
    (Grip.finger, true),
  )

  tab = open_drum(:unseen)
  tab.type("Fill", "10")
  tab.type("Speed", "12")
  for tool in ["Pour small", "Pour large", "Draw paddles"] {
    tab.click(tool)
    wait(250ms)
    before = census(tab)
    put_down(tab, grip, point(0.0, -100.0))
    if is_focus_moved {
      tab.focus("Core")
      tab.press("shift+tab")
    }

    wait(400ms)
    tab.press("escape")
    wait(250ms)
    (turns, poured) = (total_turns(tab), census(tab))
    expect (poured == before) == (tool == "Draw paddles")
    drag_and_let_go(tab, grip, point(0.0, -60.0), () => {
      wait(900ms)
      expect total_turns(tab) > turns
      if tool == "Draw paddles" { expect shows_a_line(tab) == (grip == :keys) }
    })

    wait(250ms)
    expect census(tab) == poured and fitted_count(tab) == "None yet" and tab.is_disabled("Undo")
  }

  put_down(tab, grip, point(0.0, -100.0))
  drag_and_let_go(tab, grip, point(0.0, -60.0), () => {})
  if grip == :keys { tab.press("enter") }
  expect fitted_count(tab) == "4 fitted"
}

test "scoops carry beads to the top of the drum, whether they're fitted before a refill or after" {
  set_time_limit(12m)
  tab = open_drum()
  tab.type("Fill", "20")
  for button in each(["Scoops", "Refill blended"], ["Refill blended", "Scoops"]) {
    tab.click(button)
    wait(20ms)
  }

  tab.type("Speed", "11")
  run_for(tab, 3s)
  high_up = List.filled_by(60, k => color_at(tab, direction(-2.7 + F64(k) * 0.022) * 115.0))
  expect high_up.count(color => is_gold(color) or is_blue(color)) >= 5
}

test "a refill leaves out the beads that 24 spokes would hide" {
  set_time_limit(12m)
  tab = open_drum()
  tab.click("Pause")
  draw_spokes(tab)
  run_for(tab, 250ms)
  expect tab.is_visible("24 fitted") and census(tab) == "5,011 small, 1,265 large"

  tab.click("Refill blended")
  wait(20ms)
  (small, large) = bead_counts(tab)
  expect 4750 <= small + large <= 5050

  // A large bead has the area of 4.84 small ones.
  expect 0.42 <= F64(small) / (F64(small) + 4.84 * F64(large)) <= 0.48
}

// No frame is drawn between the clicks, so it's their order that has to count.
test "a refill goes around the paddles of that moment, and clearing them adds no beads" {
  set_time_limit(12m)
  tab = open_drum()
  for button in ["Fins", "Refill blended", "Clear"] { tab.click(button) }
  wait(20ms)
  (small, large) = bead_counts(tab)
  expect 6020 <= small + large <= 6170
  run_for(tab, 250ms)
  expect bead_counts(tab) == (small, large)

  for button in ["Refill blended", "Fins"] { tab.click(button) }
  run_for(tab, 250ms)
  expect census(tab) == "5,011 small, 1,265 large"
}

// The counts for a recipe, less the beads that the paddles would hide.
fn counts_around(fitted: [Paddle], recipe: Recipe, seed: Int) -> (Int, Int) {
  kept = filling.fill(recipe, seed).filter(bead => not is_hidden(bead, fitted))
  (kept.count(bead => bead.size == :small), kept.count(bead => bead.size == :large))
}

test "the sliders and Refill in layers go around the paddles, and an experiment around its own" {
  set_time_limit(12m)
  tab = open_drum()
  tab.click("Fins")
  tab.type("Fill", "40")
  tab.press("enter")
  wait(20ms)
  expect bead_counts(tab) == counts_around(paddles.fins(), Recipe { fill: 40, small: 45 }, 2)

  tab.type("Small beads' share", "50")
  tab.press("enter")
  wait(20ms)
  expect bead_counts(tab) == counts_around(paddles.fins(), Recipe { fill: 40, small: 50 }, 3)

  tab.click("Refill in layers")
  wait(20ms)
  layered = Recipe { fill: 40, small: 50, is_layered: true }
  expect bead_counts(tab) == counts_around(paddles.fins(), layered, 4)

  tab.click("Mill")
  wait(20ms)
  mill = Recipe { fill: 35, small: 45, is_layered: true }
  expect bead_counts(tab) == counts_around(paddles.scoops(), mill, 5)
}

test "a refill that's all under paddles leaves an empty drum, which goes on turning" {
  set_time_limit(12m)
  tab = open_drum()
  tab.set_gpu_drawing(false)
  tab.click("Pause")
  tab.click("Refill blended")
  wait(20ms)
  draw_floor(tab)
  tab.type("Fill", "10")
  tab.type("Speed", "15")
  tab.click("Pause")
  run_for(tab, 2s)
  expect census(tab) == "0 small, 0 large" and tab.is_visible("0.5 turns")
  expect tab.texts(css(".score")) == ["Nothing to mix"]
}

test "trying Scoops and undoing them costs no bead, and moves none" {
  set_time_limit(12m)
  tab = open_drum()
  tab.click("Pause")
  run_for(tab, 250ms)
  near_wall = List.filled_by(150, k => direction(F64(k) * 0.02) * 135.0)
  before = (near_wall.map(at => color_at(tab, at)), census(tab), shown_score(tab))
  tab.click("Scoops")
  run_for(tab, 250ms)
  expect near_wall.map(at => color_at(tab, at)) != before.0

  tab.click("Undo")
  run_for(tab, 250ms)
  expect (near_wall.map(at => color_at(tab, at)), census(tab), shown_score(tab)) == before
}

test "the oldest paddles make room for new ones" {
  set_time_limit(2m)
  tab = open_tab("/")
  tab.type("Copies", "7")
  for fitted in [7, 14, 21, 21] {
    tap_at(tab, point(0.0, -100.0))
    expect tab.is_visible("{fitted} fitted")
  }

  tab.click("Clear")
  expect tab.is_visible("None yet")
}

test "Undo brings back drawn paddles that Scoops replaced" {
  set_time_limit(2m)
  tab = open_tab("/")
  tap_at(tab, point(0.0, -100.0))
  tab.click("Scoops")
  tab.click("Undo")
  expect tab.is_visible("4 fitted")
}

test "Undo goes back through any changes to the paddles, one at a time" {
  set_time_limit(5m)
  tab = open_tab("/")
  var rng = random.new(each(1..=3)), earlier = List<Text>()
  for _ in 0..6 {
    // Each round is some strokes, which may push out old paddles, and then a button.
    for _ in 0..=rng.below(5) {
      earlier.push(fitted_count(tab))
      tab.type("Copies", "{4 + rng.below(5)}")
      tap_at(tab, point(F64(earlier.size), -100.0))
    }

    earlier.push(fitted_count(tab))
    tab.click(["Fins", "Scoops", "Clear", "Mill", "Petals"][rng.below(5)])
  }

  for count in reverse earlier {
    tab.click("Undo")
    expect fitted_count(tab) == count
  }

  expect tab.is_disabled("Undo")
}

// The bed is layered, so a score that went by color would leap when the beads all look alike.
test "colors change the picture and not the score" {
  set_time_limit(12m)
  tab = open_drum()
  tab.click("Pause")
  tab.click("Refill in layers")
  wait(20ms)
  (before, deep) = (shown_score(tab), point(0.0, 110.0))
  expect 1 <= before <= 10

  var seen: List<List<TestColor>> = [colors_near(tab, deep)]
  for title in ["Sesame and pink pepper", "Blossom and jade", "All alike", "Dyed in stripes"] {
    tab.click(title)
    run_for(tab, 200ms)
    expect shown_score(tab) == before and not seen.has(colors_near(tab, deep))
    seen.push(colors_near(tab, deep))
  }

  expect colors_near(tab, point(-60.0, 90.0)).count(is_red) >= 10
  expect colors_near(tab, point(60.0, 90.0)).count(is_green) >= 10
}

test "stripes are dyed upright, however far the drum has turned" {
  set_time_limit(12m)
  tab = open_drum()
  tab.click("Sun")
  tab.type("Speed", "15")
  run_for(tab, 1300ms)
  tab.click("Dyed in stripes")
  wait(20ms)
  expect colors_near(tab, point(-60.0, 0.0)).count(is_red) >= 10

  // On the right, the beads beside the axle are in flight, with gaps between them.
  expect colors_near(tab, point(60.0, 110.0)).count(is_green) >= 10
}

test "one palette lights up the sliding layer alone" {
  set_time_limit(12m)
  tab = open_drum()
  tab.click("The sliding layer")
  run_for(tab, 500ms)
  expect colors_near(tab, point(0.0, -5.0)).count(is_red) >= 8
  expect not colors_near(tab, point(0.0, 40.0)).any(is_red)
}

test "holding the spout pours beads of one size, until it's let go" {
  set_time_limit(12m)
  tab = open_drum()
  tab.click("Pour large")
  point_at(tab, point(40.0, -100.0))
  tab.pointer_down()
  run_for(tab, 400ms)
  expect colors_near(tab, point(40.0, -85.0)).any(is_blue)

  tab.pointer_up()
  run_for(tab, 250ms)
  poured = census(tab)
  expect poured == "5,011 small, 1,299 large" and tab.is_visible("None yet")
  run_for(tab, 250ms)
  expect census(tab) == poured
}

test "the chart follows the turns and the score, and a refill starts it over" {
  set_time_limit(12m)
  tab = open_drum()
  tab.type("Speed", "12")
  tab.click("Reverse")
  run_for(tab, 1500ms)
  expect tab.is_visible("0.2 turns")
  expect tab.is_visible("Held at 75% or more for 0.2 turns. Best: 0.2.")
  expect tab.attribute(css("polyline"), "points") is some(line)
    and line.ends_with(" 6,{100 - shown_score(tab)}")

  tab.click("Refill in layers")
  run_for(tab, 600ms)
  expect tab.is_visible("0.1 turns")
  expect tab.is_visible("Held at 75% or more for 0.0 turns. Best: 0.0.")
}

// Held and Best, as they're shown.
fn held_and_best(tab: BrowserTab) -> (F64, F64) {
  figures =
    held_line(tab).words().list().filter_map(word => (word.strip_suffix(".") else word).to_float())
  (figures[0], figures[1])
}

test "a low score in a pause resets Held, and leaves Best, the turns and the chart" {
  set_time_limit(12m)
  tab = open_drum(:unseen)
  tab.type("Fill", "10")
  tab.type("Small beads' share", "10")
  tab.type("Speed", "15")
  tab.click("Refill blended")
  wait(4s)
  tab.click("Pause")
  wait(250ms)
  (held, best) = held_and_best(tab)
  expect 1.0 <= held <= 1.2 and held == best
  before = (total_turns(tab), tab.attribute(css(".chart polyline"), "points"))

  tab.click("Pour small")
  for k in 0..10 {
    if shown_score(tab) < 75 { break }
    expect held_and_best(tab) == (held, best)
    point_at(tab, point(F64(k) * 20.0 - 90.0, -80.0))
    tab.pointer_down()
    wait(500ms)
    tab.pointer_up()
  }

  expect shown_score(tab) < 75 and held_and_best(tab) == (0.0, best)
  expect (total_turns(tab), tab.attribute(css(".chart polyline"), "points")) == before
}

test "Held never runs on through a low score, however often the drum is paused" {
  set_time_limit(20m)
  tab = open_drum(:unseen)
  tab.type("Fill", "10")
  tab.type("Speed", "15")
  for button in ["Scoops", "Refill blended"] { tab.click(button) }
  var turns_at_low = 0.0, streaks_ended_in_pause = 0, last_held = 0.0
  while total_turns(tab) < 10.0 {
    tab.click("Pause")
    is_paused = is_on(tab, "Pause")
    wait(if is_paused { 100ms } else { 170ms })
    (held, turns) = (held_and_best(tab).0, total_turns(tab))
    if shown_score(tab) < 75 {
      expect held == 0.0
      turns_at_low = turns
      streaks_ended_in_pause += Int(is_paused and last_held > 0.0)
    }

    // Each of the three figures is rounded to a tenth.
    expect held <= turns - turns_at_low + 0.15
    last_held = held
  }

  expect streaks_ended_in_pause > 0
}

const jam_notice = "The beads have no room to slide. Lower the Fill, or use fewer paddles."

test "a jammed drum says so, and earns no turns until it's refilled" {
  set_time_limit(20m)
  tab = open_drum()
  tab.type("Fill", "85")
  tab.type("Small beads' share", "10")
  tab.click("Fins")
  tab.type("Speed", "15")
  run_for(tab, 30s)
  expect tab.texts(css(".score span")) == ["Jammed"] and tab.texts(role(:alert)) == [jam_notice]

  (turns, held) = (total_turns(tab), held_line(tab))
  expect held != "Held at 75% or more for 0.0 turns. Best: 0.0."
  run_for(tab, 29_960ms)
  expect total_turns(tab).is_near(turns + 10.0, 0.01) and held_line(tab) == held
  expect census(tab) == "1,721 small, 3,200 large" and shown_score(tab) >= 75

  tab.click("Pause")
  run_for(tab, 1500ms)
  expect tab.is_visible("Jammed") and tab.is_visible(jam_notice)
  for (width, height) in [(360, 740), (740, 360), (900, 570)] {
    tab.resize(width, height)
    box = tab.bounding_box(role(:alert))
    expect 0.0 <= box.x and box.x + box.width <= F64(width)
    expect 0.0 <= box.y and box.y + box.height <= F64(height)
    expect not box.overlaps(tab.bounding_box(css(".score")))
  }

  tab.type("Fill", "55")
  tab.press("enter")
  wait(20ms)
  expect tab.texts(css(".score span")) == ["Blended"] and not tab.is_visible(jam_notice)
  expect held_line(tab) == "Held at 75% or more for 0.0 turns. Best: 0.0."

  tab.click("Pause")
  run_for(tab, 1600ms)
  expect held_line(tab) == "Held at 75% or more for 0.5 turns. Best: 0.5."
}

test "an experiment sets the beads, the speed and the paddles" {
  set_time_limit(12m)
  tab = open_drum()
  tab.click("Mill")
  wait(20ms)
  expect census(tab) == "3,098 small, 773 large" and shown_score(tab) < 10
  expect tab.is_visible("4.0 rpm") and tab.is_visible("5 fitted") and tab.value("Fill") == "35"

  tab.click("Petals")
  wait(20ms)
  expect census(tab) == "5,011 small, 1,265 large" and tab.is_visible("None yet")
}

// Hurry gets through the drum's minute in 20 seconds.
test "no experiment jams in its first minute" {
  set_time_limit(20m)
  tab = open_drum()
  tab.set_gpu_drawing(false)
  (title, rpm) = each(("Petals", 1.7), ("Core", 3.0), ("Sun", 3.0), ("Mill", 4.0), ("Storm", 20.0))
  tab.click("Hurry")
  tab.click(title)
  always(() => not tab.is_visible("Jammed"), () => wait(20_200ms))
  expect total_turns(tab) >= rpm - 0.1

  // Mill still does its job, though it's now filled around its scoops.
  if title == "Mill" { expect tab.is_visible("Blended") }
}

test "the page fits a phone" {
  set_time_limit(2m)
  tab = open_tab("/")
  tab.resize(360, 740)
  expect not tab.overflows_horizontally(css("html"))
    and not tab.overflows_horizontally(css("aside"))
  expect tab.bounding_box(css("canvas")).height >= 360.0
}

test "a second finger doesn't end the first one's stroke, or start its own" {
  set_time_limit(2m)
  tab = open_tab("/")
  (first, second) = (pixel_of(tab, point(0.0, -100.0)), pixel_of(tab, point(80.0, 0.0)))
  tab.finger_down(css("canvas"), first.x, first.y)
  tab.finger_down(css("canvas"), second.x, second.y, finger: 2)
  tab.finger_up(finger: 2)
  expect tab.is_visible("None yet")
  tab.finger_up()
  expect tab.is_visible("4 fitted")
}

test "a dotted line shows where a paddle would go" {
  set_time_limit(12m)
  tab = open_drum()
  on_line = List.filled_by(8, k => point(0.0, F64(k) * 0.7 - 130.0))
  expect on_line.all(at => is_dark(color_at(tab, at)))
  point_at(tab, point(0.0, -100.0))
  wait(20ms)
  expect not on_line.all(at => is_dark(color_at(tab, at)))
}

test "once a full, fast drum has stopped, it's still full, and only its surface is lit" {
  set_time_limit(12m)
  tab = open_drum()
  tab.type("Fill", "85")
  tab.type("Small beads' share", "90")
  tab.type("Speed", "12")
  run_for(tab, 7s)
  tab.type("Speed", "0")
  tab.click("The sliding layer")
  run_for(tab, 8s)

  // These go down the middle of the drum, five units apart, so ten are a sixth of its width.
  colors = List.filled_by(59, k => color_at(tab, point(0.0, F64(k) * 5.0 - 145.0)))
  surface = colors.find_where(color => not is_dark(color)) else panic("the drum is empty")
  expect colors[surface..surface + 5].count(is_red) >= 3
  expect not colors[surface + 10..].any(is_red)
  for k in 0..12 {
    expect not colors_near(tab, direction(F64(k) * tau / 22.0) * 138.0).any(is_red)
  }

  // It was poured to about 90 units above the axle.
  expect F64(surface) * 5.0 - 145.0 <= -90.0
}

test "an experiment ends Pause and Reverse, keeps Hurry and the colors, and can be undone" {
  set_time_limit(12m)
  tab = open_drum(:unseen)
  for button in ["Fins", "Pause", "Reverse", "Hurry", "All alike"] { tab.click(button) }
  for (title, beads, speed) in [
    ("Core", "2,976 small, 1,142 large", "3.0 rpm"),
    ("Sun", "5,670 small, 2,175 large", "3.0 rpm"),
    ("Storm", "2,733 small, 690 large", "20.0 rpm"),
  ] {
    tab.click(title)
    wait(100ms)
    expect census(tab) == beads and tab.is_visible(speed) and fitted_count(tab) == "None yet"
  }

  expect not is_on(tab, "Pause") and not is_on(tab, "Reverse")
  expect is_on(tab, "Hurry") and is_on(tab, "All alike")
  tab.click("Undo")
  expect fitted_count(tab) == "4 fitted"
}

test "the keys take the hand no further than the wall, where a press fits nothing" {
  set_time_limit(12m)
  tab = open_drum(:unseen)
  tab.click("Pause")
  tab.type("Copies", "1")
  tab.focus(css("canvas"))
  for _ in 0..30 { tab.press("up") }
  for key in ["enter", "enter"] { tab.press(key) }
  expect fitted_count(tab) == "None yet"
  for key in ["down", "down", "enter", "enter"] { tab.press(key) }
  expect fitted_count(tab) == "1 fitted"
}
