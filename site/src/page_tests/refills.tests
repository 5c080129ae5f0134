// The beads that a refill lays, and how it goes around the paddles.
import test_tabs { css, wait }
import ../rules/beads { point }
import ../rules/bed { is_hidden }
import ../rules/filling { Recipe }
import ../rules/paddles { Paddle }
import ./viewer {
  bead_counts, census, color_at, colors_near, draw_floor, draw_spokes, is_blue, is_dark, is_gold,
  on_gauge, open_drum, run_for, shown_score,
}

with test_tabs

test "the sliders choose the beads, and layers put the small ones on top" {
  set_time_limit(12m)
  tab = open_drum()
  expect census(tab) == "5,011 small, 1,265 large"
  tab.type("Fill", "40")
  tab.type("Small beads' share", "50")
  tab.click("Refill in layers")
  run_for(tab, 600ms)
  expect census(tab) == "4,050 small, 836 large"
  expect colors_near(tab, point(0.0, 50.0)).count(is_gold) >= 12
  expect colors_near(tab, point(0.0, 120.0)).count(is_blue) >= 12
  expect shown_score(tab) < 10 and tab.is_visible("Sorted")
  expect is_dark(color_at(tab, on_gauge(20))) and not is_dark(color_at(tab, on_gauge(0)))
}

test "a refill leaves out the beads that 24 spokes would hide" {
  set_time_limit(12m)
  tab = open_drum()
  tab.click("Pause")
  draw_spokes(tab)
  run_for(tab, 250ms)
  expect tab.is_visible("24 fitted") and census(tab) == "5,011 small, 1,265 large"

  tab.click("Refill blended")
  wait(20ms)
  (small, large) = bead_counts(tab)
  expect 4750 <= small + large <= 5050

  // A large bead has the area of 4.84 small ones.
  expect 0.42 <= F64(small) / (F64(small) + 4.84 * F64(large)) <= 0.48
}

// No frame is drawn between the clicks, so it's their order that has to count.
test "a refill goes around the paddles of that moment, and clearing them adds no beads" {
  set_time_limit(12m)
  tab = open_drum()
  for button in ["Fins", "Refill blended", "Clear"] { tab.click(button) }
  wait(20ms)
  (small, large) = bead_counts(tab)
  expect 6020 <= small + large <= 6170
  run_for(tab, 250ms)
  expect bead_counts(tab) == (small, large)

  for button in ["Refill blended", "Fins"] { tab.click(button) }
  run_for(tab, 250ms)
  expect census(tab) == "5,011 small, 1,265 large"
}

// The counts for a recipe, less the beads that the paddles would hide.
fn counts_around(fitted: [Paddle], recipe: Recipe, seed: Int) -> (Int, Int) {
  kept = filling.fill(recipe, seed).filter(bead => not is_hidden(bead, fitted))
  (kept.count(bead => bead.size == :small), kept.count(bead => bead.size == :large))
}

test "the sliders and Refill in layers go around the paddles, and an experiment around its own" {
  set_time_limit(12m)
  tab = open_drum()
  tab.click("Fins")
  tab.type("Fill", "40")
  tab.press("enter")
  wait(20ms)
  expect bead_counts(tab) == counts_around(paddles.fins(), Recipe { fill: 40, small: 45 }, 2)

  tab.type("Small beads' share", "50")
  tab.press("enter")
  wait(20ms)
  expect bead_counts(tab) == counts_around(paddles.fins(), Recipe { fill: 40, small: 50 }, 3)

  tab.click("Refill in layers")
  wait(20ms)
  layered = Recipe { fill: 40, small: 50, is_layered: true }
  expect bead_counts(tab) == counts_around(paddles.fins(), layered, 4)

  tab.click("Mill")
  wait(20ms)
  mill = Recipe { fill: 35, small: 45, is_layered: true }
  expect bead_counts(tab) == counts_around(paddles.scoops(), mill, 5)
}

test "a refill that's all under paddles leaves an empty drum, which goes on turning" {
  set_time_limit(12m)
  tab = open_drum()
  tab.set_gpu_drawing(false)
  tab.click("Pause")
  tab.click("Refill blended")
  wait(20ms)
  draw_floor(tab)
  tab.type("Fill", "10")
  tab.type("Speed", "15")
  tab.click("Pause")
  run_for(tab, 2s)
  expect census(tab) == "0 small, 0 large" and tab.is_visible("0.5 turns")
  expect tab.texts(css(".score")) == ["Nothing to mix"]
}
