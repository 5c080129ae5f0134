// Helpers that open the page, touch it and read its picture.
import math { tau }
import test_tabs { BrowserTab, TestColor, css, open_blank_tab, role, wait }
import ../rules/beads { Point, direction, point }

// Painting is most of a test's time, so only `drawn` has a large window and draws the drum. At 30
// frames a second the drum loses about 3% of its time, so a test that goes by the clock uses
// `timed`, where it keeps up.
pub table Screen | width: Int | height: Int | frame_rate: Int? | has_touch: Bool {
  drawn          | 900        | 570         | none             | false
  unseen         | 360        | 600         | 30               | false
  timed          | 360        | 600         | 50               | false
  phone          | 390        | 800         | 30               | true
}

// Opens the page with a GPU, and waits for its first few frames.
pub fn open_drum(screen: Screen = :drawn) -> BrowserTab {
  tab = open_blank_tab()
  tab.add_gpu()
  if screen.has_touch { tab.add_touch_screen() }
  if screen != :drawn { tab.set_gpu_drawing(false) }
  if screen.frame_rate is some(rate) { tab.set_frame_rate(rate) }
  tab.resize(screen.width, screen.height)
  tab.visit("/")
  wait(if screen == :drawn { 50ms } else { 100ms })
  tab
}

// With Fill 10% and 20 rpm, a trial takes 15 seconds, or 5 in a hurry.
pub fn open_quick_drum() -> BrowserTab {
  tab = open_drum(:unseen)
  tab.type("Fill", "10")
  tab.type("Speed", "15")
  tab.click("Hurry")
  tab
}

// Lets time pass, and only draws the end of it.
pub fn run_for(tab: BrowserTab, time: Duration) {
  tab.set_gpu_drawing(false)
  wait(time)
  tab.set_gpu_drawing(true)
  wait(40ms)
}

// The canvas's shorter side shows 380 of the world's units, with the axle in the middle.
pub fn pixel_of(tab: BrowserTab, at: Point) -> Point {
  box = tab.bounding_box(css("canvas"))
  point(box.width, box.height) / 2.0 + at * (min(box.width, box.height) / 380.0)
}

pub fn color_at(tab: BrowserTab, at: Point) -> TestColor {
  pixel = pixel_of(tab, at)
  tab.color_at(css("canvas"), pixel.x, pixel.y)
}

// Twenty colors, from a few beads' widths around a place.
pub fn colors_near(tab: BrowserTab, at: Point) -> List<TestColor> {
  List.filled_by(20, k => color_at(tab, at + direction(F64(k) * 2.4) * (F64(k) * 0.4)))
}

pub fn shown_score(tab: BrowserTab) -> Int {
  tab.texts(css(".score strong"))[0].cut('%').0.to_int() else panic("there's no score")
}

pub fn total_turns(tab: BrowserTab) -> F64 {
  shown = tab.texts(css("section:has(.chart) header span"))[0]
  shown.cut(' ').0.to_float() else panic("there's no total")
}

pub fn held_line(tab: BrowserTab) -> Text { tab.texts(css(".chart + p"))[0] }

// The gauge runs clockwise over 0.86 of a turn, and has its middle at the top.
pub fn on_gauge(percent: Int) -> Point {
  direction((F64(percent - 50) * 0.0086 - 0.25) * tau) * 179.0
}

// A few degrees of the ring's bars, at half of their full length.
pub fn bars_near(tab: BrowserTab, angle: F64) -> List<TestColor> {
  List.filled_by(8, k => color_at(tab, direction(angle + F64(k) * 0.01) * 166.0))
}

pub fn census(tab: BrowserTab) -> Text { tab.texts(css(".census"))[0] }

// How many small beads the panel counts, and how many large.
pub fn bead_counts(tab: BrowserTab) -> (Int, Int) {
  numbers = census(tab).replace(",", "").words().list().filter_map(word => word.to_int())
  (numbers[0], numbers[1])
}

pub fn fitted_count(tab: BrowserTab) -> Text { tab.texts(css(".fitted"))[0] }

pub fn news(tab: BrowserTab) -> Text { tab.texts(css(".trials > [role=status]")).join("") }

pub fn is_on_trial(tab: BrowserTab) -> Bool { tab.is_visible(role(:button, "Stop")) }

// Unless it's disturbed, this trial ends with `known_ending`.
pub fn start_known_trial(tab: BrowserTab) {
  tab.type("Fill", "20")
  tab.type("Speed", "15")
  tab.click("Keep a blend")
  wait(200ms)
}

pub const known_ending = "Trial 1 ended at 94% (93% to 98%). Held throughout."

pub fn finish(tab: BrowserTab) {
  expect is_on_trial(tab)
  for _ in 0..300 {
    wait(300ms)
    if not is_on_trial(tab) { return }
  }

  panic("the trial didn't end")
}

pub fn run_trial(tab: BrowserTab, button: Str) {
  tab.click(button)
  finish(tab)
}

pub fn is_on(tab: BrowserTab, button: Str) -> Bool {
  tab.attribute(button, "aria-pressed") == "true"
}

pub fn is_turning(tab: BrowserTab) -> Bool {
  run_for(tab, 200ms)
  before = colors_near(tab, point(0.0, 110.0))
  run_for(tab, 100ms)
  colors_near(tab, point(0.0, 110.0)) != before
}

pub fn point_at(tab: BrowserTab, at: Point) {
  pixel = pixel_of(tab, at)
  tab.point_at(css("canvas"), pixel.x, pixel.y)
}

pub fn tap_at(tab: BrowserTab, at: Point) {
  point_at(tab, at)
  tab.pointer_down()
  tab.pointer_up()
}

// Draws 24 evenly spaced paddles from the wall to the axle.
pub fn draw_spokes(tab: BrowserTab) {
  tab.type("Copies", "8")
  for k in 0..3 {
    point_at(tab, direction(F64(k) * tau / 24.0) * 140.0)
    tab.pointer_down()
    point_at(tab, point(0.0, 0.0))
    tab.pointer_up()
  }
}

// Level strokes, side by side, cover the bottom of a paused drum as it's tilted for a refill.
pub fn draw_floor(tab: BrowserTab) {
  tab.type("Copies", "1")
  for k in 0..20 {
    y = 149.0 - F64(k) * 3.0
    x = (150.0 * 150.0 - y * y).sqrt()
    point_at(tab, point(-x, y).rotate(direction(0.25)))
    tab.pointer_down()
    point_at(tab, point(x, y).rotate(direction(0.25)))
    tab.pointer_up()
  }
}

pub fn is_gold(color: TestColor) -> Bool { Int(color.r) > Int(color.b) + 40 and color.g > color.b }

pub fn is_blue(color: TestColor) -> Bool { Int(color.b) > Int(color.r) + 40 and color.b > color.g }

pub fn is_dark(color: TestColor) -> Bool { max(color.r, max(color.g, color.b)) < 75 }

pub fn is_green(color: TestColor) -> Bool { Int(color.g) > Int(color.r) + 60 and color.g > color.b }

pub fn is_silver(color: TestColor) -> Bool {
  color.g > 140 and (Int(color.r) - Int(color.b)).abs() < 25
}

pub fn is_red(color: TestColor) -> Bool { Int(color.r) > Int(color.g) + 50 }
