// Fingers on the panel of a phone.
import test_tabs { BrowserTab, css, open_blank_tab, role, wait }
import ./viewer { census, finish, news }

with test_tabs

const share = "Small beads' share"
const sliders: List<Text> = ["Speed", "Copies", "Fill", share]

fn open_phone() -> BrowserTab {
  tab = open_blank_tab()
  tab.add_gpu()
  tab.add_touch_screen()
  tab.set_gpu_drawing(false)
  tab.set_frame_rate(30)
  tab.resize(390, 800)
  tab.visit("/")
  wait(100ms)
  tab
}

fn start_quick_trial(tab: BrowserTab) {
  tab.type("Fill", "20")
  tab.type("Speed", "15")
  tab.click("Keep a blend")
  wait(200ms)
}

fn is_on_trial(tab: BrowserTab) -> Bool { tab.is_visible(role(:button, "Stop")) }

// Where each slider's knob is, and what it says.
fn readings(tab: BrowserTab) -> List<Text> {
  words = tab.texts(css(".slider span"))
  List.filled_by(sliders.size, i => "{tab.value(sliders[i])}: {words[i]}")
}

// How far the panel has been scrolled.
fn scrolled(tab: BrowserTab) -> F64 { -tab.bounding_box(css("h1")).y }

// Puts a finger on a control, and swipes 100 pixels in a direction that the panel can scroll.
fn swipe_from(tab: BrowserTab, control: Str, x: F64) {
  tab.finger_down(control, x, 10.0)
  before = scrolled(tab)
  wait(100ms)
  tab.finger_move(control, x, if tab.bounding_box(control).y < 580.0 { 110.0 } else { -90.0 })
  wait(100ms)
  tab.finger_up()
  wait(100ms)
  expect (scrolled(tab) - before).abs() > 50.0
}

test "a swipe that begins on a slider only scrolls the panel" {
  set_time_limit(12m)
  tab = open_phone()
  start_quick_trial(tab)
  for (slider, x) in [("Fill", 190.0), (share, 190.0), ("Speed", 30.0), ("Copies", 190.0)] {
    swipe_from(tab, slider, x)
    expect readings(tab) == ["15: 20.0 rpm", "4: 4", "20: 20%", "45: 45%"]
    expect census(tab) == "1,822 small, 460 large" and is_on_trial(tab)
  }

  finish(tab)
  expect news(tab) == "Trial 1 ended at 94% (93% to 98%). Held throughout."
}

fn value_of(tab: BrowserTab, slider: Str) -> Int {
  tab.value(slider).to_int() else panic("a slider has a number")
}

// The knob is 16 pixels wide, and its middle stops half of that from each end of the track.
fn x_of(tab: BrowserTab, slider: Str, value: Int) -> F64 {
  ends = ["min", "max"].filter_map(end => tab.attribute(slider, end)?.to_int())
  8.0 + (tab.bounding_box(slider).width - 16.0) * F64(value - ends[0]) / F64(ends[1] - ends[0])
}

// Slides a finger sideways from the knob, and leaves it down.
fn slide(tab: BrowserTab, slider: Str, to: Int) {
  tab.finger_down(slider, x_of(tab, slider, value_of(tab, slider)), 10.0)
  tab.finger_move(slider, x_of(tab, slider, to), 10.0)
  wait(100ms)
  expect value_of(tab, slider) == to
}

test "after an interrupted touch a slider goes back, and nothing else changes" {
  set_time_limit(12m)
  tab = open_phone()
  tab.click("Keep a blend")
  for (slider, to) in [("Fill", 68), (share, 70), ("Speed", 11), ("Copies", 7)] {
    slide(tab, slider, to)
    tab.cancel_touch()
    wait(100ms)
    expect readings(tab) == ["4: 1.7 rpm", "4: 4", "55: 55%", "45: 45%"]
    expect census(tab) == "5,011 small, 1,265 large" and is_on_trial(tab)
  }

  tab.click("Refill blended")
  wait(100ms)
  expect census(tab) == "5,011 small, 1,265 large"
}
