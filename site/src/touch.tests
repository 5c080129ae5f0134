// Fingers on the panel of a phone.
import test_tabs { BrowserTab, css, open_blank_tab, role, wait }
import ./viewer { census, finish, news }

with test_tabs

const share = "Small beads' share"
const sliders: List<Text> = ["Speed", "Copies", "Fill", share]

fn open_phone() -> BrowserTab {
  tab = open_blank_tab()
  tab.add_gpu()
  tab.add_touch_screen()
  tab.set_gpu_drawing(false)
  tab.set_frame_rate(30)
  tab.resize(390, 800)
  tab.visit("/")
  wait(100ms)
  tab
}

fn start_quick_trial(tab: BrowserTab) {
  tab.type("Fill", "20")
  tab.type("Speed", "15")
  tab.click("Keep a blend")
  wait(200ms)
}

fn is_on_trial(tab: BrowserTab) -> Bool { tab.is_visible(role(:button, "Stop")) }

// Where each slider's knob is, and what it says.
fn readings(tab: BrowserTab) -> List<Text> {
  words = tab.texts(css(".slider span"))
  List.filled_by(sliders.size, i => "{tab.value(sliders[i])}: {words[i]}")
}

// How far the panel has been scrolled.
fn scrolled(tab: BrowserTab) -> F64 { -tab.bounding_box(css("h1")).y }

// Puts a finger on a control, and swipes 100 pixels in a direction that the panel can scroll.
fn swipe_from(tab: BrowserTab, control: Str, x: F64) {
  tab.finger_down(control, x, 10.0)
  before = scrolled(tab)
  wait(100ms)
  tab.finger_move(control, x, if tab.bounding_box(control).y < 580.0 { 110.0 } else { -90.0 })
  wait(100ms)
  tab.finger_up()
  wait(100ms)
  expect (scrolled(tab) - before).abs() > 50.0
}

test "a swipe that begins on a slider only scrolls the panel" {
  set_time_limit(12m)
  tab = open_phone()
  start_quick_trial(tab)
  for (slider, x) in [("Fill", 190.0), (share, 190.0), ("Speed", 30.0), ("Copies", 190.0)] {
    swipe_from(tab, slider, x)
    expect readings(tab) == ["15: 20.0 rpm", "4: 4", "20: 20%", "45: 45%"]
    expect census(tab) == "1,822 small, 460 large" and is_on_trial(tab)
  }

  finish(tab)
  expect news(tab) == "Trial 1 ended at 94% (93% to 98%). Held throughout."
}
