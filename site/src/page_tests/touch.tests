// Fingers on the panel of a phone.
import test_tabs { BrowserTab, css, wait }
import ./viewer { census, finish, is_on_trial, known_ending, news, open_drum, start_known_trial }

with test_tabs

const share = "Small beads' share"
const sliders: List<Text> = ["Speed", "Copies", "Fill", share]

// Where each slider's knob is, and what it says.
fn readings(tab: BrowserTab) -> List<Text> {
  words = tab.texts(css(".slider span"))
  List.filled_by(sliders.size, i => "{tab.value(sliders[i])}: {words[i]}")
}

// How far the panel has been scrolled.
fn scrolled(tab: BrowserTab) -> F64 { -tab.bounding_box(css("h1")).y }

// Puts a finger on a control, and swipes 100 pixels in a direction that the panel can scroll.
fn swipe_from(tab: BrowserTab, control: Str, x: F64) {
  tab.finger_down(control, x, 10.0)
  before = scrolled(tab)
  wait(100ms)
  tab.finger_move(control, x, if tab.bounding_box(control).y < 580.0 { 110.0 } else { -90.0 })
  wait(100ms)
  tab.finger_up()
  wait(100ms)
  expect (scrolled(tab) - before).abs() > 50.0
}

test "a swipe that begins on a slider only scrolls the panel" {
  set_time_limit(12m)
  tab = open_drum(:phone)
  start_known_trial(tab)
  for (slider, x) in [("Fill", 190.0), (share, 190.0), ("Speed", 30.0), ("Copies", 190.0)] {
    swipe_from(tab, slider, x)
    expect readings(tab) == ["15: 20.0 rpm", "4: 4", "20: 20%", "45: 45%"]
    expect census(tab) == "1,822 small, 460 large" and is_on_trial(tab)
  }

  finish(tab)
  expect news(tab) == known_ending
}

fn value_of(tab: BrowserTab, slider: Str) -> Int {
  tab.value(slider).to_int() else panic("a slider has a number")
}

// The knob is 16 pixels wide, and its middle stops half of that from each end of the track.
fn x_of(tab: BrowserTab, slider: Str, value: Int) -> F64 {
  ends = ["min", "max"].filter_map(end => tab.attribute(slider, end)?.to_int())
  8.0 + (tab.bounding_box(slider).width - 16.0) * F64(value - ends[0]) / F64(ends[1] - ends[0])
}

// Slides a finger sideways from the knob, and leaves it down.
fn slide(tab: BrowserTab, slider: Str, to: Int) {
  tab.finger_down(slider, x_of(tab, slider, value_of(tab, slider)), 10.0)
  tab.finger_move(slider, x_of(tab, slider, to), 10.0)
  wait(100ms)
  expect value_of(tab, slider) == to
}

test "after an interrupted touch a slider goes back, and nothing else changes" {
  set_time_limit(12m)
  tab = open_drum(:phone)
  tab.click("Keep a blend")
  for (slider, to) in [("Fill", 68), (share, 70), ("Speed", 11), ("Copies", 7)] {
    slide(tab, slider, to)
    tab.cancel_touch()
    wait(100ms)
    expect readings(tab) == ["4: 1.7 rpm", "4: 4", "55: 55%", "45: 45%"]
    expect census(tab) == "5,011 small, 1,265 large" and is_on_trial(tab)
  }

  tab.click("Refill blended")
  wait(100ms)
  expect census(tab) == "5,011 small, 1,265 large"
}

test "a tap on the track sets a slider, and so does a slide, as the finger lifts" {
  set_time_limit(12m)
  tab = open_drum(:phone)
  start_known_trial(tab)
  tab.finger_down("Fill", x_of(tab, "Fill", 80), 10.0)
  wait(100ms)
  expect census(tab) == "1,822 small, 460 large" and is_on_trial(tab)
  tab.finger_up()
  wait(100ms)
  expect census(tab) == "7,290 small, 1,840 large"
  expect news(tab) == "A trial was abandoned because the drum was refilled."

  slide(tab, "Fill", 68)
  expect census(tab) == "7,290 small, 1,840 large" and tab.is_visible("68%")
  tab.finger_up()
  wait(100ms)
  expect census(tab) == "6,196 small, 1,564 large"
}

test "the mouse sets Speed while it's down, and refills as it's let go" {
  set_time_limit(12m)
  tab = open_drum(:phone)
  for (slider, to, while_down, after) in [
    ("Speed", 11, "the speed changed", "the speed changed"),
    ("Fill", 30, "", "the drum was refilled"),
  ] {
    tab.click("Keep a blend")
    tab.point_at(slider, x_of(tab, slider, to), 10.0)
    tab.pointer_down()
    expect tab.value(slider) == "{to}" and news(tab) == abandoned(while_down)
    tab.pointer_up()
    expect news(tab) == abandoned(after)
  }
}

fn abandoned(why: Str) -> Text {
  if why == "" { "" } else { "A trial was abandoned because {why}." }
}

type Gesture = swipe | interrupted_press | interrupted_slide | tap | slide | mouse | key

// A browser remembers some of a touch that it took over, so each gesture is tried after each of
// those.
test "a slider is set by a finger that lifts, the mouse or a key, and by no other gesture" {
  set_time_limit(20m)
  (slider, low, high) = each(("Speed", 2, 13), ("Copies", 2, 7), ("Fill", 12, 35), (share, 15, 60))
  tab = open_drum(:phone)
  tab.set_frame_rate(5)
  expect tab.count(css("input")) == sliders.size
  for first in [Gesture.swipe, :interrupted_press, :interrupted_slide] {
    for second in Gesture.all {
      for gesture in [first, second] {
        try_gesture(
          tab,
          gesture,
          slider,
          if 2 * value_of(tab, slider) < low + high { high } else { low },
        )
      }
    }
  }
}

fn try_gesture(tab: BrowserTab, gesture: Gesture, slider: Str, to: Int) {
  if not is_on_trial(tab) { tab.click("Keep a blend") }
  wait(200ms)
  (before, beads) = (readings(tab), census(tab))
  (from, x) = (value_of(tab, slider), x_of(tab, slider, to))
  match gesture {
    :swipe => swipe_from(tab, slider, x)
    :interrupted_press | :tap => tab.finger_down(slider, x, 10.0)
    :interrupted_slide | :slide => slide(tab, slider, to)
    :mouse => tab.point_at(slider, x, 10.0)
    :key => tab.focus(slider)
  }

  wait(200ms)
  expect is_on_trial(tab) and census(tab) == beads
  match gesture {
    :swipe => {}
    :interrupted_press | :interrupted_slide => tab.cancel_touch()
    :tap | :slide => tab.finger_up()
    :mouse => {
      tab.pointer_down()
      tab.pointer_up()
    }
    :key => tab.press(if to > from { "right" } else { "left" })
  }

  // A browser may also report a change as the focus leaves.
  tab.focus("Pause")
  wait(200ms)
  is_set = gesture is :tap | :slide | :mouse | :key
  expect (readings(tab) != before) == is_set
  expect gesture == :key or value_of(tab, slider) == if is_set { to } else { from }
  expect is_on_trial(tab) == (not is_set or slider == "Copies")
  expect (census(tab) != beads) == (is_set and (slider == "Fill" or slider == share))
}

test "a finger that slides Fill away and back before it lifts changes nothing" {
  set_time_limit(12m)
  tab = open_drum(:phone)
  tab.click("Keep a blend")
  slide(tab, "Fill", 68)
  tab.finger_move("Fill", x_of(tab, "Fill", 55), 10.0)
  wait(100ms)
  tab.finger_up()
  wait(300ms)
  expect value_of(tab, "Fill") == 55 and census(tab) == "5,011 small, 1,265 large"
  expect is_on_trial(tab)
}
