// The choice of colors.
import test_tabs { TestColor, wait }
import ../rules/beads { point }
import ./viewer { colors_near, is_green, is_red, open_drum, run_for, shown_score }

with test_tabs

// The bed is layered, so a score that went by color would leap when the beads all look alike.
test "colors change the picture and not the score" {
  set_time_limit(12m)
  tab = open_drum()
  tab.click("Pause")
  tab.click("Refill in layers")
  wait(20ms)
  (before, deep) = (shown_score(tab), point(0.0, 110.0))
  expect 1 <= before <= 10

  var seen: List<List<TestColor>> = [colors_near(tab, deep)]
  for title in ["Sesame and pink pepper", "Blossom and jade", "All alike", "Dyed in stripes"] {
    tab.click(title)
    run_for(tab, 200ms)
    expect shown_score(tab) == before and not seen.has(colors_near(tab, deep))
    seen.push(colors_near(tab, deep))
  }

  expect colors_near(tab, point(-60.0, 90.0)).count(is_red) >= 10
  expect colors_near(tab, point(60.0, 90.0)).count(is_green) >= 10
}

test "stripes are dyed upright, however far the drum has turned" {
  set_time_limit(12m)
  tab = open_drum()
  tab.click("Sun")
  tab.type("Speed", "15")
  run_for(tab, 1300ms)
  tab.click("Dyed in stripes")
  wait(20ms)
  expect colors_near(tab, point(-60.0, 0.0)).count(is_red) >= 10

  // On the right, the beads beside the axle are in flight, with gaps between them.
  expect colors_near(tab, point(60.0, 110.0)).count(is_green) >= 10
}

test "one palette lights up the sliding layer alone" {
  set_time_limit(12m)
  tab = open_drum()
  tab.click("The sliding layer")
  run_for(tab, 500ms)
  expect colors_near(tab, point(0.0, -5.0)).count(is_red) >= 8
  expect not colors_near(tab, point(0.0, 40.0)).any(is_red)
}
