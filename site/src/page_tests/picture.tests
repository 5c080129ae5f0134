// What the picture shows, with a GPU and without.
import math { tau }
import test_tabs { open_tab }
import ../rules/beads { direction, point }
import ../rules/filling { Recipe }
import ../rules/mixing
import ./viewer {
  bars_near, census, color_at, colors_near, is_blue, is_dark, is_gold, is_green, is_red, on_gauge,
  open_drum, run_for, shown_score,
}

with test_tabs

test "the first picture has both sizes of bead below, air above, and a rim around them" {
  set_time_limit(12m)
  tab = open_drum()
  bed = colors_near(tab, point(0.0, 80.0))
  expect bed.count(is_gold) >= 4 and bed.count(is_blue) >= 4
  expect colors_near(tab, point(0.0, -80.0)).all(is_dark)
  expect is_gold(color_at(tab, point(0.0, -153.0)))

  // The drum turns clockwise, so the bed is higher on the left.
  expect colors_near(tab, point(-110.0, -20.0)).any(is_blue)
  expect colors_near(tab, point(110.0, -20.0)).all(is_dark)
}

// The proofs stop at the list that the scene is given, and at the report that the machine keeps.
test "each bead is drawn in its own place, and the figures shown are for those beads" {
  set_time_limit(20m)
  tab = open_drum()
  tab.click("Pause")
  tab.type("Fill", "10")
  tab.type("Small beads' share", "10")
  tab.click("Refill in layers")
  run_for(tab, 20ms)

  // This is the page's fourth batch, and it's tilted as it was poured.
  laid = filling.fill(Recipe { fill: 10, small: 10, is_layered: true }, 4)
  for bead in laid {
    color = color_at(tab, bead.at.rotate(direction(0.25)))
    expect (color.r > color.b) == (bead.size == :small) and not is_dark(color)
  }

  expect census(tab) == "202 small, 376 large" and mixing.measure(laid).overall == shown_score(tab)
}

test "a fresh blend lights the whole gauge, and the bars beside the beads" {
  set_time_limit(12m)
  tab = open_drum()
  run_for(tab, 600ms)
  expect shown_score(tab) >= 97 and tab.is_visible("Blended")
  expect [2, 50, 94].all(percent => is_green(color_at(tab, on_gauge(percent))))

  // The bars have turned with the bed, so they're lit just above nine o'clock and not below three.
  expect bars_near(tab, 0.25 * tau).any(is_green) and bars_near(tab, 0.52 * tau).any(is_green)
  expect bars_near(tab, 0.75 * tau).all(is_dark) and bars_near(tab, 0.97 * tau).all(is_dark)
}

test "once a full, fast drum has stopped, it's still full, and only its surface is lit" {
  set_time_limit(12m)
  tab = open_drum()
  tab.type("Fill", "85")
  tab.type("Small beads' share", "90")
  tab.type("Speed", "12")
  run_for(tab, 7s)
  tab.type("Speed", "0")
  tab.click("The sliding layer")
  run_for(tab, 8s)

  // These go down the middle of the drum, five units apart, so ten are a sixth of its width.
  colors = List.filled_by(59, k => color_at(tab, point(0.0, F64(k) * 5.0 - 145.0)))
  surface = colors.find_where(color => not is_dark(color)) else panic("the drum is empty")
  expect colors[surface..surface + 5].count(is_red) >= 3
  expect not colors[surface + 10..].any(is_red)
  for k in 0..12 {
    expect not colors_near(tab, direction(F64(k) * tau / 22.0) * 138.0).any(is_red)
  }

  // It was poured to about 90 units above the axle.
  expect F64(surface) * 5.0 - 145.0 <= -90.0
}

test "the picture comes back after the GPU is lost" {
  set_time_limit(12m)
  tab = open_drum()
  tab.lose_gpu(missing_for: 1s)
  run_for(tab, 2100ms)
  expect colors_near(tab, point(0.0, 80.0)).any(is_blue)
}

test "a browser with no GPU is told so" {
  expect open_tab("/").is_visible("This page needs WebGPU.")
}
