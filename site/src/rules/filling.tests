test "a recipe gives each size its share of the area" {
  laid = fill(Recipe { fill: 20, small: 25 }, 1)

  // The drum has the area of 22,500 small beads or 4,649 large ones, and nine tenths get packed.
  expect laid.count(bead => bead.size == :small) == 1012
  expect laid.count(bead => bead.size == :large) == 627
}

test "a half-filled drum is filled to the axle" {
  top = fill(Recipe { fill: 50, small: 45 }, 1).map(bead => bead.at.y).min()
  expect top is some(y) and y.abs() < 6.0
}

test "the fullest recipes fit inside the wall" {
  laid = fill(Recipe { fill: 85, small: each(10, 90), is_layered: each(false, true) }, 1)
  expect laid.all(bead => bead.at.length() + bead.size.radius < wall_radius + 0.001)
}

// A new drum leaves out any bead that's beyond its wall, and says nothing.
test "any recipe fits inside the wall, however it's shuffled" (recipe: Recipe, seed: u16) {
  set_time_limit(2m)
  expect fill(recipe, seed).all(bead => bead.at.length() + bead.size.radius < wall_radius + 0.001)
}

test "no bead is laid inside another" {
  laid = fill(Recipe { fill: 10, small: 30 }, 2)
  for i, a in laid {
    expect laid[..i].all(b => (a.at - b.at).length() > 0.93 * (a.size.radius + b.size.radius))
  }
}

test "a layered recipe has its small beads on top" {
  laid = fill(Recipe { fill: 40, small: 50, is_layered: true }, 1)
  expect laid.all(bead => if bead.size == :small { bead.at.y < 82.0 } else { bead.at.y > 70.0 })
}
