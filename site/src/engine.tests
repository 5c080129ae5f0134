import ./rules/beads { point }

test "a drum that's dyed at every step runs exactly as one that never is" {
  recipe = Recipe { fill: 10, small: 30 }
  var plain = Engine(recipe, 1, []), dyed = Engine(recipe, 1, [])
  for _ in 0..20 {
    dyed.dye()
    dyed.pour(:small, point(0.0, -80.0))
    dyed.step(1.0)
    plain.pour(:small, point(0.0, -80.0))
    plain.step(1.0)
  }

  expect dyed.drum == plain.drum and dyed.report() == plain.report()
  expect dyed.snapshot() != plain.snapshot()
}

test "a bead keeps its dye and its tone while the drum turns and more are poured" {
  var running = Engine(Recipe { fill: 10, small: 30 }, 1, [])
  before = running.snapshot().beads.map(bead => (bead.dye, bead.tone))
  for _ in 0..20 {
    running.pour(:large, point(0.0, -80.0))
    running.step(1.0)
  }

  after = running.snapshot().beads.map(bead => (bead.dye, bead.tone))
  expect after.size > before.size and after[..before.size] == before
}
