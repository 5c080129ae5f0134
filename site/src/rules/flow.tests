import ./beads { point }

fn moving(count: Size, size: BeadSize, speed: F64) -> List<Bead> {
  List.filled(count, Bead { size, at: Point.zero(), velocity: point(0.0, speed) })
}

// In the opening drum's layer, a typical bead covers about 70 radii in a second.
test "a gentle slide takes the fewest ticks, even with a stray bead at top speed" {
  expect ticks_for(moving(900, :small, 70.0) + moving(1, :small, 400.0)) == 8
}

expect ticks_for([]) == 8
expect ticks_for(moving(10, :small, 100.0)) == 10
expect ticks_for(moving(10, :large, 100.0)) == 8
expect ticks_for(moving(10, :large, 400.0)) == 12
expect ticks_for(moving(10, :large, 400.0), has_paddles: true) == 16
