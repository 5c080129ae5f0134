// Square cells that cover the drum, numbered in rows.
import ./beads { Point, point, wall_radius }

// There are `margin` spare cells on every side, so a search that far from any place stays inside.
pub type Grid { cell_size: F64, margin: Int, pub readonly side: Int }

pub fn Grid.new(cell_size: F64, margin: Int) -> Grid {
  across = (2.0 * wall_radius / cell_size).ceil().to_int_clamped(1, 1000)
  Grid { cell_size, margin, side: across + 2 * margin }
}

pub fn Grid.cell_count(self) -> Size { @side * @side }

// A place that's off the grid gets the nearest cell that isn't in the margin.
pub fn Grid.cell_of(self, at: Point) -> Int { @line_of(at.y) * @side + @line_of(at.x) }

pub fn Grid.line_of(self, coordinate: F64) -> Int {
  @margin + ((coordinate + wall_radius) / @cell_size).to_int_clamped(0, @side - 2 * @margin - 1)
}

pub fn Grid.center_of(self, cell: Int) -> Point {
  (point(F64(cell % @side - @margin), F64(cell / @side - @margin)) + 0.5) * @cell_size - wall_radius
}

// What to add to a cell's number to get each cell within `reach` cells of it, including itself.
pub fn Grid.offsets_within(self, reach: F64) -> List<Int> {
  var offsets = List<Int>()
  for down in -@margin..=@margin {
    for across in -@margin..=@margin {
      if F64(across * across + down * down) <= reach * reach { offsets.push(down * @side + across) }
    }
  }

  offsets
}

expect Grid(100.0, 1).cell_of(point(0.0, 0.0)) == 12
expect Grid(100.0, 1).cell_of(point(900.0, -900.0)) == 8
expect Grid(100.0, 1).center_of(8) == point(100.0, -100.0)
expect Grid(100.0, 1).offsets_within(1.0) == [-5, -1, 0, 1, 5]
