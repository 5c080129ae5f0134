// Why the cells that slide are near open air. The grid is 117 cells wide, with a margin of 13.
part of layer

spec fn cover_in(cell: Int, all: [Bead]) -> Int {
  all.sum(bead => if cells.cell_of(bead.at) == cell { Int(cover_of(bead.size)) } else { 0 })
}

spec fn cover_in_row(cell: Int, all: [Bead]) -> Int {
  cover_in(cell - 1, all) + cover_in(cell, all) + cover_in(cell + 1, all)
}

spec fn cover_in_block(cell: Int, all: [Bead]) -> Int {
  cover_in_row(cell - 117, all) + cover_in_row(cell, all) + cover_in_row(cell + 117, all)
}

spec fn is_off_margin(cell: Int) -> Bool {
  0 <= cell and 13 <= cell % 117 < 104 and 13 <= cell / 117 < 104
}

spec fn is_only_air(is_air: [Bool], all: [Bead], pegs: [Bead], spin: F64) -> Bool {
  is_air.size == 117 * 117 and every cell, is_in in is_air {
    if is_in {
      is_interior[cell] and is_open_air(cells.center_of(cell), all, pegs, spin)
    }
  }
}

spec fn is_reached(cell: Int, region: [Bool], brush: [Int]) -> Bool {
  region.get(cell) == true or any offset in brush { region.get(cell - offset) == true }
}

spec fn is_within(wider: [Bool], region: [Bool], brush: [Int]) -> Bool {
  wider.size == region.size and every cell, is_in in wider {
    if is_in { is_reached(cell, region, brush) }
  }
}

spec fn has_cause(cell: Int, is_air: [Bool], all: [Bead]) -> Bool {
  has_fast_bead = any bead in all {
    cells.cell_of(bead.at) == cell and bead.velocity.length_squared() > 1600.0
  }

  is_reached(cell, is_air, within_layer)
    or (has_fast_bead and any offset in within_locking_depth { is_air.get(cell + offset) == true })
}

// The build works these out, since they're about long tables.
const is_interior_clear_of_wall: Bool = List
  .filled_by(
    cells.cell_count(),
    cell => not is_interior[cell]
      or (13 <= cell % 117 < 104
        and 13 <= cell / 117 < 104
        and cells.center_of(cell).length_squared() < 147.0 * 147.0),
  )
  .all(is_clear => is_clear)

proof fn interior_is_clear_of_wall(cell: Int) {
  require 0 <= cell < 117 * 117, is_interior[cell]

  claim is_off_margin(cell) and cells.center_of(cell).length_squared() < 147.0 * 147.0

  prove is_interior_clear_of_wall
}

proof fn beside_is_in_block(cell: Int, at: Point) {
  require is_off_margin(cell), is_beside(at, cells.center_of(cell), 4.9)

  claim (cells.line_of(at.x) - cell % 117).abs() <= 1
    and (cells.line_of(at.y) - cell / 117).abs() <= 1

  beside_is_in_next_line(cell % 117, at.x)
  beside_is_in_next_line(cell / 117, at.y)
}

spec fn middle_of(line: Int) -> F64 {
  require 13 <= line < 104

  (F64(line - 13) + 0.5) * 3.3 - 150.0
}

proof fn beside_is_in_next_line(line: Int, x: F64) {
  require 13 <= line < 104, (x - middle_of(line)).abs() <= 4.9

  claim (cells.line_of(x) - line).abs() <= 1

  prove x.abs() <= 160.0
}

proof fn block_covers_square(cell: Int, all: [Bead]) {
  require is_off_margin(cell)

  claim area_around(cells.center_of(cell), all) <= cover_in_block(cell, all)

  if all.last() is some(last) {
    block_covers_square(cell, all[..all.size - 1])
    if is_beside(last.at, cells.center_of(cell), 4.9) { beside_is_in_block(cell, last.at) }
  }
}

spec fn block_total(covered: [Int], cell: Int) -> Int {
  if not (118 <= cell < covered.size - 118) { return 0 }
  covered[cell - 118]
    + covered[cell - 117]
    + covered[cell - 116]
    + covered[cell - 1]
    + covered[cell]
    + covered[cell + 1]
    + covered[cell + 116]
    + covered[cell + 117]
    + covered[cell + 118]
}

proof fn center_is_on_lattice(cell: Int) {
  require is_off_margin(cell)

  claim is_on_lattice(cells.center_of(cell))
}

proof fn sparse_cell_is_air(cell: Int, covered: [Int], all: [Bead], pegs: [Bead], spin: F64) {
  require covered.size == 117 * 117, 0 <= cell < covered.size, is_interior[cell]
  require every other, cover in covered { cover == cover_in(other, all) + cover_in(other, pegs) }
  require block_total(covered, cell) < most_area(spin)

  claim is_open_air(cells.center_of(cell), all, pegs, spin)

  interior_is_clear_of_wall(cell)
  center_is_on_lattice(cell)
  block_covers_square(cell, all)
  block_covers_square(cell, pegs)
}

proof fn place_is_in_its_line(x: F64) {
  require x.abs() <= 150.001

  claim 13 <= cells.line_of(x) < 104 and (x - middle_of(cells.line_of(x))).abs() <= 1.652
}

// From the middle of one line to the far side of another, in half cells.
spec fn halves(lines: Int) -> Int { 2 * lines.abs() + 1 }

proof fn lines_bound_distance(x: F64, line: Int, count: Int) {
  require x.abs() <= 150.001,
    13 <= line < 104,
    count == halves(cells.line_of(x) - line),
    count <= 27

  claim (x - middle_of(line)) * (x - middle_of(line)) <= 2.74 * F64(count * count)

  place_is_in_its_line(x)
  prove (x - middle_of(line)).abs() <= 1.653 * F64(count)
  square_keeps_bound(x - middle_of(line), count)
}

proof fn square_keeps_bound(x: F64, count: Int) {
  require 1 <= count <= 27, x.abs() <= 1.653 * F64(count)

  claim x * x <= 2.74 * F64(count * count)
}

// The square of the farthest that an offset can span, in half cells.
spec fn span_of(offset: Int) -> Int {
  (across, down) = ((offset + 13).floor_mod(117) - 13, (offset + 13).floor_div(117))
  halves(across) * halves(across) + halves(down) * halves(down)
}

proof fn brushes_are_short() {
  claim every offset in within_layer { span_of(-offset) <= 285 }
  claim every offset in within_locking_depth { span_of(offset) <= 674 }
}

proof fn span_bounds_distance(at: Point, cell: Int, span: Int) {
  require is_inside(at),
    is_off_margin(cell),
    0 <= span <= 700,
    span_of(cell - cells.cell_of(at)) <= span

  claim (at - cells.center_of(cell)).length_squared() <= 2.741 * F64(span)

  beads.inside_is_bounded(at)
  (across, down) = (cell % 117 - cells.line_of(at.x), cell / 117 - cells.line_of(at.y))
  offset_is_unambiguous(across, down)
  lines_bound_distance(at.x, cell % 117, halves(across))
  lines_bound_distance(at.y, cell / 117, halves(down))
  (x, y) = (at.x - middle_of(cell % 117), at.y - middle_of(cell / 117))
  squares_add_up(x * x, y * y, halves(across) * halves(across), halves(down) * halves(down), span)
}

proof fn squares_add_up(a: F64, b: F64, a_span: Int, b_span: Int, span: Int) {
  require 0 <= a_span, 0 <= b_span, a_span + b_span <= span <= 700
  require 0.0 <= a <= 2.74 * F64(a_span), 0.0 <= b <= 2.74 * F64(b_span)

  claim a + b <= 2.741 * F64(span)
}

proof fn offset_is_unambiguous(across: Int, down: Int) {
  require across.abs() <= 90, down.abs() <= 90, span_of(down * 117 + across) <= 700

  claim across.abs() <= 13 and down.abs() <= 13
  claim span_of(down * 117 + across)
    == halves(across) * halves(across) + halves(down) * halves(down)
}

proof fn cause_is_enough(at: Point, is_air: [Bool], all: [Bead], pegs: [Bead], spin: F64) {
  require is_inside(at), every bead in all { is_inside(bead.at) }
  require is_only_air(is_air, all, pegs, spin), has_cause(cells.cell_of(at), is_air, all)

  claim may_slide(at, all, pegs, spin)

  cell = cells.cell_of(at)
  brushes_are_short()
  if is_air.get(cell) == true {
    air_is_near(at, cell, is_air, all, pegs, spin)
  } else if within_layer.first_where(offset => is_air.get(cell - offset) == true) is some(offset) {
    air_is_near(at, cell - offset, is_air, all, pegs, spin)
  } else if within_locking_depth.first_where(offset => is_air.get(cell + offset) == true)
      is some(offset) {
    air_is_near(at, cell + offset, is_air, all, pegs, spin)
    prove every bead in all {
      if cells.cell_of(bead.at) == cell { is_beside(bead.at, at, 3.4) }
    } by {
      cell_is_small(bead.at, at)
    }
  }
}

proof fn air_is_near(at: Point, cell: Int, is_air: [Bool], all: [Bead], pegs: [Bead], spin: F64) {
  require is_inside(at), is_only_air(is_air, all, pegs, spin), is_air.get(cell) == true

  spec span = span_of(cell - cells.cell_of(at))
  claim if span <= 285 { is_near_air(at, 28.0, all, pegs, spin) }
  claim if span <= 674 { is_near_air(at, 43.0, all, pegs, spin) }

  interior_is_clear_of_wall(cell)
  prove is_open_air(cells.center_of(cell), all, pegs, spin)
  if span <= 285 { span_bounds_distance(at, cell, 285) }
  if span <= 674 { span_bounds_distance(at, cell, 674) }
}

proof fn cell_is_small(a: Point, b: Point) {
  require is_inside(a), is_inside(b), cells.cell_of(a) == cells.cell_of(b)

  claim is_beside(a, b, 3.4)

  beads.inside_is_bounded(a)
  beads.inside_is_bounded(b)
  place_is_in_its_line(a.x)
  place_is_in_its_line(a.y)
  place_is_in_its_line(b.x)
  place_is_in_its_line(b.y)
  prove cells.line_of(a.x) == cells.line_of(b.x) and cells.line_of(a.y) == cells.line_of(b.y)
}
