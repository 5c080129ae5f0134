// Why it's enough to try the links in the cells around a move, and the pegs around its end.
part of barrier

spec fn is_in_cell(link: Line, row: Int, column: Int, links: [List<Line>]) -> Bool {
  cell = row * cells.side + column
  0 <= cell < links.size and any other in links[cell] { identical(other, link) }
}

spec fn is_filed_in(link: Line, block: Block, links: [List<Line>]) -> Bool {
  every row in block.top..block.bottom {
    every column in block.left..block.right { is_in_cell(link, row, column, links) }
  }
}

spec fn is_filed(link: Line, links: [List<Line>]) -> Bool { is_filed_in(link, link.block(), links) }

spec fn is_filed_up_to(paddle: Paddle, end: Int, links: [List<Line>]) -> Bool {
  every i in 1..min(end, paddle.pegs.size) {
    is_filed(Line { from: paddle.pegs[i - 1], to: paddle.pegs[i] }, links)
  }
}

spec fn is_clear_in_cell(move: Line, row: Int, column: Int, links: [List<Line>]) -> Bool {
  cell = row * cells.side + column
  0 <= cell < links.size and every link in links[cell] { not move.crosses(link) }
}

spec fn is_clear_in(move: Line, block: Block, links: [List<Line>]) -> Bool {
  every row in block.top..block.bottom {
    every column in block.left..block.right { is_clear_in_cell(move, row, column, links) }
  }
}

proof fn lines_keep_order(a: F64, b: F64) {
  claim if a <= b { cells.line_of(a) <= cells.line_of(b) }
  claim if b <= a { cells.line_of(b) <= cells.line_of(a) }
}

proof fn lines_meet(a: F64, b: F64, c: F64, d: F64) {
  require ranges_meet(a, b, c, d)

  claim min(cells.line_of(a), cells.line_of(b)) <= max(cells.line_of(c), cells.line_of(d))
  claim min(cells.line_of(c), cells.line_of(d)) <= max(cells.line_of(a), cells.line_of(b))

  lines_keep_order(a, c)
  lines_keep_order(a, d)
  lines_keep_order(b, c)
  lines_keep_order(b, d)
}

// Lines that cross have a cell in common.
proof fn filed_link_is_tried(move: Line, link: Line, links: [List<Line>]) {
  require is_clear_in(move, move.block(), links), is_filed(link, links)

  claim not move.crosses(link)

  if move.crosses(link) {
    lines_meet(move.from.x, move.to.x, link.from.x, link.to.x)
    lines_meet(move.from.y, move.to.y, link.from.y, link.to.y)
    row = max(move.block().top, link.block().top)
    column = max(move.block().left, link.block().left)
    prove is_in_cell(link, row, column, links)
    prove is_clear_in_cell(move, row, column, links)
  }
}

proof fn clear_block_is_enough(move: Line, links: [List<Line>]) {
  require is_clear_in(move, move.block(), links)

  claim every link: Line {
    if is_filed(link, links) { not move.crosses(link) }
  } by {
    filed_link_is_tried(move, link, links)
  }
}

spec fn are_numbered(pegs: [Bead], numbers: [List<Size>]) -> Bool {
  numbers.size == cells.cell_count()
    and every i, peg in pegs { numbers[cells.cell_of(peg.at)].has(i) }
}

spec fn is_bare_in_cell(
  at: Point,
  row: Int,
  column: Int,
  pegs: [Bead],
  numbers: [List<Size>],
) -> Bool {
  cell = row * cells.side + column
  0 <= cell < numbers.size
    and every i in numbers[cell] { i < pegs.size and not is_on_peg(at, pegs[i]) }
}

spec fn is_bare_in(at: Point, block: Block, pegs: [Bead], numbers: [List<Size>]) -> Bool {
  every row in block.top..block.bottom {
    every column in block.left..block.right { is_bare_in_cell(at, row, column, pegs, numbers) }
  }
}

proof fn covering_peg_is_near(at: Point, peg: Bead) {
  require is_inside(at), is_on_peg(at, peg)

  claim at.x - 3.0 <= peg.at.x <= at.x + 3.0 and at.y - 3.0 <= peg.at.y <= at.y + 3.0

  beads.inside_is_bounded(at)
  short_has_short_sides(peg.at - at)
}

proof fn short_has_short_sides(apart: Point) {
  require apart.length_squared() < 2.2 * 2.2

  claim apart.x.abs() <= 2.5 and apart.y.abs() <= 2.5
}

proof fn numbered_peg_is_tried(at: Point, i: Int, pegs: [Bead], numbers: [List<Size>]) {
  require are_numbered(pegs, numbers), is_bare_in(at, block_around(at), pegs, numbers)
  require is_inside(at), 0 <= i < pegs.size

  claim not is_on_peg(at, pegs[i])

  peg = pegs[i]
  if is_on_peg(at, peg) {
    covering_peg_is_near(at, peg)
    lines_keep_order(at.x - 3.0, peg.at.x)
    lines_keep_order(peg.at.x, at.x + 3.0)
    lines_keep_order(at.y - 3.0, peg.at.y)
    lines_keep_order(peg.at.y, at.y + 3.0)
    prove is_bare_in_cell(at, cells.line_of(peg.at.y), cells.line_of(peg.at.x), pegs, numbers)
  }
}

proof fn bare_block_is_enough(at: Point, pegs: [Bead], numbers: [List<Size>]) {
  require are_numbered(pegs, numbers), is_bare_in(at, block_around(at), pegs, numbers)

  claim if is_inside(at) { not is_under(at, pegs) }

  if is_inside(at) {
    prove every i in 0..pegs.size { not is_on_peg(at, pegs[i]) } by {
      numbered_peg_is_tried(at, i, pegs, numbers)
    }
  }
}
