// Why it's enough to try the links in the cells around a move.
part of barrier

spec fn is_in_cell(link: Line, row: Int, column: Int, links: [List<Line>]) -> Bool {
  cell = row * cells.side + column
  0 <= cell < links.size and any other in links[cell] { identical(other, link) }
}

spec fn is_filed_in(link: Line, block: Block, links: [List<Line>]) -> Bool {
  every row in block.top..block.bottom {
    every column in block.left..block.right { is_in_cell(link, row, column, links) }
  }
}

spec fn is_filed(link: Line, links: [List<Line>]) -> Bool { is_filed_in(link, link.block(), links) }

spec fn is_filed_up_to(paddle: Paddle, end: Int, links: [List<Line>]) -> Bool {
  every i in 1..min(end, paddle.pegs.size) {
    is_filed(Line { from: paddle.pegs[i - 1], to: paddle.pegs[i] }, links)
  }
}

spec fn is_clear_in_cell(move: Line, row: Int, column: Int, links: [List<Line>]) -> Bool {
  cell = row * cells.side + column
  0 <= cell < links.size and every link in links[cell] { not move.crosses(link) }
}

spec fn is_clear_in(move: Line, block: Block, links: [List<Line>]) -> Bool {
  every row in block.top..block.bottom {
    every column in block.left..block.right { is_clear_in_cell(move, row, column, links) }
  }
}

proof fn lines_keep_order(a: F64, b: F64) {
  claim if a <= b { cells.line_of(a) <= cells.line_of(b) }
  claim if b <= a { cells.line_of(b) <= cells.line_of(a) }
}

proof fn lines_meet(a: F64, b: F64, c: F64, d: F64) {
  require ranges_meet(a, b, c, d)

  claim min(cells.line_of(a), cells.line_of(b)) <= max(cells.line_of(c), cells.line_of(d))
  claim min(cells.line_of(c), cells.line_of(d)) <= max(cells.line_of(a), cells.line_of(b))

  lines_keep_order(a, c)
  lines_keep_order(a, d)
  lines_keep_order(b, c)
  lines_keep_order(b, d)
}

// Lines that cross have a cell in common.
proof fn filed_link_is_tried(move: Line, link: Line, links: [List<Line>]) {
  require is_clear_in(move, move.block(), links), is_filed(link, links)

  claim not move.crosses(link)

  if move.crosses(link) {
    lines_meet(move.from.x, move.to.x, link.from.x, link.to.x)
    lines_meet(move.from.y, move.to.y, link.from.y, link.to.y)
    row = max(move.block().top, link.block().top)
    column = max(move.block().left, link.block().left)
    prove is_in_cell(link, row, column, links)
    prove is_clear_in_cell(move, row, column, links)
  }
}

proof fn clear_block_is_enough(move: Line, links: [List<Line>]) {
  require is_clear_in(move, move.block(), links)

  claim every link: Line {
    if is_filed(link, links) { not move.crosses(link) }
  } by {
    filed_link_is_tried(move, link, links)
  }
}
