// The paddles, as the beads meet them. Their pegs push beads away, but now and then one is flung or
// squeezed too hard for that. So the drum also asks here whether a move would go through a paddle,
// or end under one.
import ./beads { Bead, Point, is_inside, point }
import ./grid { Grid }
import ./paddles { Paddle, peg_size, pegs_of }

part proofs/barrier

const cells = Grid(10.0, 0)

data Line { from: Point, to: Point }

// A place that's exactly on the line counts as being on one side, so nothing slips through a joint.
fn Line.has_on_right(self, at: Point) -> Bool {
  (@to - @from).perpendicular().dot(at - @from) > 0.0
}

fn ranges_meet(a: F64, b: F64, c: F64, d: F64) -> Bool {
  (a <= c or a <= d or b <= c or b <= d) and (c <= a or c <= b or d <= a or d <= b)
}

fn Line.crosses(self, other: Line) -> Bool {
  ranges_meet(@from.x, @to.x, other.from.x, other.to.x)
    and ranges_meet(@from.y, @to.y, other.from.y, other.to.y)
    and @has_on_right(other.from) != @has_on_right(other.to)
    and other.has_on_right(@from) != other.has_on_right(@to)
}

// The straight way between two places crosses the line from some peg's center to the next one's.
pub spec fn goes_through(from: Point, to: Point, all: [Paddle]) -> Bool {
  any paddle in all {
    any i in 1..paddle.pegs.size {
      Line { from, to }.crosses(Line { from: paddle.pegs[i - 1], to: paddle.pegs[i] })
    }
  }
}

// A bead whose center is here would be mostly hidden, since a paddle is drawn 4.4 thick.
pub spec fn is_under(at: Point, pegs: [Bead]) -> Bool {
  any peg in pegs { (peg.at - at).length_squared() < 2.2 * 2.2 }
}

// Each cell has the `links` between pegs that come into it, and the `numbers` of its own pegs.
pub type Barrier {
  pub readonly fitted: List<Paddle>,
  pub readonly pegs: List<Bead>,
  links: List<List<Line>>,
  numbers: List<List<Size>>,
}
  claim identical(@pegs, pegs_of(@fitted))
  claim @links.size == cells.cell_count()
  claim every paddle in @fitted { is_filed_up_to(paddle, paddle.pegs.size, @links) }
  claim are_numbered(@pegs, @numbers)

pub const no_paddles = Barrier([])

pub fn Barrier.new(fitted: [Paddle]) -> Barrier {
  claim identical(result.fitted, fitted)

  var links = List.filled(cells.cell_count(), List<Line>())
  for k, paddle in fitted {
    for i in 1..paddle.pegs.size {
      invariant every done in fitted[..k] { is_filed_up_to(done, done.pegs.size, links) }

      file(Line { from: paddle.pegs[i - 1], to: paddle.pegs[i] }, edit links)
    }
  }

  pegs = pegs_of(fitted)
  Barrier { fitted, links, numbers: numbers_by_cell(pegs), pegs }
}

fn numbers_by_cell(pegs: [Bead]) -> List<List<Size>> {
  claim are_numbered(pegs, result)

  var numbers = List.filled(cells.cell_count(), List<Size>())
  for i, peg in pegs { numbers[cells.cell_of(peg.at)].push(i) }
  numbers
}

fn file(link: Line, edit links: [List<Line>]) {
  claim is_filed(link, links)
  claim every other: Line {
    if is_filed(other, old links) { is_filed(other, links) }
  }

  block = link.block()
  for row in block.top..block.bottom {
    for column in block.left..block.right { links[row * cells.side + column].push(link) }
  }
}

pub fn Barrier.blocks(self, from: Point, to: Point) -> Bool {
  claim if goes_through(from, to, @fitted) { result }

  if @fitted.is_empty() { return false }
  move = Line { from, to }
  block = move.block()
  for row in block.top..block.bottom {
    invariant is_clear_in(move, Block { ..block, bottom: row }, @links)

    for column in block.left..block.right {
      if @links[row * cells.side + column].any(link => move.crosses(link)) { return true }
    }
  }

  proof clear_block_is_enough(move, @links)
  false
}

pub fn Barrier.covers(self, at: Point) -> Bool {
  claim if is_inside(at) { result == is_under(at, @pegs) }

  if @pegs.is_empty() { return false }
  block = block_around(at)
  for row in block.top..block.bottom {
    for column in block.left..block.right {
      if @numbers[row * cells.side + column].any(i => is_on_peg(at, @pegs[i])) { return true }
    }
  }

  proof bare_block_is_enough(at, @pegs, @numbers)
  false
}

fn is_on_peg(at: Point, peg: Bead) -> Bool {
  (peg.at - at).length_squared() < peg_size.radius * peg_size.radius
}

// The cells in which a peg could cover a place, with some room for rounding.
fn block_around(at: Point) -> Block { Line { from: at - 3.0, to: at + 3.0 }.block() }

// The cells that the box around a line comes into. They stop short of `right` and `bottom`.
data Block { left: Int, right: Int, top: Int, bottom: Int }

fn Line.block(self) -> Block {
  (a, b) = (cells.line_of(@from.x), cells.line_of(@to.x))
  (c, d) = (cells.line_of(@from.y), cells.line_of(@to.y))
  Block { left: min(a, b), right: max(a, b) + 1, top: min(c, d), bottom: max(c, d) + 1 }
}
