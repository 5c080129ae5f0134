// A paddle is a chain of overlapping pegs that starts at the wall. To the beads, each peg is a
// large bead that never moves.
import math { tau }
import ./beads { Bead, BeadSize, Point, direction, point, wall_radius }

pub const peg_size = BeadSize.large
const peg_spacing = 2.0

// These limit the work that paddles can add to a step.
const most_pegs = 180
pub const most_paddles = 24

pub data Paddle { pegs: List<Point> } where 1 <= pegs.size <= most_pegs

// A straight paddle, from the nearest part of the wall to `tip`.
pub fn Paddle.new(tip: Point) -> Paddle {
  outward = tip.normalize() else point(0.0, -1.0)
  var paddle = Paddle { pegs: [outward * wall_radius] }
  paddle.extend_to(tip)
  paddle
}

// Lays pegs in a line toward `goal`, or toward the nearest part of the wall if that's outside.
pub fn Paddle.extend_to(edit self, goal: Point) {
  end = goal * (wall_radius / max(goal.length(), wall_radius))
  while @pegs.size < most_pegs {
    tip = @pegs[@pegs.size - 1]
    if (end - tip).length() < peg_spacing { return }
    @pegs.push(tip + (end - tip).normalize_or_zero() * peg_spacing)
  }
}

// The paddle and its copies, evenly spaced around the wall.
pub fn Paddle.repeated(self, count: Size) -> List<Paddle> {
  List.filled_by(count, k => {
    turn = direction(tau * F64(k) / F64(count))
    Paddle { pegs: @pegs.map(peg => peg.rotate(turn)) }
  })
}

// Beads meet the pegs one after another, so the order of the paddles changes how a drum runs. This
// order depends on nothing but their shapes.
pub fn in_fixed_order(all: [Paddle]) -> List<Paddle> {
  all.sorted_by(paddle => paddle.pegs.map(peg => (peg.x, peg.y)))
}

pub fn pegs_of(all: [Paddle]) -> List<Bead> {
  all.flat_map(paddle => paddle.pegs.map(at => Bead { size: peg_size, at }))
}

pub fn fins() -> List<Paddle> { Paddle(point(60.0, 0.0)).repeated(4) }

// Each scoop opens forward when the drum turns clockwise, so it carries beads over the top.
pub fn scoops() -> List<Paddle> {
  var scoop = Paddle(point(wall_radius, 0.0))
  for k in 1..=12 {
    bend = F64(k) * 0.16
    scoop.extend_to(point(wall_radius - 65.0 * bend.sin(), 48.0 * (1.0 - bend.cos())))
  }

  scoop.repeated(5)
}
