import math { tau }
import ./beads { direction }

type Spot = (i8, i8)

fn place(spot: Spot) -> Point { point(F64(spot.0), F64(spot.1)) }

// Solves for how far along each line they meet, in whole numbers. It's none if they're parallel, or
// if either ends exactly in line with the other.
fn do_lines_cross(a: Spot, b: Spot, c: Spot, d: Spot) -> Bool? {
  (ux, uy, vx, vy) = (Int(b.0) - a.0, Int(b.1) - a.1, Int(d.0) - c.0, Int(d.1) - c.1)
  (wx, wy) = (Int(c.0) - a.0, Int(c.1) - a.1)
  whole = ux * vy - uy * vx
  parts = [wx * vy - wy * vx, wx * uy - wy * ux]
  if whole == 0 or parts.has(0) or parts.has(whole) { return none }
  parts.all(part => min(0, whole) < part < max(0, whole))
}

test "a move is blocked just if it crosses a paddle" (from: Spot, to: Spot, a: Spot, b: Spot) {
  expected = do_lines_cross(from, to, a, b) else return
  expect Barrier([Paddle { pegs: [place(a), place(b)] }]).blocks(place(from), place(to)) == expected
}

test "nothing slips through a joint, or by stopping exactly on a paddle" {
  fin = Barrier([Paddle(point(60.0, 0.0))])
  on = point(each(100.0, 101.0), 0.0)
  stride = direction((F64(each(0..16)) + 0.5) * tau / 16.0) * 4.0
  expect fin.blocks(on - stride, on + stride)
  expect fin.blocks(on - stride, on) or fin.blocks(on, on + stride)
}

test "a bead may go along a paddle, round its tip, and between the tips of two" {
  fins = Barrier(paddles.fins())
  expect not fins.blocks(point(70.0, 3.2), point(140.0, 3.2))
  expect not fins.blocks(point(57.0, -3.0), point(57.0, 3.0))
  expect not fins.blocks(point(0.0, 0.0), point(100.0, 100.0))
}
