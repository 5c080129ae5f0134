expect Paddle(point(0.0, 145.0)).pegs == [point(0.0, 150.0), point(0.0, 148.0), point(0.0, 146.0)]
expect Paddle(point(0.0, 0.0)).pegs.last() == point(0.0, 0.0)
expect Paddle(point(900.0, 0.0)).pegs == [point(150.0, 0.0)]

test "any stroke starts at the wall, stays inside it and has no gap" (
  start: (i8, i8),
  stroke: List<(i8, i8)>,
) {
  var paddle = Paddle(point(F64(start.0), F64(start.1)) * 2.0)
  for (x, y) in stroke { paddle.extend_to(point(F64(x), F64(y)) * 2.0) }

  expect paddle.pegs[0].length().is_near(150.0, 1e-6)
  expect paddle.pegs.all(peg => peg.length() < 150.001)
  for i in 1..paddle.pegs.size {
    expect (paddle.pegs[i] - paddle.pegs[i - 1]).length() < 2.001
  }
}

test "copies are evenly spaced" {
  roots = Paddle(point(100.0, 0.0)).repeated(4).map(paddle => paddle.pegs[0].map(x => x.round()))
  expect roots == [point(150.0, 0.0), point(0.0, 150.0), point(-150.0, 0.0), point(0.0, -150.0)]
}
