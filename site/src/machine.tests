import ./rules/beads { point }
import ./rules/filling { Recipe }
import ./rules/paddles

const opening = Recipe { fill: 55, small: 45 }
const mill = Recipe { fill: 35, small: 45, is_layered: true }

fn spokes() -> List<Paddle> { Paddle(point(0.0, 0.0)).repeated(24) }

fn spin_of(rpm: F64) -> F64 { rpm * tau / 60.0 }

fn is_hidden(at: Point, fitted: [Paddle]) -> Bool {
  fitted.any(paddle => paddle.pegs.any(peg => (peg - at).length() < 2.2))
}

test "a refill leaves out just the beads that its own paddles would hide" {
  set_time_limit(2m)
  (recipe, fitted) = each(
    (opening, List<Paddle>()),
    (opening, paddles.fins()),
    (opening, spokes()),
    (mill, paddles.scoops()),
  )

  var running = Machine(Batch { recipe: opening, seed: 1, paddles: paddles.fins() })
  running.load(Batch { recipe, seed: 2, paddles: fitted })
  kept = filling.fill(recipe, 2).filter(bead => not is_hidden(bead.at, fitted))
  expect running.engine.drum.beads == kept
  expect running.report.census.small + running.report.census.large == kept.size
}

test "a minute after a refill, 24 spokes still hide no bead" {
  set_time_limit(10m)
  var running = Machine(Batch { recipe: opening, seed: 2, paddles: spokes() })
  for _ in 0..3600 { running.beat(1, spin_of(10.0)) }
  expect not running.engine.drum.beads.any(bead => is_hidden(bead.at, spokes()))
}
