// Fills the drum from a recipe, by laying each bead in the lowest hollow that's left.
import random
import ./beads { Bead, BeadSize, point, wall_radius }

pub type FillPercent = Int where 10 <= it <= 85
pub type SharePercent = Int where 10 <= it <= 90

// `fill` is the share of the drum that's filled, and `small` is the small beads' share of that.
// Both go by area. A recipe that's layered has all of its small beads on top.
pub data Recipe { fill: FillPercent, small: SharePercent, is_layered: Bool = false }

// Tumbled beads are pressed a little into each other. New ones are laid as tightly as that, so that
// the level doesn't sink during the first turn.
const squeeze = 0.94
const packing = 0.9

const column_count = 750
const column_width = 2.0 * wall_radius / F64(column_count)

pub fn fill(recipe: Recipe, seed: Int) -> List<Bead> {
  var sizes = List.filled(count_of(:large, recipe.fill, 100 - recipe.small), BeadSize.large)
  sizes.grow_by(count_of(:small, recipe.fill, recipe.small), :small)
  var rng = random.new(seed)
  if not recipe.is_layered { rng.shuffle(edit sizes) }

  var floors = BeadSize.all.map(size => Floor.new(size)), laid = List<Bead>()
  for size in sizes {
    bead = floors[Int(size)].lowest_bead()
    for edit floor in floors { floor.cover(bead) }
    laid.push(bead)
  }

  laid
}

fn count_of(size: BeadSize, fill_percent: Int, share_percent: Int) -> Size {
  share = F64(fill_percent * share_percent) / 10_000.0
  (share * packing * (wall_radius / size.radius).powi(2)).to_int_clamped(0, 100_000)
}

// For each column, the y at which a falling bead of one size would come to rest.
type Floor { size: BeadSize, levels: List<F64> }

fn Floor.new(size: BeadSize) -> Floor {
  reach = wall_radius - size.radius
  levels = List.filled_by(column_count, column => {
    x = x_of(column)
    if x.abs() < reach { (reach * reach - x * x).sqrt() } else { -wall_radius }
  })

  Floor { size, levels }
}

fn x_of(column: Int) -> F64 { (F64(column) + 0.5) * column_width - wall_radius }

fn column_of(x: F64) -> Int {
  ((x + wall_radius) / column_width).to_int_clamped(0, column_count - 1)
}

fn Floor.lowest_bead(self) -> Bead {
  var lowest = 0
  for column, level in @levels {
    if level > @levels[lowest] { lowest = column }
  }

  Bead { size: @size, at: point(x_of(lowest), @levels[lowest]) }
}

// Raises the floor over a bead that has just been laid.
fn Floor.cover(edit self, bead: Bead) {
  apart = (@size.radius + bead.size.radius) * squeeze
  for column in column_of(bead.at.x - apart)..=column_of(bead.at.x + apart) {
    x = x_of(column)
    if (x - bead.at.x).abs() >= apart { continue }
    level = min(@levels[column], bead.at.y - (apart * apart - (x - bead.at.x).powi(2)).sqrt())

    // Above the axle the wall leans in, and closes the columns at the sides.
    is_closed = level < 0.0 and x.hypot(level) > wall_radius - @size.radius
    @levels[column] = if is_closed { -wall_radius } else { level }
  }
}
