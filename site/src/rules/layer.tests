import math { tau }
import ./beads { direction, point }
import ./filling { Recipe }

// A honeycomb of large beads that fills the whole drum.
fn packed() -> List<Bead> {
  List
    .filled_by(80 * 80, k => {
      (column, row) = (F64(k % 80) + F64(k / 80 % 2) / 2.0, F64(k / 80))
      Bead { size: :large, at: point(column * 4.4, row * 3.81) - wall_radius }
    })
    .filter(bead => is_inside(bead.at))
}

// Its surface is level, at about y = 0.
fn half_full() -> List<Bead> { filling.fill(Recipe { fill: 50, small: 45 }, 1) }

test "a resting bed has a thin layer on top, whatever its beads" {
  bed = filling.fill(Recipe { fill: 50, small: each(10, 45, 90) }, 1)
  layer = find(bed)
  surface = bed.map(bead => bead.at.y).min() else panic("the bed is empty")
  for bead in bed {
    (below, zone) = (bead.at.y - surface, layer.zone_at(bead.at))
    if below < 12.0 { expect zone == :sliding }
    if below > 28.0 { expect zone != :sliding }
    if below > 38.0 { expect zone == :deep }
  }
}

test "there is footing between the layer and the deep" {
  layer = find(half_full())
  zones = List.filled_by(60, y => layer.zone_at(point(10.0, F64(y))))
  expect zones == zones.sorted_by(zone => Int(zone))
  expect zones.count(zone => zone == :footing) >= 6
}

test "the beads around a hollow are free to fall into it" {
  var bed = half_full()
  bed.retain(bead => (bead.at - point(0.0, 100.0)).length() > 10.0)
  expect find(bed).zone_at(point(0.0, 85.0)) == :sliding
  expect find(bed).zone_at(point(60.0, 100.0)) == :deep
}

test "a fast bead just under the layer stays in it until it slows" {
  var bed = half_full()
  i = bed.find_where(bead => bead.at.y < 30.0) else panic("the bed is too low")
  bed[i].velocity = point(41.0, 0.0)
  expect find(bed).zone_at(bed[i].at) == :sliding
  bed[i].velocity = point(39.0, 0.0)
  expect find(bed).zone_at(bed[i].at) == :deep
}

test "a fast bead at the bottom of the drum is locked" {
  var bed = half_full()
  bed[0].velocity = point(400.0, 0.0)
  expect find(bed).zone_at(bed[0].at) == :deep
}

expect find([]).zone_at(point(0.0, 149.0)) == :sliding

test "a drum with no air has no layer, even along its wall" {
  layer = find(packed(), spin: each(0.0, 2.0))
  expect packed().all(bead => layer.zone_at(bead.at) == :deep)
}

// The claim on `find` would let the layer be empty, so this holds it from the other side.
test "every bead near a hollow slides, and has footing, wherever the hollow is" (spot: (i8, i8)) {
  set_time_limit(2m)
  hollow = point(F64(spot.0), F64(spot.1)) * 0.78
  bed = packed().filter(bead => (bead.at - hollow).length() > 10.0)
  layer = find(bed)
  near = bed.filter(bead => (bead.at - hollow).length() < 20.0)
  expect near.all(bead => layer.zone_at(bead.at) == :sliding)

  // Two large beads touch at 4.4, and a sliding bead can't feel one that's deep.
  for bead in bed.filter(bead => layer.zone_at(bead.at) == :sliding) {
    for k in 0..8 {
      expect layer.zone_at(bead.at + direction(F64(k) * tau / 8.0) * 4.4) != :deep
    }
  }
}

test "a bead's cover is its area" {
  size = each(BeadSize.all)
  expect F64(cover_of(size)).is_near(100.0 * size.area() / BeadSize.small.area(), 1e-9)
}
