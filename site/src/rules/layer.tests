import ./beads { point }
import ./filling { Recipe }

// Its surface is level, at about y = 0.
fn half_full() -> List<Bead> { filling.fill(Recipe { fill: 50, small: 45 }, 1) }

test "a resting bed has a thin layer on top, whatever its beads" {
  bed = filling.fill(Recipe { fill: 50, small: each(10, 45, 90) }, 1)
  layer = find(bed)
  surface = bed.map(bead => bead.at.y).min() else panic("the bed is empty")
  for bead in bed {
    (below, zone) = (bead.at.y - surface, layer.zone_at(bead.at))
    if below < 12.0 { expect zone == :sliding }
    if below > 28.0 { expect zone != :sliding }
    if below > 38.0 { expect zone == :deep }
  }
}

test "there is footing between the layer and the deep" {
  layer = find(half_full())
  zones = List.filled_by(60, y => layer.zone_at(point(10.0, F64(y))))
  expect zones == zones.sorted_by(zone => Int(zone))
  expect zones.count(zone => zone == :footing) >= 6
}

test "the beads around a hollow are free to fall into it" {
  var bed = half_full()
  bed.retain(bead => (bead.at - point(0.0, 100.0)).length() > 10.0)
  expect find(bed).zone_at(point(0.0, 85.0)) == :sliding
  expect find(bed).zone_at(point(60.0, 100.0)) == :deep
}

test "a fast bead just under the layer stays in it until it slows" {
  var bed = half_full()
  i = bed.find_where(bead => bead.at.y < 30.0) else panic("the bed is too low")
  bed[i].velocity = point(41.0, 0.0)
  expect find(bed).zone_at(bed[i].at) == :sliding
  bed[i].velocity = point(39.0, 0.0)
  expect find(bed).zone_at(bed[i].at) == :deep
}

test "a fast bead at the bottom of the drum is locked" {
  var bed = half_full()
  bed[0].velocity = point(400.0, 0.0)
  expect find(bed).zone_at(bed[0].at) == :deep
}

expect find([]).zone_at(point(0.0, 149.0)) == :sliding
