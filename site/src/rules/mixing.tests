import ./beads { point }
import ./filling { Recipe }

// Lays beads side by side. An o is a small one, an O is a large one, and a space is a gap.
fn row(picture: Str) -> List<Bead> {
  var laid = List<Bead>(), x = 0.0
  for letter in picture.chars {
    size = if letter == 'O' { BeadSize.large } else { BeadSize.small }
    if letter != ' ' { laid.push(Bead { size, at: point(x + size.radius, 0.0) }) }
    x += 2.0 * size.radius
  }

  laid
}

expect measure([]).overall is none
expect measure(row("oooo")).overall is none
expect measure(row("o O o O")).overall is none
expect measure(row("ooo OOO")).overall == 0
expect measure(row("oOoOoO")).overall == 100

// One pair in five is mixed, where chance would give one in two.
expect measure(row("oooOOO")).overall == 40

// One pair in six is mixed. A quarter of the ends are large, so chance would give three in eight.
expect measure(row("oooooOO")).overall == 44

test "a shuffled bed scores high, and a layered one low" {
  expect measure(filling.fill(Recipe { fill: 30, small: 50 }, 1)).overall is some(95..=100)
  layered = filling.fill(Recipe { fill: 30, small: 50, is_layered: true }, 1)
  expect measure(layered).overall is some(1..=10)
}

test "each wedge is scored by the beads that are in it" {
  var bed = filling.fill(Recipe { fill: 45, small: 50 }, 1)
  bed.retain(bead => bead.at.x > 0.0 or bead.size == :small)
  wedges = measure(bed).wedges
  expect wedges[5..20].all(wedge => wedge is some(70..=100))
  expect wedges[25..40].all(wedge => wedge == 0)
  expect wedges[45..].all(wedge => wedge is none)
}

// The proof takes wedge_of as given, since it can't follow atan2.
test "each wedge is four degrees wide, from the hub to the wall" {
  for wedge in 0..90 {
    for degrees in [F64(wedge) * 4.0 + 0.01, F64(wedge) * 4.0 + 3.99] {
      outward = beads.direction(degrees * tau / 360.0)
      expect wedge_of(outward * 44.9) is none
      expect wedge_of(outward * 45.1) == wedge and wedge_of(outward * 150.0) == wedge
    }
  }
}
