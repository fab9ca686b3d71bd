import random
import ./search { Length }

fn between(offsets: [F64], narrow: Length, wide: Length) -> Gap {
  Gap { narrow: search.score(offsets, narrow), wide: search.score(offsets, wide) }
}

test "where both ends number the holes alike, the floor is the least-squares fit" {
  offsets = [0.0, 1.63, 4.78, 6.42]
  floor = between(offsets, 1.55, 1.7).floor(Extent.of(offsets))
  expect floor.pitch.is_near(1.599, 1e-12) and floor.squares.is_near(0.001465, 1e-12)
}

test "on a slope, or with no width, the floor is the lower end" {
  offsets = [0.0, 1.6, 3.2]
  (narrow, wide, lower) = each((1.5, 1.55, 1.55), (1.65, 1.7, 1.65), (1.5, 1.5, 1.5))
  expect between(offsets, narrow, wide).floor(Extent.of(offsets)) == search.score(offsets, lower)
}

// Expects no pitch in the gap to score under its floor: not its lowest point, nor 40 others.
fn expect_sound(offsets: [F64], narrow: Length, wide: Length) {
  extent = Extent.of(offsets)
  floor = between(offsets, narrow, wide).floor(extent)
  least = floor.squares - 2.0 * extent.rounding(floor.squares)
  expect search.score(offsets, floor.pitch).squares >= least
  for step in 0..40 {
    expect search.score(offsets, narrow + (wide - narrow) * F64(step) / 40.0).squares >= least
  }
}

// The edges run from exact rows to mere scatter, and the gaps from several turns wide down to a few
// bits. Most gaps hold the row's own pitch, since that's where the floor is tight.
test "no pitch in a gap scores under its floor, at any scale" (seed: u32) {
  var rng = random.new(seed)
  for _ in 0..20 {
    pitch = (10.0).pow(10.0 * rng.float() - 5.0)
    noise = if rng.chance(0.2) { 0.0 } else { (10.0).pow(-8.0 * rng.float().powi(3)) }
    places = if rng.chance(0.2) { 50_000 } else { 30 }
    points = List.filled_by(2 + rng.below(20), _ => F64(rng.below(places)) + noise * rng.normal())
    first = points.min() else panic("there are points")
    offsets = points.map(point => (point - first) * pitch).sorted()

    width = (10.0).pow(-15.0 * rng.float().powi(3)) * pitch / 2.0
    narrow = pitch - 1.5 * width * rng.float()
    expect_sound(offsets, narrow, narrow + width)
  }
}
