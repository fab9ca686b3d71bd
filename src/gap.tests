import random
import ./search { Length }

fn between(offsets: [F64], narrow: Length, wide: Length, strays: Int = 0) -> Gap {
  Gap { narrow: search.score(offsets, narrow, strays), wide: search.score(offsets, wide, strays) }
}

test "where both ends number the holes alike, the floor is the least-squares fit" {
  offsets = [0.0, 1.63, 4.78, 6.42]
  floor = between(offsets, 1.55, 1.7).floor(Extent.of(offsets))
  expect floor.pitch.is_near(1.599, 1e-12) and floor.squares.is_near(0.001465, 1e-12)
}

test "on a slope, or with no width, the floor is the lower end" {
  offsets = [0.0, 1.6, 3.2]
  (narrow, wide, lower) = each((1.5, 1.55, 1.55), (1.65, 1.7, 1.65), (1.5, 1.5, 1.5))
  expect between(offsets, narrow, wide).floor(Extent.of(offsets)) == search.score(offsets, lower)
}

// Expects no pitch in the gap to score under either floor: not their lowest points, nor 40 others.
fn expect_sound(offsets: [F64], narrow: Length, wide: Length, strays: Int) {
  extent = Extent.of(offsets)
  gap = between(offsets, narrow, wide, strays)
  rough = gap.floor(extent)
  pitches = List.filled_by(40, step => narrow + (wide - narrow) * F64(step) / 40.0)
  scores = pitches.map(pitch => search.score(offsets, pitch, strays).squares)
  for floor in [rough, gap.close_floor(offsets, strays) else rough] {
    least = floor.squares - 2.0 * extent.rounding(floor.squares)
    expect search.score(offsets, floor.pitch, strays).squares >= least
    expect scores.all(squares => squares >= least)
  }
}

// The edges run from exact ones to mere scatter, and the gaps from several turns wide down to a few
// bits. Most gaps hold the edge's own pitch, since that's where the floor is tight.
test "no pitch in a gap scores under its floor, at any scale" (seed: u32) {
  var rng = random.new(seed)
  for _ in 0..20 {
    pitch = (10.0).pow(10.0 * rng.float() - 5.0)
    noise = if rng.chance(0.2) { 0.0 } else { (10.0).pow(-8.0 * rng.float().powi(3)) }
    places = if rng.chance(0.2) { 50_000 } else { 30 }
    points = List.filled_by(2 + rng.below(20), _ => F64(rng.below(places)) + noise * rng.normal())
    first = points.min() else panic("there are points")
    offsets = points.map(point => (point - first) * pitch).sorted()

    width = (10.0).pow(-15.0 * rng.float().powi(3)) * pitch / 2.0
    narrow = pitch - 1.5 * width * rng.float()
    expect_sound(offsets, narrow, narrow + width, 0)

    // Up to three are set aside, and there may be fewer false positions than that, or more.
    false_ones = List.filled_by(rng.below(5), _ => F64(places) * pitch * rng.float())
    nicked = (offsets + false_ones).sorted()
    if nicked.size > 4 {
      expect_sound(nicked, narrow, narrow + width, rng.between(1, min(nicked.size - 4, 3)))
    }
  }
}

test "a narrow gap's close floor is the least-squares fit of the kept positions" {
  offsets = [0.0, 1.63, 4.78, 6.42, 8.8]
  floor = between(offsets, 1.598, 1.601, 1).close_floor(offsets, 1) else panic("it's too wide")
  expect floor.pitch.is_near(1.599, 1e-12) and floor.squares.is_near(0.001465, 1e-12)
  expect between(offsets, 1.55, 1.7, 1).close_floor(offsets, 1) is none
}
