import ./numbering

type Hundredths = Int where 0 <= it <= 4000
type Points = List<Hundredths> where 1 <= it.size <= 12
type PitchHundredths = Int where 20 <= it <= 400

fn offsets_of(points: Points) -> List<F64> { points.sorted().map(at => F64(at) / 100.0) }

test "missing holes leave no residual" {
  holes = wrap([0.0, 1.5, 6.0, 7.5, 15.0], 1.5)
  expect holes.map(hole => hole.place) == [0, 1, 4, 5, 10]
  expect sum_of_squares(holes) == 0.0
  expect numbering.count_missing(holes) == 6
}

test "a cluster that straddles the circle's zero stays whole" {
  expect wrap([0.0, 1.75, 4.25], 2.0) == [
    Hole { place: 0, residual: 0.0 },
    Hole { place: 1, residual: -0.25 },
    Hole { place: 2, residual: 0.25 },
  ]
}

test "a hole that was measured twice hides no missing one" {
  holes = wrap([0.0, 0.01, 4.0], 2.0)
  expect holes.map(hole => hole.place) == [0, 0, 2]
  expect numbering.count_missing(holes) == 1
}

test "residuals are distances to the nearest hole of one evenly spaced edge" (
  points: Points,
  hundredths: PitchHundredths,
) {
  offsets = offsets_of(points)
  pitch = F64(hundredths) / 100.0
  holes = wrap(offsets, pitch)
  first_ideal = offsets[0] - holes[0].residual
  expect holes.size == offsets.size
  for i, hole in holes {
    expect offsets[i].is_near(first_ideal + F64(hole.place) * pitch + hole.residual, 1e-9)
    expect hole.residual.abs() <= pitch / 2.0 + 1e-9
  }
}

test "sliding the ideal holes never fits the measured ones better" (
  points: Points,
  hundredths: PitchHundredths,
) {
  offsets = offsets_of(points)
  pitch = F64(hundredths) / 100.0
  found = sum_of_squares(wrap(offsets, pitch))
  for step in 0..200 {
    var total = 0.0
    for offset in offsets {
      past = (offset + pitch * F64(step) / 200.0).floor_mod(pitch)
      total += min(past, pitch - past).powi(2)
    }

    expect found <= total + 1e-9
  }
}
