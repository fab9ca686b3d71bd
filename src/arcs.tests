import random

fn squares_without(offsets: [F64], aside: [Int], pitch: F64) -> F64 {
  circle.sum_of_squares(circle.wrap(without(offsets, aside), pitch))
}

// Tries every way to set aside `count` more of the offsets, from the index `from` on.
fn least_squares(offsets: [F64], pitch: F64, count: Int, from: Int = 0) -> F64 {
  if count == 0 { return squares_without(offsets, [], pitch) }

  var least = F64.infinity()
  for index in from..offsets.size {
    least = min(least, least_squares(without(offsets, [index]), pitch, count - 1, index))
  }

  least
}

test "the positions that are off the ideal holes are set aside, wherever they are" {
  expect worst([0.0, 2.0, 2.9, 4.0, 6.0], 2.0, 1) == [2]
  expect worst([0.0, 0.7, 2.7, 4.7, 6.7, 7.3], 2.0, 2) == [0, 5]
  expect worst([0.0, 2.0, 2.9, 4.0, 6.0], 2.0, 0) == []
}

test "a repeated position is set aside once for each time that it's given" {
  expect worst([0.0, 2.0, 2.9, 2.9, 4.0, 6.0], 2.0, 2) == [2, 3]
  expect worst([0.0, 2.0, 2.9, 2.9, 4.0, 6.0], 2.0, 1).size == 1
}

test "a stray that's off by a billionth of a pitch is found" {
  (stray, error) = (each(1..6), each(-0.000001, 0.000001))
  offsets = List.filled_by(7, i => if i == 0 { 0.0 } else { F64(i) * 1000.0 + 600.0 })
  moved = List.filled_by(7, i => if i == stray { offsets[i] + error } else { offsets[i] })
  expect worst(moved, 1000.0, 2) == [0, stray]
}

test "no other set of positions is better set aside" (seed: u32) {
  var rng = random.new(seed)
  count = 1 + rng.below(3)
  offsets = List.filled_by(count + 4 + rng.below(4), _ => F64(rng.below(200)) / 10.0).sorted()
  pitch = F64(10 + rng.below(20)) / 10.0
  aside = worst(offsets, pitch, count)
  expect aside.is_sorted() and without(offsets, aside).size == offsets.size - count
  expect squares_without(offsets, aside, pitch).is_near(least_squares(offsets, pitch, count), 1e-12)
}
