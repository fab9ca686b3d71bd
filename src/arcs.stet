// Finds which positions to set aside at one pitch, so that the rest cluster most tightly.
//
// The ones to keep are those nearest to their cluster's center, so the others are neighbors on the
// circle. That leaves one arc to try for each position, in place of every set.
import ./circle

// A position on the circle: which one it is, how often it has gone round, and how far past that.
data Point { index: Int, turn: F64, phase: F64 }

fn in_circle_order(offsets: [F64], pitch: F64) -> List<Point> {
  var points = List.filled_by(offsets.size, index => {
    turn = (offsets[index] / pitch).floor()
    Point { index, turn, phase: offsets[index] - turn * pitch }
  })

  points.sort_by(point => point.phase)
  points
}

// Returns the indexes of the `count` points that come just before `start`, in rising order.
fn arc_before(points: [Point], start: Int, count: Int) -> List<Int> {
  List.filled_by(count, back => points[(start - 1 - back).floor_mod(points.size)].index).sorted()
}

// Returns the indexes of the `count` offsets that are best set aside, in rising order.
pub fn worst(offsets: [F64], pitch: F64, count: Int) -> List<Int> {
  require 0 <= count < offsets.size

  claim result.size == count

  if count == 0 { return [] }
  points = in_circle_order(offsets, pitch)
  spreads = rough_spreads(points, pitch, offsets.size - count)
  least = spreads.min() else panic("there are points")

  // Running sums can't tell arcs apart at a very fine uncertainty, so close ones are scored afresh.
  rounding = 16.0 * F64.epsilon() * (F64(offsets.size) * pitch).powi(2)
  var close = List<List<Int>>()
  for start, spread in spreads {
    if spread <= least + rounding { close.push(arc_before(points, start, count)) }
  }

  if close.size == 1 { return close[0] }
  close.min_by(arc => circle.sum_of_squares(circle.wrap(without(offsets, arc), pitch)))
    else panic("the least is close to itself")
}

// For each point, returns the sum of squares of the `kept` points that begin there.
fn rough_spreads(points: [Point], pitch: F64, kept: Int) -> List<F64> {
  var sum = 0.0, squares = 0.0, spreads = List<F64>()
  for point in points[..kept] {
    sum += point.phase
    squares += point.phase * point.phase
  }

  for start, leaving in points {
    spreads.push(squares - sum * sum / F64(kept))
    end = start + kept
    joining = if end < points.size {
      points[end].phase
    } else {
      points[end - points.size].phase + pitch
    }

    sum += joining - leaving.phase
    squares += joining * joining - leaving.phase * leaving.phase
  }

  spreads
}

// Returns every set of `count` offsets that could be the worst between two pitches, provided that
// no position overtakes another on the way. Phases move evenly with the pitch, so the ends tell.
pub fn steady_arcs(offsets: [F64], narrow: F64, wide: F64, count: Int) -> List<List<Int>>? {
  points = in_circle_order(offsets, narrow)
  for i, point in in_circle_order(offsets, wide) {
    if point.index != points[i].index or point.turn != points[i].turn { return none }
  }

  List.filled_by(points.size, start => arc_before(points, start, count))
}

// Returns the items whose indexes aren't among those that are set aside.
pub fn without<T: Copy>(items: [T], aside: [Int]) -> List<T> {
  var kept = List<T>()
  for index, item in items {
    if not aside.has(index) { kept.push(item) }
  }

  kept
}
