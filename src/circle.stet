// Wraps the holes around a circle whose circumference is one pitch, and measures how tightly they
// cluster there. A gap of several pitches just goes round several times, so it leaves no trace.
import math

// A measured hole, set against the ideal hole that's nearest to it.
pub data Hole {
  place: Int,     // how many pitches that ideal hole is from the first one
  residual: F64,  // measured minus ideal, in millimeters
}

// Sets the holes against the ideal holes, `pitch` apart, that fit them best.
// The offsets have to be in rising order.
pub fn wrap(offsets: [F64], pitch: F64) -> List<Hole> {
  require not offsets.is_empty()

  center = cluster_center(offsets, pitch)
  first_turn = ((offsets[0] - center) / pitch).round()
  offsets.map(offset => {
    turn = ((offset - center) / pitch).round()
    place = (turn - first_turn).to_int() else panic("the edge is a countable number of pitches")
    Hole { place, residual: offset - center - turn * pitch }
  })
}

// Returns the point on the circle with the least sum of squared distances to the holes. It's their
// mean once the circle has been cut open in the right gap, so this tries each gap.
fn cluster_center(offsets: [F64], pitch: F64) -> F64 {
  phases = offsets.map(offset => offset - (offset / pitch).floor() * pitch).sorted()
  count = F64(phases.size)
  var sum = math.sum(phases), squares = math.dot(phases, phases)
  var center = 0.0, least_spread = F64.infinity()
  for phase in phases {
    spread = squares - sum * sum / count
    if spread < least_spread {
      least_spread = spread
      center = sum / count
    }

    // Moving the cut past this hole carries it to the far end, one pitch further on.
    sum += pitch
    squares += pitch * (2.0 * phase + pitch)
  }

  center
}

pub fn sum_of_squares(holes: [Hole]) -> F64 {
  math.sum_of(holes, hole => hole.residual * hole.residual)
}

// Returns the most that rounding can move a sum of squares. Each residual is a difference between
// lengths as long as the edge, so it may be off by a few of the span's last bits.
pub fn rounding(hole_count: Int, span: F64, squares: F64) -> F64 {
  count = F64(hole_count)
  error = 4.0 * F64.epsilon() * span
  error * (2.0 * (count * squares).sqrt() + count * error)
}

// Returns the place of each ideal hole at which something was measured, once and in rising order.
fn measured_places(holes: [Hole]) -> List<Int> {
  var places = holes.map(hole => hole.place).sorted()
  places.dedup()
  places
}

// Counts the ideal holes at which something was measured, once or more.
pub fn count_measured(holes: [Hole]) -> Int { Set.of(holes.map(hole => hole.place)).size }

// Counts the ideal holes, between the first and the last, at which nothing was measured.
pub fn count_missing(holes: [Hole]) -> Int {
  var missing = 0
  for i in 1..holes.size {
    step = holes[i].place - holes[i - 1].place
    if step > 1 { missing += step - 1 }
  }

  missing
}

// Whether something was measured at `place` and at two other holes, and all the others are more
// than half the edge away from it. Only the first or the last hole can be that far from the rest.
pub spec fn is_lone(holes: [Hole], place: Int) -> Bool {
  (any hole in holes { hole.place == place })
    and (any a in holes {
      any b in holes { a.place != place and b.place != place and a.place != b.place }
    })
    and every other in holes {
      other.place == place or every a in holes {
        every b in holes { 2 * (other.place - place).abs() > b.place - a.place }
      }
    }
}

// Returns the place of the first or the last of three or more measured holes, if the gap to its
// neighbor is more than half of the gap between the two. That can't be so for both.
pub fn lone_place(holes: [Hole]) -> Int? {
  claim every place: Int { (result == place) == is_lone(holes, place) }

  places = measured_places(holes)
  if places.size < 3 { return none }

  proof only_an_end_can_be_lone(holes, places)
  (first, last) = (places[0], places[places.size - 1])
  if 2 * (places[1] - first) > last - first { return first }
  if 2 * (last - places[places.size - 2]) > last - first { return last }
  none
}

proof fn only_an_end_can_be_lone(holes: [Hole], places: [Int]) {
  require places.size >= 3
  require every i in 0..places.size {
    every j in 0..i { places[j] < places[i] }
  }

  require every hole in holes { places.has(hole.place) }
  require every place in places {
    any hole in holes { hole.place == place }
  }

  spec first = places[0]
  spec second = places[1]
  spec next_to_last = places[places.size - 2]
  spec last = places[places.size - 1]
  claim is_lone(holes, first) == (2 * (second - first) > last - first)
  claim is_lone(holes, last) == (2 * (last - next_to_last) > last - first)
  claim every place: Int {
    if is_lone(holes, place) { place == first or place == last }
  }

  prove first < second <= next_to_last < last
  prove any hole in holes { hole.place == first }
  prove any hole in holes { hole.place == last }
  prove every hole in holes {
    hole.place == first or hole.place == last or second <= hole.place <= next_to_last
  }
}

spec fn has_three_places(holes: [Hole]) -> Bool {
  any a in holes {
    any b in holes {
      any c in holes {
        a.place != b.place and a.place != c.place and b.place != c.place
      }
    }
  }
}

// Whether something was measured at three or more holes, all a multiple of `stride` apart.
pub spec fn has_stride(holes: [Hole], stride: Int) -> Bool {
  stride > 1
    and has_three_places(holes)
    and every hole in holes { is_multiple(hole.place - holes[0].place, stride) }
}

spec fn is_multiple(number: Int, of: Int) -> Bool {
  if of == 0 { number == 0 } else { number % of == 0 }
}

pub spec fn is_largest_stride(holes: [Hole], stride: Int) -> Bool {
  has_stride(holes, stride) and every other: Int {
    if has_stride(holes, other) { other <= stride }
  }
}

// Returns the largest number that divides every gap between three or more measured holes, if it's
// over 1. A pitch that many times as wide leaves the same residuals.
pub fn largest_stride(holes: [Hole]) -> Int? {
  claim if result is some(stride) { is_largest_stride(holes, stride) }
  claim if result is none {
    every stride: Int { not has_stride(holes, stride) }
  }

  places = measured_places(holes)
  if places.size < 3 { return none }

  var stride = 0
  for at, hole in holes {
    invariant stride >= 0
    invariant every done in holes[..at] { is_multiple(done.place - holes[0].place, stride) }
    invariant every other: Int {
      if has_stride(holes, other) { is_multiple(stride, other) }
    }

    common = stride.gcd(hole.place - holes[0].place)
    prove every done in holes[..at] { is_multiple(done.place - holes[0].place, common) } by {
      multiples_chain(done.place - holes[0].place, stride, common)
    }

    stride = common
  }

  prove stride > 0
  if stride > 1 { stride } else { none }
}

proof fn multiples_chain(a: Int, b: Int, c: Int) {
  require b >= 0, c >= 0, is_multiple(a, b), is_multiple(b, c)

  claim is_multiple(a, c)

  // The two quotients multiply.
  if b > 0 { prove a == (a / b * (b / c)) * c }
}
