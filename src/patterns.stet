// Finds the two patterns in a pitch's hole numbers that get a warning: a lone hole, and holes that
// are all a multiple apart.
import ./circle { Hole }
import ./numbering

// Whether something was measured at `place` and at two other holes, and all the others are more
// than half the edge away from it. Only the first or the last hole can be that far from the rest.
pub spec fn is_lone(holes: [Hole], place: Int) -> Bool {
  (any hole in holes { hole.place == place })
    and (any a in holes {
      any b in holes { a.place != place and b.place != place and a.place != b.place }
    })
    and every other in holes {
      other.place == place or every a in holes {
        every b in holes { 2 * (other.place - place).abs() > b.place - a.place }
      }
    }
}

// Returns the place of the first or the last of three or more measured holes, if the gap to its
// neighbor is more than half of the gap between the two. That can't be so for both.
pub fn lone_place(holes: [Hole]) -> Int? {
  claim every place: Int { (result == place) == is_lone(holes, place) }

  places = numbering.measured_places(holes)
  if places.size < 3 { return none }

  proof only_an_end_can_be_lone(holes, places)
  (first, last) = (places[0], places[places.size - 1])
  if 2 * (places[1] - first) > last - first { return first }
  if 2 * (last - places[places.size - 2]) > last - first { return last }
  none
}

proof fn only_an_end_can_be_lone(holes: [Hole], places: [Int]) {
  require places.size >= 3
  require every i in 0..places.size {
    every j in 0..i { places[j] < places[i] }
  }

  require every hole in holes { places.has(hole.place) }
  require every place in places {
    any hole in holes { hole.place == place }
  }

  spec first = places[0]
  spec second = places[1]
  spec next_to_last = places[places.size - 2]
  spec last = places[places.size - 1]
  claim is_lone(holes, first) == (2 * (second - first) > last - first)
  claim is_lone(holes, last) == (2 * (last - next_to_last) > last - first)
  claim every place: Int {
    if is_lone(holes, place) { place == first or place == last }
  }

  prove first < second <= next_to_last < last
  prove any hole in holes { hole.place == first }
  prove any hole in holes { hole.place == last }
  prove every hole in holes {
    hole.place == first or hole.place == last or second <= hole.place <= next_to_last
  }
}

spec fn has_three_places(holes: [Hole]) -> Bool {
  any a in holes {
    any b in holes {
      any c in holes {
        a.place != b.place and a.place != c.place and b.place != c.place
      }
    }
  }
}

// Whether something was measured at three or more holes, all a multiple of `stride` apart.
pub spec fn has_stride(holes: [Hole], stride: Int) -> Bool {
  stride > 1
    and has_three_places(holes)
    and every hole in holes { is_multiple(hole.place - holes[0].place, stride) }
}

spec fn is_multiple(number: Int, of: Int) -> Bool {
  if of == 0 { number == 0 } else { number % of == 0 }
}

pub spec fn is_largest_stride(holes: [Hole], stride: Int) -> Bool {
  has_stride(holes, stride) and every other: Int {
    if has_stride(holes, other) { other <= stride }
  }
}

// Returns the largest number that divides every gap between three or more measured holes, if it's
// over 1. A pitch that many times as wide leaves the same residuals.
pub fn largest_stride(holes: [Hole]) -> Int? {
  claim if result is some(stride) { is_largest_stride(holes, stride) }
  claim if result is none {
    every stride: Int { not has_stride(holes, stride) }
  }

  places = numbering.measured_places(holes)
  if places.size < 3 { return none }

  var stride = 0
  for at, hole in holes {
    invariant stride >= 0
    invariant every done in holes[..at] { is_multiple(done.place - holes[0].place, stride) }
    invariant every other: Int {
      if has_stride(holes, other) { is_multiple(stride, other) }
    }

    common = stride.gcd(hole.place - holes[0].place)
    prove every done in holes[..at] { is_multiple(done.place - holes[0].place, common) } by {
      multiples_chain(done.place - holes[0].place, stride, common)
    }

    stride = common
  }

  prove stride > 0
  if stride > 1 { stride } else { none }
}

proof fn multiples_chain(a: Int, b: Int, c: Int) {
  require b >= 0, c >= 0, is_multiple(a, b), is_multiple(b, c)

  claim is_multiple(a, c)

  // The two quotients multiply.
  if b > 0 { prove a == (a / b * (b / c)) * c }
}
