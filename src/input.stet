// The positions, the uncertainty and the range, which the estimate and the report both go by.
//
// The positions are measured from the lowest, so nothing that's worked out from an Input can depend
// on the ruler's zero.
import ./arcs
import ./ruler { Distance, Position }
import ./search { Length, PitchRange }

pub type Input {
  pub readonly distances: List<Distance>,  // exact, and in rising order
  pub readonly offsets: List<F64>,         // the same in millimeters, for the search
  pub readonly uncertainty: Length,
  pub readonly range: PitchRange,
}
  claim ruler.offsets(@distances) returns _ and identical(ruler.offsets(@distances), @offsets)

pub fn Input.of(positions: [Position], uncertainty: Length, range: PitchRange) -> Input {
  claim identical(result.distances, ruler.from_lowest(positions))
  claim result.offsets.size == positions.size
  claim identical(result.uncertainty, uncertainty) and identical(result.range, range)

  distances = ruler.from_lowest(positions)
  Input { distances, offsets: ruler.offsets(distances), uncertainty, range }
}

// Returns the input as it would be if the positions with these indexes had been deleted.
pub fn Input.without(self, aside: [Int]) -> Input {
  claim if aside.is_empty() {
    identical(result, self)
  } else {
    identical(result.distances, ruler.from_lowest(arcs.without(@distances, aside)))
  }

  claim identical(result.uncertainty, @uncertainty) and identical(result.range, @range)

  if aside.is_empty() { return self }
  distances = ruler.from_lowest(arcs.without(@distances, aside))
  Input { distances, offsets: ruler.offsets(distances), uncertainty: @uncertainty, range: @range }
}

// So the ruler's zero can't change which rows a tie lists, or where.
pub proof fn input_ignores_the_zero(
  positions: [Position],
  shifted: [Position],
  shift: i128,
  uncertainty: Length,
  range: PitchRange,
) {
  require ruler.is_shifted(positions, shifted, shift)

  claim if Input.of(positions, uncertainty, range) returns before {
    if Input.of(shifted, uncertainty, range) returns after { identical(before, after) }
  }
}
