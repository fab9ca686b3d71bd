// Fits a straight line to the positions against their hole numbers. Its slope is the pitch.
import math
import ./circle { Hole }
import ./search { Length }

// Returns the sum of the places' squared distances from their mean.
pub fn place_spread(holes: [Hole]) -> F64 {
  mean = mean_place(holes)
  math.sum_of(holes, hole => (F64(hole.place) - mean).powi(2))
}

// Returns the pitch that best fits the holes as they're numbered, given their residuals at `pitch`.
// It's none if they're all one hole, which fits every pitch alike.
pub fn least_squares_pitch(holes: [Hole], pitch: Length) -> F64? {
  (mean, spread) = (mean_place(holes), place_spread(holes))
  if spread == 0.0 { return none }
  pitch + math.sum_of(holes, hole => (F64(hole.place) - mean) * hole.residual) / spread
}

fn mean_place(holes: [Hole]) -> F64 {
  math.sum_of(holes, hole => F64(hole.place)) / F64(holes.size)
}
