// Wraps the holes around a circle whose circumference is one pitch, and measures how tightly they
// cluster there. A gap of several pitches just goes round several times, so it leaves no trace.
import math

// A measured hole, set against the ideal hole that's nearest to it.
pub data Hole {
  place: Int,     // how many pitches that ideal hole is from the first one
  residual: F64,  // measured minus ideal, in millimeters
}

// Sets the holes against the ideal holes, `pitch` apart, that fit them best.
// The offsets have to be in rising order.
pub fn wrap(offsets: [F64], pitch: F64) -> List<Hole> {
  require not offsets.is_empty()

  center = cluster_center(offsets, pitch)
  first_turn = ((offsets[0] - center) / pitch).round()
  offsets.map(offset => {
    turn = ((offset - center) / pitch).round()
    place = (turn - first_turn).to_int() else panic("the edge is a countable number of pitches")
    Hole { place, residual: offset - center - turn * pitch }
  })
}

// Returns the point on the circle with the least sum of squared distances to the holes. It's their
// mean once the circle has been cut open in the right gap, so this tries each gap.
fn cluster_center(offsets: [F64], pitch: F64) -> F64 {
  phases = offsets.map(offset => offset - (offset / pitch).floor() * pitch).sorted()
  count = F64(phases.size)
  var sum = math.sum(phases), squares = math.dot(phases, phases)
  var center = 0.0, least_spread = F64.infinity()
  for phase in phases {
    spread = squares - sum * sum / count
    if spread < least_spread {
      least_spread = spread
      center = sum / count
    }

    // Moving the cut past this hole carries it to the far end, one pitch further on.
    sum += pitch
    squares += pitch * (2.0 * phase + pitch)
  }

  center
}

pub fn sum_of_squares(holes: [Hole]) -> F64 {
  math.sum_of(holes, hole => hole.residual * hole.residual)
}
