// Decides whether the best candidate stands alone, or ties with a distinct pitch.
import ./circle
import ./search { Candidate, Length, PitchRange, Squares }

// A chi-square that's within this of the best one is less than three standard deviations worse.
pub const tie_margin = 9.0

// What's known of the measurements, apart from where each hole is.
pub data Edge { hole_count: Int, span: F64, uncertainty: Length }

pub type Verdict = chosen(Candidate) | tied(best: Candidate, rivals: List<Candidate>)

pub fn Edge.of(offsets: [F64], uncertainty: Length) -> Edge {
  Edge { hole_count: offsets.size, span: search.span(offsets), uncertainty }
}

pub fn Edge.chi_square(self, candidate: Candidate) -> F64 {
  candidate.squares / (@uncertainty * @uncertainty)
}

// Returns the chi-square that noise alone exceeds once in 1,000 edges, by the Wilson-Hilferty
// approximation. Fitting a pitch and a starting point uses up two degrees of freedom. Two holes
// are still given one, since the range may keep the pitch from fitting them.
pub fn Edge.noise_limit(self) -> F64 {
  normal_quantile = 3.0902
  freedom = F64(max(@hole_count - 2, 1))
  variance = 2.0 / (9.0 * freedom)
  freedom * (1.0 - variance + normal_quantile * variance.sqrt()).powi(3)
}

// Whether the uncertainty is enough to explain the candidate's residuals.
pub fn Edge.fits(self, candidate: Candidate) -> Bool { @chi_square(candidate) <= @noise_limit() }

// Returns the sum of squares under which another pitch fits as well as `best`.
//
// The margin alone wouldn't do. Residuals can't exceed half a pitch, so on a noisy edge a small
// pitch can beat the true one by any margin, just by being small. And at a very fine uncertainty,
// rounding can outweigh the margin, so there's room for it in both scores and in the search.
pub fn Edge.ceiling(self, best: Candidate) -> Squares {
  // What the noise explains always ties, and so does what's within 9 of the best chi-square.
  claim result >= @noise_limit() * (@uncertainty * @uncertainty)
  claim result >= best.squares + 9.0 * (@uncertainty * @uncertainty)

  variance = @uncertainty * @uncertainty
  squares = max(@noise_limit() * variance, best.squares + tie_margin * variance)
  room: Squares = 4.0 * circle.rounding(@hole_count, @span, squares)
  squares + room
}

// Returns the pitch that puts `extra` and a half more holes along the edge than `best` does. If
// that would leave next to no holes, no pitch is wide enough.
fn Edge.border(self, best: Candidate, extra: Int) -> F64 {
  holes = @span / best.pitch + (F64(extra) + 0.5)
  if holes >= 1e-20 { @span / holes } else { F64.infinity() }
}

// Whether `pitch` puts at least half a hole more or fewer along the edge than `best` does. If not,
// it's the same pitch, measured a little differently.
pub fn Edge.is_distinct(self, best: Candidate, pitch: Length) -> Bool {
  // These bounds cover every edge that can be searched, and that has two different positions.
  claim if 1e-20 <= @span <= 1e12 and @span / best.pitch <= 100_001.0 {
    extra = (@span / pitch - @span / best.pitch).abs()
    if result { extra >= 0.499999 } else { extra <= 0.500001 }
  }

  spec holes = @span / best.pitch
  proof division_turns_order_around(@span, holes + 0.5, pitch)
  proof division_turns_order_around(@span, holes + -0.5, pitch)
  prove @border(best, 0) == @span / (holes + 0.5) or not (1e-20 <= @span <= 1e12)
  pitch <= @border(best, 0) or pitch >= @border(best, -1)
}

proof fn division_turns_order_around(span: F64, holes: F64, pitch: Length) {
  claim if 1e-20 <= span <= 1e12 and 1e-20 <= holes <= 100_002.0 and pitch <= span / holes {
    span / pitch >= holes - 1e-9
  }

  claim if 1e-20 <= span <= 1e12 and 1e-20 <= holes <= 100_002.0 and pitch >= span / holes {
    span / pitch <= holes + 1e-9
  }
}

// Whether `other` is a distinct pitch whose residuals can't be told apart from those of `best`.
pub fn Edge.is_rival(self, best: Candidate, other: Candidate) -> Bool {
  @is_distinct(best, other.pitch) and other.squares < @ceiling(best)
}

// Divides the pitches that are distinct from `best` into a zone for each whole number of holes more
// or fewer along the edge, widest first. Neighbors share their border.
pub fn Edge.rival_zones(self, best: Candidate, range: PitchRange) -> List<PitchRange> {
  claim every zone in result { range.has(zone.low) and range.has(zone.high) }
  claim every pitch: Length {
    if range.has(pitch) and @is_distinct(best, pitch) {
      any zone in result { zone.has(pitch) }
    }
  }

  claim every zone in result {
    every pitch: Length {
      if zone.has(pitch) { @is_distinct(best, pitch) }
    }
  }

  wider = @border(best, -1)
  narrower = @border(best, 0)
  var zones = List<PitchRange>()
  if wider <= range.high {
    zones += @cut_at_borders(best, PitchRange { low: range.nearest(wider), high: range.high })
  }

  if narrower >= range.low {
    zones += @cut_at_borders(best, PitchRange { low: range.low, high: range.nearest(narrower) })
  }

  zones
}

fn Edge.cut_at_borders(self, best: Candidate, side: PitchRange) -> List<PitchRange> {
  claim every zone in result { side.has(zone.low) and side.has(zone.high) }
  claim every pitch: Length {
    if side.has(pitch) {
      any zone in result { zone.has(pitch) }
    }
  }

  var zones = List<PitchRange>(), high = side.high
  for extra in @extra_holes(best, side.high) - 1..@extra_holes(best, side.low) + 1 {
    low = @border(best, extra)
    if side.low < low < high {
      zones.push(PitchRange { low, high })
      high = low
    }
  }

  zones.push(PitchRange { low: side.low, high })
  zones
}

// Returns how many more holes `pitch` puts along the edge than `best` does, to the nearest hole.
fn Edge.extra_holes(self, best: Candidate, pitch: Length) -> Int {
  (@span / pitch - @span / best.pitch).round().to_int() else panic("the edge is searchable")
}

pub spec fn is_among(one: Candidate, candidates: [Candidate]) -> Bool {
  any candidate in candidates { identical(candidate, one) }
}

// The challengers are the best pitch of each rival zone, in order.
pub fn decide(edge: Edge, best: Candidate, challengers: [Candidate]) -> Verdict {
  // A pitch is chosen only if it has no rival.
  claim if result is :chosen(chosen) {
    identical(chosen, best) and every other in challengers { not edge.is_rival(best, other) }
  }

  // A refusal always has a real rival to show.
  claim if result is :tied(first, rivals) {
    identical(first, best)
      and not rivals.is_empty()
      and every rival in rivals { is_among(rival, challengers) and edge.is_rival(best, rival) }
  }

  // No rival is dropped.
  claim if result is :tied(_, rivals) {
    every other in challengers {
      if edge.is_rival(best, other) { rivals.has(other) }
    }
  }

  var rivals = List<Candidate>()
  for other in challengers {
    // Two zones may both be at their best on the border that they share.
    if edge.is_rival(best, other) and rivals.last() != other { rivals.push(other) }
  }

  if rivals.is_empty() { :chosen(best) } else { :tied(best, rivals) }
}
