// Decides whether the best candidate stands alone, or ties with a distinct pitch.
import ./circle
import ./search { Candidate, Length, PitchRange, Squares }

// A chi-square that's within this of the best one is less than three standard deviations worse.
pub const tie_margin = 9.0

pub type Span = F64 where 0.0 <= it <= F64.max_value()

// What's known of the measurements, apart from where each hole is.
pub data Edge { hole_count: Int, span: Span, uncertainty: Length }

pub type Verdict = chosen(Candidate) | tied(best: Candidate, rivals: List<Candidate>)

pub fn Edge.of(offsets: [F64], uncertainty: Length) -> Edge {
  Edge { hole_count: offsets.size, span: search.span(offsets), uncertainty }
}

pub fn Edge.chi_square(self, candidate: Candidate) -> F64 {
  candidate.squares / (@uncertainty * @uncertainty)
}

// Returns the chi-square that noise alone exceeds once in 1,000 edges, by the Wilson-Hilferty
// approximation. Fitting a pitch and a starting point uses up two degrees of freedom. Two holes
// are still given one, since the range may keep the pitch from fitting them.
pub fn Edge.noise_limit(self) -> F64 {
  normal_quantile = 3.0902
  freedom = F64(max(@hole_count - 2, 1))
  variance = 2.0 / (9.0 * freedom)
  freedom * (1.0 - variance + normal_quantile * variance.sqrt()).powi(3)
}

// Whether the uncertainty is enough to explain the candidate's residuals.
pub fn Edge.is_within_noise(self, candidate: Candidate) -> Bool {
  @chi_square(candidate) <= @noise_limit()
}

// At a very fine uncertainty, rounding can outweigh the margin, so a ceiling has room for it in
// both scores and in the search.
fn Edge.with_room(self, squares: F64) -> Squares {
  room: Squares = 4.0 * circle.rounding(@hole_count, @span, squares)
  squares + room
}

// Returns the sum of squares under which the noise may explain a pitch's residuals.
pub fn Edge.noise_ceiling(self) -> Squares {
  claim result >= @noise_limit() * (@uncertainty * @uncertainty)

  @with_room(@noise_limit() * (@uncertainty * @uncertainty))
}

// Returns the sum of squares under which any distinct pitch fits as well as `best`.
pub fn Edge.near_ceiling(self, best: Candidate) -> Squares {
  claim result >= best.squares + 9.0 * (@uncertainty * @uncertainty)

  @with_room(best.squares + tie_margin * (@uncertainty * @uncertainty))
}

// Returns the sum of squares under which a far pitch fits as well as `best`.
//
// The margin alone wouldn't do. Residuals can't exceed half a pitch, so on a noisy edge a small
// pitch can beat the true one by any margin, just by being small.
pub fn Edge.far_ceiling(self, best: Candidate) -> Squares {
  // What the noise explains always ties, and so does what's within the margin.
  claim result >= @noise_limit() * (@uncertainty * @uncertainty)
  claim result >= @near_ceiling(best)

  max(@noise_ceiling(), @near_ceiling(best))
}

// Returns the sum of squares under which `pitch`, if it's distinct, fits as well as `best`.
pub fn Edge.ceiling(self, best: Candidate, pitch: Length) -> Squares {
  claim @near_ceiling(best) <= result <= @far_ceiling(best)

  (near, far) = (@near_ceiling(best), @far_ceiling(best))
  if @is_far(best, pitch) { far } else { near }
}

// Returns how far a pitch may be from `best` and still be the same pitch, measured a little
// differently. That's six standard errors, plus room for rounding. By then the best's own dip has
// risen four margins, so only another numbering of the holes can fit as well.
pub fn Edge.reach(self, best: Candidate, place_spread: F64) -> F64 {
  2.0 * ((@near_ceiling(best) - best.squares) / place_spread).sqrt()
}

// Returns the pitch that puts `extra` and a half more holes along the edge than `best` does. If
// that would leave next to no holes, no pitch is wide enough.
fn Edge.border(self, best: Candidate, extra: Int) -> F64 {
  holes = @span / best.pitch + (F64(extra) + 0.5)
  if holes >= 1e-20 { @span / holes } else { F64.infinity() }
}

// Whether `pitch` puts at least half a hole more or fewer along the edge than `best` does.
pub fn Edge.is_far(self, best: Candidate, pitch: Length) -> Bool {
  // These bounds cover every edge that can be searched, and that has two different positions.
  claim if 1e-20 <= @span <= 1e12 and @span / best.pitch <= 100_001.0 {
    extra = (@span / pitch - @span / best.pitch).abs()
    if result { extra >= 0.499999 } else { extra <= 0.500001 }
  }

  spec holes = @span / best.pitch
  proof division_turns_order_around(@span, holes + 0.5, pitch)
  proof division_turns_order_around(@span, holes + -0.5, pitch)
  prove @border(best, 0) == @span / (holes + 0.5) or not (1e-20 <= @span <= 1e12)
  pitch <= @border(best, 0) or pitch >= @border(best, -1)
}

proof fn division_turns_order_around(span: F64, holes: F64, pitch: Length) {
  claim if 1e-20 <= span <= 1e12 and 1e-20 <= holes <= 100_002.0 and pitch <= span / holes {
    span / pitch >= holes - 1e-9
  }

  claim if 1e-20 <= span <= 1e12 and 1e-20 <= holes <= 100_002.0 and pitch >= span / holes {
    span / pitch <= holes + 1e-9
  }
}

// A nearer pitch can be distinct too. A hole that's about midway between two ideal ones may be
// taken for either, and each choice pulls the pitch its own way.
pub fn Edge.is_distinct(self, best: Candidate, reach: F64, pitch: Length) -> Bool {
  @is_far(best, pitch) or pitch <= best.pitch - reach or pitch >= best.pitch + reach
}

// Whether `other` is a distinct pitch whose residuals can't be told apart from those of `best`.
pub fn Edge.is_rival(self, best: Candidate, reach: F64, other: Candidate) -> Bool {
  @is_distinct(best, reach, other.pitch) and other.squares < @ceiling(best, other.pitch)
}

// Divides the pitches that are distinct from `best` into zones, widest first. There's one for each
// whole number of holes more or fewer along the edge, and one on each side for those that are
// nearer. Neighbors share their border.
pub fn Edge.rival_zones(self, best: Candidate, reach: F64, range: PitchRange) -> List<PitchRange> {
  claim every zone in result { range.has(zone.low) and range.has(zone.high) }
  claim every pitch: Length {
    if range.has(pitch) and @is_distinct(best, reach, pitch) {
      any zone in result { @is_zone_for(best, zone, pitch) }
    }
  }

  claim every zone in result {
    every pitch: Length {
      if zone.has(pitch) { @is_distinct(best, reach, pitch) }
    }
  }

  wider = @border(best, -1)
  narrower = @border(best, 0)
  prove not wider.is_nan() and not narrower.is_nan()
  far_wide = @far_zones(best, range, wider, range.high)
  near_wide = range.part(best.pitch + reach, wider)
  near_narrow = range.part(narrower, best.pitch - reach)
  far_narrow = @far_zones(best, range, range.low, narrower)
  far_wide + near_wide + near_narrow + far_narrow
}

// Divides the part of the range from `low` to `high` into a zone for each count of holes.
fn Edge.far_zones(
  self,
  best: Candidate,
  range: PitchRange,
  low: F64,
  high: F64,
) -> List<PitchRange> {
  claim every zone in result {
    range.has(zone.low) and range.has(zone.high) and low <= zone.low and zone.high <= high
  }

  claim every pitch: Length {
    if range.has(pitch) and low <= pitch <= high {
      any zone in result { zone.has(pitch) }
    }
  }

  [side] = range.part(low, high) else return []
  @cut_at_borders(best, side)
}

// Whether the zone has `pitch`, and nothing in it is held to a lower ceiling.
pub spec fn Edge.is_zone_for(self, best: Candidate, zone: PitchRange, pitch: Length) -> Bool {
  zone.has(pitch)
    and if @is_far(best, pitch) {
      zone.high <= @border(best, 0) or zone.low >= @border(best, -1)
    }
}

fn Edge.cut_at_borders(self, best: Candidate, side: PitchRange) -> List<PitchRange> {
  claim every zone in result { side.has(zone.low) and side.has(zone.high) }
  claim every pitch: Length {
    if side.has(pitch) {
      any zone in result { zone.has(pitch) }
    }
  }

  var zones = List<PitchRange>(), high = side.high
  for extra in @extra_holes(best, side.high) - 1..@extra_holes(best, side.low) + 1 {
    low = @border(best, extra)
    if side.low < low < high {
      zones.push(PitchRange { low, high })
      high = low
    }
  }

  zones.push(PitchRange { low: side.low, high })
  zones
}

// Returns how many more holes `pitch` puts along the edge than `best` does, to the nearest hole.
fn Edge.extra_holes(self, best: Candidate, pitch: Length) -> Int {
  (@span / pitch - @span / best.pitch).round().to_int() else panic("the edge is searchable")
}

spec fn is_among(one: Candidate, candidates: [Candidate]) -> Bool {
  any candidate in candidates { identical(candidate, one) }
}

// `zone_bests` has the best pitch of each rival zone, in order.
pub fn decide(edge: Edge, best: Candidate, reach: F64, zone_bests: [Candidate]) -> Verdict {
  // A pitch is chosen only if it has no rival.
  claim if result is :chosen(chosen) {
    identical(chosen, best) and every other in zone_bests { not edge.is_rival(best, reach, other) }
  }

  // A refusal always has a real rival to show.
  claim if result is :tied(first, rivals) {
    identical(first, best) and not rivals.is_empty() and every rival in rivals {
      is_among(rival, zone_bests) and edge.is_rival(best, reach, rival)
    }
  }

  // No rival is dropped.
  claim if result is :tied(_, rivals) {
    every other in zone_bests {
      if edge.is_rival(best, reach, other) { rivals.has(other) }
    }
  }

  rivals = zone_bests.filter(other => edge.is_rival(best, reach, other))
  if rivals.is_empty() { :chosen(best) } else { :tied(best, rivals) }
}
