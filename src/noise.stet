// What the uncertainty explains: the noise limit, and how much worse a score may be and still tie.
import ./rounding { score_rounding }
import ./search { Candidate, Length, Squares }

// A chi-square that's within this of the best one is less than three standard deviations worse.
pub const tie_margin = 9.0

pub type Span = F64 where 0.0 <= it <= F64.max_value()

// What's known of the measurements, apart from where each hole is.
pub data Edge { hole_count: Int, span: Span, uncertainty: Length }

pub fn Edge.of(offsets: [F64], uncertainty: Length) -> Edge {
  Edge { hole_count: offsets.size, span: search.span(offsets), uncertainty }
}

pub fn Edge.chi_square(self, candidate: Candidate) -> F64 {
  candidate.squares / (@uncertainty * @uncertainty)
}

// Returns the chi-square that noise alone exceeds once in 1,000 edges, by the Wilson-Hilferty
// approximation. Fitting a pitch and a starting point uses up two degrees of freedom. Two holes
// are still given one, since the range may keep the pitch from fitting them.
pub fn Edge.noise_limit(self) -> F64 {
  normal_quantile = 3.0902
  freedom = F64(max(@hole_count - 2, 1))
  variance = 2.0 / (9.0 * freedom)
  freedom * (1.0 - variance + normal_quantile * variance.sqrt()).powi(3)
}

// Whether the uncertainty is enough to explain the candidate's residuals.
pub fn Edge.is_within_noise(self, candidate: Candidate) -> Bool {
  @chi_square(candidate) <= @noise_limit()
}

// At a very fine uncertainty, rounding can outweigh the margin, so a ceiling has room for it in
// both scores and in the search.
fn Edge.with_room(self, squares: F64) -> Squares {
  room: Squares = 4.0 * score_rounding(@hole_count, @span, squares)
  squares + room
}

// Returns the sum of squares under which the noise may explain a pitch's residuals.
pub fn Edge.noise_ceiling(self) -> Squares {
  claim result >= @noise_limit() * (@uncertainty * @uncertainty)

  @with_room(@noise_limit() * (@uncertainty * @uncertainty))
}

// Returns the sum of squares under which any distinct pitch fits as well as `best`.
pub fn Edge.near_ceiling(self, best: Candidate) -> Squares {
  claim result >= best.squares + 9.0 * (@uncertainty * @uncertainty)

  @with_room(best.squares + tie_margin * (@uncertainty * @uncertainty))
}

// Returns the sum of squares under which a far pitch fits as well as `best`.
//
// The margin alone wouldn't do. Residuals can't exceed half a pitch, so on a noisy edge a small
// pitch can beat the true one by any margin, just by being small.
pub fn Edge.far_ceiling(self, best: Candidate) -> Squares {
  // What the noise explains always ties, and so does what's within the margin.
  claim result >= @noise_limit() * (@uncertainty * @uncertainty)
  claim result >= @near_ceiling(best)

  max(@noise_ceiling(), @near_ceiling(best))
}

// Returns how far a pitch may be from `best` and still be the same pitch, measured a little
// differently. That's six standard errors, plus room for rounding. By then the best's own dip has
// risen four margins, so only another numbering of the holes can fit as well.
pub fn Edge.reach(self, best: Candidate, place_spread: F64) -> F64 {
  2.0 * ((@near_ceiling(best) - best.squares) / place_spread).sqrt()
}
