// Decides whether the best candidate stands alone, or ties with a distinct pitch.
import ./circle
import ./search { Candidate, Length }

// A chi-square that's within this of the best one is less than three standard deviations worse.
pub const tie_margin = 9.0

// What's known of the measurements, apart from where each hole is.
pub data Edge { hole_count: Int, span: F64, uncertainty: Length }

pub type Verdict = chosen(Candidate) | tied(best: Candidate, rivals: List<Candidate>)

pub fn Edge.chi_square(self, candidate: Candidate) -> F64 {
  candidate.squares / (@uncertainty * @uncertainty)
}

// Returns the chi-square that noise alone exceeds once in 1,000 edges, by the Wilson-Hilferty
// approximation. Fitting a pitch and a starting point uses up two degrees of freedom. Two holes
// are still given one, since the range may keep the pitch from fitting them.
pub fn Edge.noise_limit(self) -> F64 {
  normal_quantile = 3.0902
  freedom = F64(max(@hole_count - 2, 1))
  variance = 2.0 / (9.0 * freedom)
  freedom * (1.0 - variance + normal_quantile * variance.sqrt()).powi(3)
}

// Whether the uncertainty is enough to explain the candidate's residuals.
pub fn Edge.fits(self, candidate: Candidate) -> Bool { @chi_square(candidate) <= @noise_limit() }

// Returns the sum of squares under which another pitch fits as well as `best`.
//
// The margin alone wouldn't do. Residuals can't exceed half a pitch, so on a noisy edge a small
// pitch can beat the true one by any margin, just by being small. And at a very fine uncertainty,
// rounding can outweigh the margin, so there's room for it in both scores and in the search.
pub fn Edge.ceiling(self, best: Candidate) -> F64 {
  variance = @uncertainty * @uncertainty
  squares = max(@noise_limit() * variance, best.squares + tie_margin * variance)
  squares + 4.0 * circle.rounding(@hole_count, @span, squares)
}

// Returns how many more holes `other` puts along the edge than `best` does, to the nearest whole
// hole. If that's none, it's the same pitch, measured a little differently.
fn Edge.extra_holes(self, best: Candidate, other: Candidate) -> Int {
  (@span / other.pitch - @span / best.pitch).round().to_int() else panic("the edge is searchable")
}

// Whether `other` is a distinct pitch whose residuals can't be told apart from those of `best`.
pub fn Edge.is_rival(self, best: Candidate, other: Candidate) -> Bool {
  @extra_holes(best, other) != 0 and other.squares < @ceiling(best)
}

spec fn is_among(one: Candidate, candidates: [Candidate]) -> Bool {
  any candidate in candidates { identical(candidate, one) }
}

spec fn is_best(best: Candidate, candidates: [Candidate]) -> Bool {
  is_among(best, candidates) and every other in candidates { not (other.squares < best.squares) }
}

pub fn decide(edge: Edge, candidates: [Candidate]) -> Verdict {
  require not candidates.is_empty()

  // A pitch is chosen only if it's the best and has no rival.
  claim if result is :chosen(best) {
    is_best(best, candidates) and every other in candidates { not edge.is_rival(best, other) }
  }

  // A refusal always has a real rival to show.
  claim if result is :tied(best, rivals) {
    is_best(best, candidates)
      and not rivals.is_empty()
      and every rival in rivals { is_among(rival, candidates) and edge.is_rival(best, rival) }
  }

  best = candidates.min_by(candidate => candidate.squares) else panic("there are candidates")

  // Neighbors in the scan are the same rival, so only the best for each count of holes is kept.
  var rivals = Map<Int, Candidate>()
  for other in candidates {
    if not edge.is_rival(best, other) { continue }
    extra = edge.extra_holes(best, other)
    if rivals.get(extra) is some(kept) and kept.squares <= other.squares { continue }
    rivals[extra] = other
  }

  if rivals.is_empty() { :chosen(best) } else { :tied(best, rivals.values()) }
}
