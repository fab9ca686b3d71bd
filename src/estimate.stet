// The whole estimate, from positions on the ruler to a pitch or a tie.
import ./circle { Hole }
import ./gap { has_floor }
import ./ruler { Position }
import ./search { Candidate, Length, PitchRange, Squares, is_scored }
import ./survey { Survey, is_passed_over }
import ./verdict { Edge }

const gauge_length = 20.0  // A gauge counts the holes in two centimeters.

pub data Fit {
  pitch: Length,
  squares: Squares,
  holes: List<Hole>,  // in order along the edge
  chi_square: F64,
  is_within_noise: Bool,
}

pub table Problem | message: LogLine {
  too_few_holes   | "it takes at least two positions to show a spacing"
  one_hole        | "the positions are too close together to be separate holes at these pitches"
  too_long        | "the edge is over 100,000 times the smallest pitch, which is too much to search"
}

pub type Estimate =
  | chosen(Fit)
  | tied(List<Fit>)  // widest pitch first
  | unusable(Problem)

pub fn Fit.gauge(self) -> F64 { gauge_length / @pitch }

pub fn Fit.rms_residual(self) -> F64 { (circle.sum_of_squares(@holes) / F64(@holes.size)).sqrt() }

// Returns the standard error of the pitch, which is that of a least-squares slope.
pub fn Fit.pitch_error(self, uncertainty: Length) -> F64 {
  uncertainty / search.place_spread(@holes).sqrt()
}

pub fn Fit.gauge_error(self, uncertainty: Length) -> F64 {
  @gauge() * @pitch_error(uncertainty) / @pitch
}

spec fn Fit.candidate(self) -> Candidate { Candidate { pitch: @pitch, squares: @squares } }

// Whether the residuals and the chi-square are the ones that these holes have at the fit's pitch.
spec fn Fit.is_of(self, offsets: [F64], edge: Edge) -> Bool {
  is_scored(offsets, @candidate())
    and identical(@holes, circle.wrap(offsets, @pitch))
    and identical(@chi_square, edge.chi_square(@candidate()))
    and @is_within_noise == edge.fits(@candidate())
}

// Whether no pitch in the range scores better.
spec fn is_best(offsets: [F64], range: PitchRange, best: Candidate) -> Bool {
  every pitch: Length {
    if range.has(pitch) { has_floor(offsets, pitch, best.squares) }
  }
}

// Whether no distinct pitch in the range fits as well.
spec fn has_no_rival(offsets: [F64], edge: Edge, range: PitchRange, best: Candidate) -> Bool {
  every pitch: Length {
    if range.has(pitch) and edge.is_distinct(best, pitch) {
      has_floor(offsets, pitch, edge.ceiling(best))
    }
  }
}

pub fn estimate(positions: [Position], uncertainty: Length, range: PitchRange) -> Estimate {
  spec measured = ruler.offsets(positions)

  // A pitch is chosen only if it's the best in the whole range, and has no rival there.
  claim if result is :chosen(fit) {
    range.has(fit.pitch)
      and fit.is_of(measured, Edge.of(measured, uncertainty))
      and is_best(measured, range, fit.candidate())
      and has_no_rival(measured, Edge.of(measured, uncertainty), range, fit.candidate())
  }

  claim if result is :tied(fits) {
    fits.size >= 2 and every fit in fits {
      range.has(fit.pitch) and fit.is_of(measured, Edge.of(measured, uncertainty))
    }
  }

  offsets = ruler.offsets(positions)
  if offsets.size < 2 { return :unusable(:too_few_holes) }
  if not search.is_searchable(offsets, range) { return :unusable(:too_long) }

  survey = Survey(offsets, range)
  best = survey.best_in(range, F64.infinity())
  if is_one_hole(offsets, best) { return :unusable(:one_hole) }

  edge = Edge.of(offsets, uncertainty)
  match verdict.decide(edge, best, find_challengers(survey, edge, range, best)) {
    :chosen(_) => :chosen(describe(offsets, edge, best))
    :tied(_, rivals) => {
      prove every rival in rivals { range.has(rival.pitch) and is_scored(offsets, rival) }
      widest_first = (rivals + [best]).sorted_by(candidate => -candidate.pitch)
      :tied(widest_first.map(candidate => describe(offsets, edge, candidate)))
    }
  }
}

// Returns the best pitch of each rival zone.
fn find_challengers(
  survey: Survey,
  edge: Edge,
  range: PitchRange,
  best: Candidate,
) -> List<Candidate> {
  claim every other in result {
    range.has(other.pitch)
      and is_scored(survey.offsets, other)
      and edge.is_distinct(best, other.pitch)
  }

  claim every pitch: Length {
    if range.has(pitch) and edge.is_distinct(best, pitch) {
      any other in result {
        is_passed_over(survey.offsets, pitch, other, edge.ceiling(best))
      }
    }
  }

  ceiling = edge.ceiling(best)
  edge.rival_zones(best, range).map(zone => survey.best_in(zone, ceiling))
}

fn is_one_hole(offsets: [F64], candidate: Candidate) -> Bool {
  circle.wrap(offsets, candidate.pitch).all(hole => hole.place == 0)
}

fn describe(offsets: [F64], edge: Edge, candidate: Candidate) -> Fit {
  claim identical(result.candidate(), candidate)
  claim if is_scored(offsets, candidate) { result.is_of(offsets, edge) }

  Fit {
    pitch: candidate.pitch,
    squares: candidate.squares,
    holes: circle.wrap(offsets, candidate.pitch),
    chi_square: edge.chi_square(candidate),
    is_within_noise: edge.fits(candidate),
  }
}

// Moving the ruler's zero changes nothing in the estimate, down to the last bit.
pub proof fn estimate_ignores_the_zero(
  positions: [Position],
  shifted: [Position],
  shift: i128,
  uncertainty: Length,
  range: PitchRange,
) {
  require ruler.is_shifted(positions, shifted, shift)

  claim if estimate(positions, uncertainty, range) returns before {
    if estimate(shifted, uncertainty, range) returns after { identical(before, after) }
  }

  ruler.offsets_ignore_the_zero(positions, shifted, shift)
}
