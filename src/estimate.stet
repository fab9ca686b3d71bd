// The plain estimate, from the input to a pitch or a tie.
import ./circle { Hole }
import ./contest { Contest }
import ./gap { has_floor }
import ./input { Input }
import ./line_fit
import ./noise { Edge }
import ./ruler { Position }
import ./search { Candidate, Length, PitchRange, Squares, is_scored }
import ./survey { Survey }
import ./verdict { has_every_rival, has_no_rival, is_real_tie }

const gauge_length = 20.0  // A gauge counts the holes in two centimeters.

// All but `aside` goes by the kept positions alone.
pub data Fit {
  pitch: Length,
  squares: Squares,
  holes: List<Hole>,  // in order along the edge
  chi_square: F64,
  is_within_noise: Bool,
  aside: List<Int> = [],  // the indexes of the strays among all the positions, in rising order
}

pub table Problem | message: LogLine {
  too_few_holes   | "it takes at least two positions to show a spacing"
  too_few_to_keep | "--strays N takes at least N + 4 positions"
  one_hole        | "the positions are too close together to be separate holes at these pitches"
  too_long        | "the edge is over 100,000 times the smallest pitch, which is too much to search"
}

pub data Tie {
  best: Fit,
  rivals: List<Fit>,  // as they were found, widest first
  contest: Contest,   // what's far and what's distinct from the best
}

pub type Estimate = chosen(Fit) | tied(Tie) | unusable(Problem)

pub fn Fit.gauge(self) -> F64 { gauge_length / @pitch }

pub fn Fit.rms_residual(self) -> F64 { (circle.sum_of_squares(@holes) / F64(@holes.size)).sqrt() }

// Returns the standard error of the pitch, which is that of a least-squares slope.
pub fn Fit.pitch_error(self, uncertainty: Length) -> F64 {
  uncertainty / line_fit.place_spread(@holes).sqrt()
}

pub fn Fit.gauge_error(self, uncertainty: Length) -> F64 {
  @gauge() * @pitch_error(uncertainty) / @pitch
}

pub fn Fit.candidate(self) -> Candidate { Candidate { pitch: @pitch, squares: @squares } }

// Returns this tie of some kept positions as one of the whole input, where `aside` are the others.
pub fn Tie.with_aside(self, aside: [Int]) -> Tie {
  rivals = @rivals.map(rival => Fit { ..rival, aside })
  Tie { best: Fit { ..@best, aside }, rivals, contest: @contest }
}

// Whether the residuals and the chi-square are the ones that these holes have at the fit's pitch.
spec fn Fit.is_of(self, offsets: [F64], edge: Edge) -> Bool {
  @aside.is_empty()
    and is_scored(offsets, @candidate(), 0)
    and identical(@holes, circle.wrap(offsets, @pitch))
    and identical(@chi_square, edge.chi_square(@candidate()))
    and @is_within_noise == edge.is_within_noise(@candidate())
}

// Whether `best` is in the range, and no other pitch there scores better.
spec fn is_best(offsets: [F64], range: PitchRange, best: Candidate) -> Bool {
  range.has(best.pitch) and is_scored(offsets, best, 0) and every pitch: Length {
    if range.has(pitch) { has_floor(offsets, pitch, best.squares, 0) }
  }
}

// Whether the contest's pitch is the best, and these are its rivals, with none left out.
spec fn is_whole_tie(offsets: [F64], contest: Contest, rivals: [Candidate]) -> Bool {
  is_best(offsets, contest.range, contest.best)
    and is_real_tie(contest, rivals)
    and has_every_rival(contest, offsets, rivals)
}

// Estimates from all the positions, with none set aside.
pub fn estimate(input: Input) -> Estimate {
  spec measured = input.offsets

  // A pitch is chosen only if it's the best in the whole range, and has no rival there.
  claim if result is :chosen(fit) {
    edge = Edge.of(measured, input.uncertainty)
    fit.is_of(measured, edge)
      and is_best(measured, input.range, fit.candidate())
      and has_no_rival(Contest.of(measured, edge, input.range, fit.candidate()), measured)
  }

  claim if result is :chosen(fit) { not input.range.has(fit.pitch / 2.0) }

  // Its ± can be believed: past its reach, nothing is within 9 of its chi-square.
  claim if result is :chosen(fit) {
    reach =
      Edge.of(measured, input.uncertainty).reach(fit.candidate(), line_fit.place_spread(fit.holes))
    every pitch: Length {
      if input.range.has(pitch) and (pitch <= fit.pitch - reach or pitch >= fit.pitch + reach) {
        has_floor(measured, pitch, fit.squares + 9.0 * (input.uncertainty * input.uncertainty), 0)
      }
    }
  }

  claim if result is :tied(tie) {
    edge = Edge.of(measured, input.uncertainty)
    tie.best.is_of(measured, edge)
      and not tie.rivals.is_empty()
      and every fit in tie.rivals { input.range.has(fit.pitch) and fit.is_of(measured, edge) }
  }

  // A tie is the best pitch in the whole range and its rivals, with none left out.
  claim if result is :tied(tie) {
    edge = Edge.of(measured, input.uncertainty)
    identical(tie.contest, Contest.of(measured, edge, input.range, tie.best.candidate()))
      and is_whole_tie(measured, tie.contest, tie.rivals.map(fit => fit.candidate()))
  }

  // Positions are refused only for the reason that's given.
  claim (result is :unusable(:too_few_holes)) == (measured.size < 2)
  claim if result is :unusable(:too_long) { not search.is_searchable(measured, input.range) }
  claim if result is :unusable(:one_hole) {
    any best: Candidate {
      is_best(measured, input.range, best) and is_one_hole(measured, best)
    }
  }

  Input { offsets, uncertainty, range, .. } = input
  if offsets.size < 2 { return :unusable(:too_few_holes) }
  if not search.is_searchable(offsets, range) { return :unusable(:too_long) }

  survey = Survey(offsets, range)
  best = survey.best_in(range, F64.infinity())
  prove is_best(offsets, range, best)
  if is_one_hole(offsets, best) { return :unusable(:one_hole) }

  edge = Edge.of(offsets, uncertainty)
  contest = Contest.of(offsets, edge, range, best)
  rivals = verdict.find_rivals(contest, survey)
  if rivals.is_empty() {
    proof no_rival_is_out_of_reach(offsets, contest)
    return :chosen(describe(offsets, edge, best))
  }

  fits = rivals.map(rival => describe(offsets, edge, rival))
  prove identical(fits.map(fit => fit.candidate()), rivals)
  :tied(Tie { best: describe(offsets, edge, best), rivals: fits, contest })
}

proof fn no_rival_is_out_of_reach(offsets: [F64], contest: Contest) {
  require has_no_rival(contest, offsets) and contest.edge.far_ceiling(contest.best) returns _

  claim every pitch: Length {
    if contest.range.has(pitch)
        and (pitch <= contest.best.pitch - contest.reach
          or pitch >= contest.best.pitch + contest.reach) {
      has_floor(
        offsets,
        pitch,
        contest.best.squares + 9.0 * (contest.edge.uncertainty * contest.edge.uncertainty),
        0,
      )
    }
  }
}

fn is_one_hole(offsets: [F64], candidate: Candidate) -> Bool {
  circle.wrap(offsets, candidate.pitch).all(hole => hole.place == 0)
}

pub fn describe(offsets: [F64], edge: Edge, candidate: Candidate) -> Fit {
  claim identical(result.candidate(), candidate)
  claim if is_scored(offsets, candidate, 0) { result.is_of(offsets, edge) }

  Fit {
    pitch: candidate.pitch,
    squares: candidate.squares,
    holes: circle.wrap(offsets, candidate.pitch),
    chi_square: edge.chi_square(candidate),
    is_within_noise: edge.is_within_noise(candidate),
  }
}

// Moving the ruler's zero changes nothing in the estimate, down to the last bit.
pub proof fn estimate_ignores_the_zero(
  positions: [Position],
  shifted: [Position],
  shift: i128,
  uncertainty: Length,
  range: PitchRange,
) {
  require ruler.is_shifted(positions, shifted, shift)

  claim if estimate(Input.of(positions, uncertainty, range)) returns before {
    if estimate(Input.of(shifted, uncertainty, range)) returns after { identical(before, after) }
  }

  input.input_ignores_the_zero(positions, shifted, shift, uncertainty, range)
}

// The positions are whichever holes are left, and `true_pitch` is any pitch in the range.
pub proof fn missing_holes_never_stretch(input: Input, true_pitch: Length) {
  require input.range.has(true_pitch)

  // Losing all but every second or third hole can't pass for a wider pitch, however noisy the rest.
  claim if estimate(input) returns :chosen(fit) { fit.pitch / 2.0 < true_pitch }

  // Nor is it stretched by half a hole along the edge, unless the true pitch scores worse than the
  // noise can explain.
  claim if estimate(input) returns :chosen(fit) {
    edge = Edge.of(input.offsets, input.uncertainty)
    not Contest.of(input.offsets, edge, input.range, fit.candidate()).is_far(true_pitch)
      or has_floor(
        input.offsets,
        true_pitch,
        edge.noise_limit() * (input.uncertainty * input.uncertainty),
        0,
      )
  }

  if estimate(input) returns :chosen(fit) {
    prove fit.pitch / 2.0 <= fit.pitch <= input.range.high
    prove fit.pitch / 2.0 < input.range.low
    edge = Edge.of(input.offsets, input.uncertainty)
    contest = Contest.of(input.offsets, edge, input.range, fit.candidate())
    prove has_no_rival(contest, input.offsets)
    prove if contest.is_far(true_pitch) {
      has_floor(input.offsets, true_pitch, edge.far_ceiling(fit.candidate()), 0)
    }
  }
}
