// A reading is a pitch with some positions set aside. This finds the best one, and its figures.
//
// The search only says which positions to set aside. The figures then come from the plain estimate
// of the rest, just as if the strays had been deleted.
import ./arcs
import ./contest { Contest }
import ./estimate { Estimate, Fit, Tie, describe, estimate }
import ./input { Input }
import ./noise { Edge }
import ./search { Length }
import ./survey { Survey }

pub data Best {
  fit: Fit,
  alone: Estimate,  // what the kept positions give by themselves, which includes `fit`
}

pub type Finding = sound(Best) | one_hole | unsound

// Whether the fit is within its noise limit, and is what the kept positions give by themselves.
pub spec fn is_sound(input: Input, best: Best) -> Bool {
  best.fit.is_within_noise
    and input.range.has(best.fit.pitch)
    and input.without(best.fit.aside) returns _
    and estimate(input.without(best.fit.aside)) returns _
    and identical(estimate(input.without(best.fit.aside)), best.alone)
    and match best.alone {
      :chosen(fit) => identical(Fit { ..fit, aside: best.fit.aside }, best.fit)
        and not input.range.has(fit.pitch / 2.0)
      :tied(tie) =>
        tie.best.aside.is_empty() and is_well_formed_tie(input.without(best.fit.aside), tie)
      :unusable(_) => false
    }
}

// Whether there's a rival, each pitch is in the range, and the contest is the best reading's own.
pub spec fn is_well_formed_tie(input: Input, tie: Tie) -> Bool {
  input.range.has(tie.best.pitch)
    and not tie.rivals.is_empty()
    and (every rival in tie.rivals { input.range.has(rival.pitch) })
    and contest_of(input, tie.best) returns _
    and identical(tie.contest, contest_of(input, tie.best))
}

// Whether there's a survey for each count of strays, from none to `most`.
pub spec fn has_surveys(input: Input, surveys: [Survey], most: Int) -> Bool {
  surveys.size == most + 1 and every strays, survey in surveys {
    survey.strays == strays and identical(survey.offsets, input.offsets)
  }
}

pub fn surveys(input: Input, most: Int) -> List<Survey> {
  claim has_surveys(input, result, most)

  List.filled_by(most + 1, strays => Survey(input.offsets, input.range, strays))
}

// Returns the edge by which a survey's scores are judged. It has as many positions as are kept, but
// the span of them all, since that's what the scores' rounding goes by.
pub fn edge_for(input: Input, strays: Int) -> Edge {
  Edge { ..Edge.of(input.offsets, input.uncertainty), hole_count: input.offsets.size - strays }
}

// What's far from a reading and what's distinct from it go by its kept positions.
pub fn contest_of(input: Input, best: Fit) -> Contest {
  kept = input.without(best.aside).offsets
  Contest.of(kept, Edge.of(kept, input.uncertainty), input.range, best.candidate())
}

// Returns the survey's reading with the lowest chi-square, if that's sound.
pub fn best_reading(input: Input, survey: Survey) -> Finding {
  claim if result is :sound(best) {
    is_sound(input, best) and best.fit.aside.size == survey.strays
  }

  ceiling = edge_for(input, survey.strays).noise_ceiling()
  found = survey.best_in(input.range, ceiling)
  if found.squares >= ceiling { return :unsound }

  aside = arcs.worst(input.offsets, found.pitch, survey.strays)
  alone = estimate(input.without(aside))
  fit = match alone {
    :chosen(chosen) => chosen
    :tied(tie) => lowest_scoring(tie)
    :unusable(:one_hole) => return :one_hole
    :unusable(_) => panic("enough positions are kept, and they span no more than they all do")
  }

  // The ceiling has room for rounding, so the kept positions' own chi-square decides.
  if fit.is_within_noise { :sound(Best { fit: Fit { ..fit, aside }, alone }) } else { :unsound }
}

// Returns the tie's pitch with the lowest score, or the widest of those that score the same.
//
// That needn't be `tie.best`, which is the lowest only to within rounding. A pitch and its half
// differ by no more than that, so either may be a hair under the other. What's far is measured from
// the best reading, so taking `tie.best` here would change the rows of some ties.
fn lowest_scoring(tie: Tie) -> Fit {
  claim identical(result, tie.best) or any rival in tie.rivals { identical(result, rival) }

  (tie.rivals + [tie.best]).min_by(fit => (fit.squares, -fit.pitch)) else panic("a tie has pitches")
}

// Returns the figures of the reading that sets aside the `strays` positions that fit `pitch` worst.
pub fn fit_at(input: Input, pitch: Length, strays: Int) -> Fit {
  claim identical(result.pitch, pitch)

  aside = arcs.worst(input.offsets, pitch, strays)
  kept = input.without(aside).offsets
  Fit { ..describe(kept, Edge.of(kept, input.uncertainty), search.score(kept, pitch)), aside }
}

// Returns how far the stray at `index` is from the fit's nearest ideal hole.
pub fn stray_residual(input: Input, fit: Fit, index: Int) -> F64 {
  first_ideal = arcs.without(input.offsets, fit.aside)[0] - fit.holes[0].residual
  past = input.offsets[index] - first_ideal
  past - (past / fit.pitch).round() * fit.pitch
}
