// A reading is a pitch with some positions set aside. This finds the best one, and its figures.
//
// The search only says which positions to set aside. The figures then come from the plain estimate
// of the rest, just as if the strays had been deleted.
import ./arcs
import ./contest { Contest }
import ./estimate { Estimate, Fit, Stray, describe, estimate }
import ./ruler { Position }
import ./search { Candidate, Length, PitchRange }
import ./survey { Survey }
import ./verdict { Edge }

// The positions are in rising order, and any of them may be false.
pub data Input {
  positions: List<Position>,
  offsets: List<F64>,
  uncertainty: Length,
  range: PitchRange,
}

pub fn Input.of(positions: [Position], uncertainty: Length, range: PitchRange) -> Input {
  from_lowest = ruler.from_lowest(positions)
  Input { positions: from_lowest, offsets: ruler.offsets(from_lowest), uncertainty, range }
}

pub data Best {
  aside: List<Int>,  // the indexes of the strays
  fit: Fit,
  alone: Estimate,  // what the kept positions give by themselves, which includes `fit`
}

pub type Finding = sound(Best) | one_hole | unsound

// Whether `alone` is the plain estimate of the positions that aren't set aside.
pub spec fn Input.gives(self, aside: [Int], alone: Estimate) -> Bool {
  arcs.without(@positions, aside) returns _
    and estimate(arcs.without(@positions, aside), @uncertainty, @range) returns _
    and identical(estimate(arcs.without(@positions, aside), @uncertainty, @range), alone)
}

// Whether the fit is within its noise limit, and is what the kept positions give by themselves.
pub spec fn Input.is_sound(self, best: Best) -> Bool {
  best.fit.is_within_noise
    and @range.has(best.fit.pitch)
    and @gives(best.aside, best.alone)
    and match best.alone {
      :chosen(fit) => identical(fit, best.fit) and not @range.has(fit.pitch / 2.0)
      :tied(first, rivals) => @range.has(first.pitch)
        and not rivals.is_empty()
        and every rival in rivals { @range.has(rival.pitch) }
      :unusable(_) => false
    }
}

// Whether there's a survey for each count of strays, from none to `most`.
pub spec fn Input.has_surveys(self, surveys: [Survey], most: Int) -> Bool {
  surveys.size == most + 1 and every strays, survey in surveys {
    survey.strays == strays and identical(survey.offsets, @offsets)
  }
}

pub fn Input.surveys(self, most: Int) -> List<Survey> {
  claim @has_surveys(result, most)

  List.filled_by(most + 1, strays => Survey(@offsets, @range, strays))
}

// Returns the edge by which a survey's scores are judged. It has as many positions as are kept, but
// the span of them all, since that's what the scores' rounding goes by.
pub fn Input.edge_for(self, strays: Int) -> Edge {
  Edge { ..Edge.of(@offsets, @uncertainty), hole_count: @offsets.size - strays }
}

pub fn Input.kept_offsets(self, aside: [Int]) -> List<F64> {
  ruler.offsets(arcs.without(@positions, aside))
}

// What's far from a reading and what's distinct from it go by its kept positions.
pub fn Input.contest(self, best: Candidate, aside: [Int]) -> Contest {
  kept = @kept_offsets(aside)
  Contest.of(kept, Edge.of(kept, @uncertainty), @range, best)
}

// Returns the survey's reading with the lowest chi-square, if that's sound.
pub fn Input.best_in(self, survey: Survey) -> Finding {
  claim if result is :sound(best) { @is_sound(best) and best.aside.size == survey.strays }

  ceiling = @edge_for(survey.strays).noise_ceiling()
  found = survey.best_in(@range, ceiling)
  if found.squares >= ceiling { return :unsound }

  aside = arcs.worst(@offsets, found.pitch, survey.strays)
  alone = estimate(arcs.without(@positions, aside), @uncertainty, @range)
  fit = match alone {
    :chosen(chosen) => chosen
    :tied(first, rivals) =>
      (rivals + [first]).min_by(tied => (tied.squares, -tied.pitch)) else panic("a tie has pitches")
    :unusable(:one_hole) => return :one_hole
    :unusable(_) => panic("enough positions are kept, and they span no more than they all do")
  }

  // The ceiling has room for rounding, so the kept positions' own chi-square decides.
  if fit.is_within_noise { :sound(Best { aside, fit, alone }) } else { :unsound }
}

// Returns the figures of the reading that sets aside the `strays` positions that fit `pitch` worst.
pub fn Input.fit_at(self, pitch: Length, strays: Int) -> Fit {
  claim identical(result.pitch, pitch)

  aside = arcs.worst(@offsets, pitch, strays)
  kept = @kept_offsets(aside)
  @marked(describe(kept, Edge.of(kept, @uncertainty), search.score(kept, pitch)), aside)
}

// Adds the strays to a fit of the other positions.
pub fn Input.marked(self, fit: Fit, aside: [Int]) -> Fit {
  claim identical(result, Fit { ..fit, strays: result.strays })
  claim result.strays.map(stray => stray.index) == aside

  first_ideal = arcs.without(@offsets, aside)[0] - fit.holes[0].residual
  strays = aside.map(index => {
    distance = @offsets[index] - first_ideal
    Stray { index, residual: distance - (distance / fit.pitch).round() * fit.pitch }
  })

  Fit { ..fit, strays }
}

// So the ruler's zero can't change which rows a tie lists, or where.
pub proof fn input_ignores_the_zero(
  positions: [Position],
  shifted: [Position],
  shift: i128,
  uncertainty: Length,
  range: PitchRange,
) {
  require ruler.is_shifted(positions, shifted, shift)

  claim if Input.of(positions, uncertainty, range) returns before {
    if Input.of(shifted, uncertainty, range) returns after { identical(before, after) }
  }
}
