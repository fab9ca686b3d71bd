// The estimate when some of the positions may be false: the best reading, set against the others.
import ./estimate { Estimate, Fit, Tie, estimate }
import ./input { Input }
import ./reading { Best }
import ./ruler { Position }
import ./search { Length, PitchRange }
import ./stray_contest { StrayContest }
import ./survey { Survey }

// How many of the positions may be false.
pub type Allowance = Int where 0 <= it <= 3

const least_kept = 4

// Whether a chosen pitch is in the range and its half isn't, or a tie is well formed.
spec fn is_well_formed(input: Input, found: Estimate) -> Bool {
  match found {
    :chosen(fit) => input.range.has(fit.pitch) and not input.range.has(fit.pitch / 2.0)
    :tied(tie) => reading.is_well_formed_tie(input, tie)
    :unusable(_) => true
  }
}

// Whether `fit` is that of `best`. So it's sound, it's what would be chosen if its strays were
// deleted, and no reading with as many strays or more is its rival.
spec fn stands_alone(input: Input, best: Best, most: Allowance, fit: Fit) -> Bool {
  reading.is_sound(input, best)
    and best.alone is :chosen(_)
    and identical(fit, best.fit)
    and best.fit.aside.size <= most
    and contest_with_strays(input, best, most) returns _
    and contest_with_strays(input, best, most).has_no_rival()
}

pub fn estimate_with_strays(input: Input, most: Allowance) -> Estimate {
  claim if most == 0 { identical(result, estimate(input)) }
  claim (result is :unusable(:too_few_to_keep)) == (most > 0 and input.offsets.size < most + 4)
  claim is_well_formed(input, result)

  // The plain estimate is given only if no reading is sound.
  claim if most > 0 and result is :chosen(fit) {
    if sound_estimate(input, most) is none {
      identical(result, estimate(input))
    } else {
      any best: Best { stands_alone(input, best, most, fit) }
    }
  }

  if most == 0 { return estimate(input) }
  if input.offsets.size < most + least_kept { return :unusable(:too_few_to_keep) }
  if not search.is_searchable(input.offsets, input.range) { return :unusable(:too_long) }

  sound_estimate(input, most) else estimate(input)
}

// Returns none if no reading is sound.
fn sound_estimate(input: Input, most: Allowance) -> Estimate? {
  claim if result is some(found) {
    is_well_formed(input, found) and found is not :unusable(:too_few_to_keep)
  }

  claim if result is some(:chosen(fit)) {
    any best: Best { stands_alone(input, best, most, fit) }
  }

  surveys = reading.surveys(input, most)
  for survey in surveys {
    match reading.best_reading(input, survey) {
      :sound(best) => return judge(input, best, most, surveys)
      :one_hole => return :unusable(:one_hole)
      :unsound => {}
    }
  }

  none
}

fn judge(input: Input, best: Best, most: Allowance, surveys: [Survey]) -> Estimate {
  proved require reading.is_sound(input, best)
    and best.fit.aside.size <= most
    and reading.has_surveys(input, surveys, most)

  claim is_well_formed(input, result) and result is not :unusable(_)
  claim if result is :chosen(fit) { stands_alone(input, best, most, fit) }

  stray_contest = contest_with_strays(input, best, most)
  rivals =
    stray_contest.rivals(surveys).map(rival => reading.fit_at(input, rival.pitch, rival.strays))
  if not rivals.is_empty() {
    return :tied(Tie { best: best.fit, rivals, contest: stray_contest.contest })
  }

  // A tie of the kept positions alone should have given a rival. This keeps that, and so the rule
  // for a pitch's half, from resting on floats.
  if best.alone is :tied(tie) { :tied(tie.with_aside(best.fit.aside)) } else { :chosen(best.fit) }
}

fn contest_with_strays(input: Input, best: Best, most: Allowance) -> StrayContest {
  contest = reading.contest_of(input, best.fit)
  StrayContest { input, contest, fewest: best.fit.aside.size, most }
}

// Moving the ruler's zero changes nothing in the estimate, including which positions are set aside.
pub proof fn strays_ignore_the_zero(
  positions: [Position],
  shifted: [Position],
  shift: i128,
  uncertainty: Length,
  range: PitchRange,
  most: Allowance,
) {
  require ruler.is_shifted(positions, shifted, shift)

  claim if estimate_with_strays(Input.of(positions, uncertainty, range), most) returns before {
    if estimate_with_strays(Input.of(shifted, uncertainty, range), most) returns after {
      identical(before, after)
    }
  }

  input.input_ignores_the_zero(positions, shifted, shift, uncertainty, range)
}
