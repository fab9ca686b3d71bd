// The estimate when some of the positions may be false: the best reading, set against the others.
import ./contest { Contest }
import ./estimate { Estimate, estimate }
import ./reading { Best, Row }
import ./ruler { Position }
import ./search { Length, PitchRange }
import ./survey { Survey }
import ./verdict { Edge }

// How many of the positions may be false.
pub type Allowance = Int where 0 <= it <= 3

const least_kept = 4

pub fn estimate_with_strays(
  positions: [Position],
  uncertainty: Length,
  range: PitchRange,
  most: Allowance,
) -> Estimate {
  if most == 0 { return estimate(positions, uncertainty, range) }
  if positions.size < most + least_kept { return :unusable(:too_few_to_keep) }
  if not search.is_searchable(ruler.offsets(positions), range) { return :unusable(:too_long) }

  row = Row { positions: ruler.from_lowest(positions), uncertainty, range }
  sound_estimate(row, most) else estimate(positions, uncertainty, range)
}

// Returns none if no reading is sound.
fn sound_estimate(row: Row, most: Allowance) -> Estimate? {
  surveys = row.surveys(most)
  for strays, survey in surveys {
    match row.best_in(survey) {
      :sound(best) => return judge(row, best, surveys[strays..])
      :one_hole => return :unusable(:one_hole)
      :unsound => {}
    }
  }

  none
}

// The surveys set aside as many as the best does, and then more.
fn judge(row: Row, best: Best, surveys: [Survey]) -> Estimate {
  kept = row.kept_offsets(best.aside)
  contest = Contest.of(kept, Edge.of(kept, row.uncertainty), row.range, best.fit.candidate())
  var rivals = contest.edge.rival_zones(contest.best, contest.reach, row.range)
    .filter_map(zone => rival_in(row, contest, surveys, zone))
  rivals.dedup()  // Two zones may both be at their best on the border that they share.

  if not rivals.is_empty() {
    fits = rivals.map(rival => row.fit_at(rival.pitch, rival.strays))
    return :tied((fits + [row.marked(best.fit, best.aside)]).sorted_by(fit => -fit.pitch))
  }

  // A tie of the kept positions alone should have given a rival. This keeps that, and so the rule
  // for a pitch's half, from resting on floats.
  match best.alone {
    :tied(fits) => :tied(fits.map(fit => row.marked(fit, best.aside)))
    else => :chosen(row.marked(best.fit, best.aside))
  }
}

data Rival { pitch: Length, strays: Int }

// Takes the zone's best reading, at the fewest strays that let any fit, if that's a rival.
fn rival_in(row: Row, contest: Contest, surveys: [Survey], zone: PitchRange) -> Rival? {
  for extra, survey in surveys {
    // The margin only counts against a reading that sets aside as many as the best.
    edge = row.edge_for(survey)
    ceiling = if extra == 0 { edge.far_ceiling(contest.best) } else { edge.noise_ceiling() }
    found = survey.best_in(zone, ceiling)
    if found.squares >= ceiling { continue }

    is_within_margin = extra == 0 and found.squares < edge.near_ceiling(contest.best)
    if not (is_within_margin or contest.edge.is_far(contest.best, found.pitch)) { return none }
    return Rival { pitch: found.pitch, strays: survey.strays }
  }

  none
}
