// Searches every zone for a rival to the best pitch, which is chosen only if there's none.
//
// The claims here are about every pitch, and not just those that were tried. They say that a pitch
// is ruled out when it has a floor (`has_floor`). That scores stay above their floors is only
// tested.
import ./contest { Contest }
import ./gap { has_floor }
import ./search { Candidate, Length, is_scored }
import ./survey { Survey, is_passed_over }
import ./zones { rival_zones }

// Whether every distinct pitch in the range is ruled out.
pub spec fn has_no_rival(contest: Contest, offsets: [F64]) -> Bool {
  every pitch: Length {
    if is_contender(contest, pitch) { has_floor(offsets, pitch, contest.ceiling(pitch), 0) }
  }
}

// Whether every distinct pitch in the range is ruled out, or is covered by one of `rivals`.
pub spec fn has_every_rival(contest: Contest, offsets: [F64], rivals: [Candidate]) -> Bool {
  every pitch: Length {
    if is_contender(contest, pitch) {
      has_floor(offsets, pitch, contest.ceiling(pitch), 0)
        or any other in rivals { covers(contest, offsets, other, pitch) }
    }
  }
}

// Whether there's a rival to the best, and nothing but rivals. The half always fits as well, since
// every ideal hole of a pitch is also one of its half's.
pub spec fn is_real_tie(contest: Contest, rivals: [Candidate]) -> Bool {
  not rivals.is_empty() and every other in rivals {
    contest.is_rival(other) or other.pitch == contest.best.pitch / 2.0
  }
}

spec fn is_contender(contest: Contest, pitch: Length) -> Bool {
  contest.range.has(pitch) and contest.is_distinct(pitch)
}

// Whether `other` is in the same zone as `pitch`, is judged no more strictly, and is no worse
// unless `pitch` is ruled out.
spec fn covers(contest: Contest, offsets: [F64], other: Candidate, pitch: Length) -> Bool {
  (any zone in rival_zones(contest) { zone.has(pitch) and zone.has(other.pitch) })
    and contest.ceiling(pitch) <= contest.ceiling(other.pitch)
    and is_passed_over(offsets, pitch, other, contest.ceiling(pitch), 0)
}

// Returns each zone's rival, widest first.
pub fn find_rivals(contest: Contest, survey: Survey) -> List<Candidate> {
  proved require survey.strays == 0

  claim contest.edge.far_ceiling(contest.best) returns _
  claim if result.is_empty() { has_no_rival(contest, survey.offsets) }
  claim if contest.range.has(contest.best.pitch / 2.0) { not result.is_empty() }
  claim if not result.is_empty() {
    is_real_tie(contest, result)
      and has_every_rival(contest, survey.offsets, result)
      and every rival in result {
        contest.range.has(rival.pitch) and is_scored(survey.offsets, rival, 0)
      }
  }

  bests = zone_bests(contest, survey)
  rivals = rivals_among(contest, bests)
  proof dropping_losers_keeps_every_rival(contest, survey.offsets, bests, rivals)

  // The half's zone should have given a rival. This keeps that rule from resting on floats.
  half = contest.best.pitch / 2.0
  if rivals.is_empty() and contest.range.has(half) { return [search.score(survey.offsets, half)] }
  rivals
}

// Returns the best pitch of each zone.
fn zone_bests(contest: Contest, survey: Survey) -> List<Candidate> {
  proved require survey.strays == 0

  claim every other in result {
    is_contender(contest, other.pitch) and is_scored(survey.offsets, other, 0)
  }

  claim every pitch: Length {
    if is_contender(contest, pitch) {
      any other in result { covers(contest, survey.offsets, other, pitch) }
    }
  }

  // This is the higher ceiling, so it serves for every zone.
  ceiling = contest.edge.far_ceiling(contest.best)
  rival_zones(contest).map(zone => survey.best_in(zone, ceiling))
}

fn rivals_among(contest: Contest, candidates: [Candidate]) -> List<Candidate> {
  // A refusal has only real rivals to show.
  claim every rival in result {
    contest.is_rival(rival) and any candidate in candidates { identical(candidate, rival) }
  }

  // No rival is dropped.
  claim every other in candidates {
    if contest.is_rival(other) { result.has(other) }
  }

  candidates.filter(other => contest.is_rival(other))
}

proof fn dropping_losers_keeps_every_rival(
  contest: Contest,
  offsets: [F64],
  bests: [Candidate],
  rivals: [Candidate],
) {
  require every pitch: Length {
    if is_contender(contest, pitch) {
      any other in bests { covers(contest, offsets, other, pitch) }
    }
  }

  require every other in bests {
    rivals.has(other) or other.squares >= contest.ceiling(other.pitch)
  }

  claim has_every_rival(contest, offsets, rivals)
}
