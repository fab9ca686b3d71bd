// Sets the best pitch against all the others in the range.
//
// The claims here are about every pitch, and not just those that were tried. They say that a pitch
// is ruled out when it has a floor (`has_floor`). That scores stay above their floors is only
// tested.
import ./circle
import ./gap { has_floor }
import ./search { Candidate, Length, PitchRange, is_scored }
import ./survey { Survey, is_passed_over }
import ./verdict { Edge, Verdict }

pub data Contest { edge: Edge, range: PitchRange, best: Candidate, reach: F64 }

pub fn Contest.of(offsets: [F64], edge: Edge, range: PitchRange, best: Candidate) -> Contest {
  place_spread = search.place_spread(circle.wrap(offsets, best.pitch))
  Contest { edge, range, best, reach: edge.reach(best, place_spread) }
}

// Whether every distinct pitch in the range is ruled out.
pub spec fn Contest.has_no_rival(self, offsets: [F64]) -> Bool {
  every pitch: Length {
    if @is_contender(pitch) { has_floor(offsets, pitch, @edge.ceiling(@best, pitch), 0) }
  }
}

// Whether every distinct pitch in the range is ruled out, or is covered by one of `rivals`.
pub spec fn Contest.has_every_rival(self, offsets: [F64], rivals: [Candidate]) -> Bool {
  every pitch: Length {
    if @is_contender(pitch) {
      has_floor(offsets, pitch, @edge.ceiling(@best, pitch), 0)
        or any other in rivals { @covers(offsets, other, pitch) }
    }
  }
}

// Whether there's a rival to the best, and nothing but rivals.
pub spec fn Contest.is_real_tie(self, rivals: [Candidate]) -> Bool {
  not rivals.is_empty() and every other in rivals { @is_rival(other) }
}

// The half always fits as well, since every ideal hole of a pitch is also one of its half's.
spec fn Contest.is_rival(self, other: Candidate) -> Bool {
  @edge.is_rival(@best, @reach, other) or other.pitch == @best.pitch / 2.0
}

spec fn Contest.is_contender(self, pitch: Length) -> Bool {
  @range.has(pitch) and @edge.is_distinct(@best, @reach, pitch)
}

// Whether `other` is in the same zone as `pitch`, is judged no more strictly, and is no worse
// unless `pitch` is ruled out.
spec fn Contest.covers(self, offsets: [F64], other: Candidate, pitch: Length) -> Bool {
  (any zone in @edge.rival_zones(@best, @reach, @range) {
    zone.has(pitch) and zone.has(other.pitch)
  })
    and @edge.ceiling(@best, pitch) <= @edge.ceiling(@best, other.pitch)
    and is_passed_over(offsets, pitch, other, @edge.ceiling(@best, pitch), 0)
}

pub fn Contest.judge(self, survey: Survey) -> Verdict {
  proved require survey.strays == 0

  claim @edge.far_ceiling(@best) returns _
  claim if result is :chosen(best) { identical(best, @best) and @has_no_rival(survey.offsets) }
  claim if @range.has(@best.pitch / 2.0) { result is :tied(_, _) }
  claim if result is :tied(best, rivals) {
    identical(best, @best)
      and @is_real_tie(rivals)
      and @has_every_rival(survey.offsets, rivals)
      and every rival in rivals {
        @range.has(rival.pitch) and is_scored(survey.offsets, rival, 0)
      }
  }

  zone_bests = @zone_bests(survey)
  match verdict.decide(@edge, @best, @reach, zone_bests) {
    :tied(_, rivals) => {
      proof dropping_losers_keeps_every_rival(self, survey.offsets, zone_bests, rivals)
      :tied(@best, rivals)
    }
    // The half's zone should have given a rival. This keeps that rule from resting on floats.
    :chosen(_) if @range.has(@best.pitch / 2.0) => {
      rivals: List<Candidate> = [search.score(survey.offsets, @best.pitch / 2.0)]
      proof dropping_losers_keeps_every_rival(self, survey.offsets, zone_bests, [])
      :tied(@best, rivals)
    }
    :chosen(_) => :chosen(@best)
  }
}

proof fn dropping_losers_keeps_every_rival(
  contest: Contest,
  offsets: [F64],
  zone_bests: [Candidate],
  rivals: [Candidate],
) {
  require every pitch: Length {
    if contest.is_contender(pitch) {
      any other in zone_bests { contest.covers(offsets, other, pitch) }
    }
  }

  require every other in zone_bests {
    rivals.has(other) or other.squares >= contest.edge.ceiling(contest.best, other.pitch)
  }

  claim contest.has_every_rival(offsets, rivals)
}

// Returns the best pitch of each rival zone.
fn Contest.zone_bests(self, survey: Survey) -> List<Candidate> {
  proved require survey.strays == 0

  claim every other in result {
    @is_contender(other.pitch) and is_scored(survey.offsets, other, 0)
  }

  claim every pitch: Length {
    if @is_contender(pitch) {
      any other in result { @covers(survey.offsets, other, pitch) }
    }
  }

  ceiling = @edge.far_ceiling(@best)  // This is the higher one, so it serves for every zone.
  @edge.rival_zones(@best, @reach, @range).map(zone => survey.best_in(zone, ceiling))
}
