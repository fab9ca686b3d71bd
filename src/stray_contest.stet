// With --strays, sets the best reading against every pitch, with as many strays or more.
import ./contest { Contest }
import ./gap { has_floor }
import ./input { Input }
import ./reading
import ./search { Length, PitchRange }
import ./survey { Survey }
import ./zones { is_zone_for, rival_zones }

pub data Rival { pitch: Length, strays: Int }

// The contest is that of the best reading's kept positions, since what's far and what's distinct go
// by them. The best sets aside `fewest`, and a rival up to `most`.
pub data StrayContest { input: Input, contest: Contest, fewest: Int, most: Int }

// Whether every distinct pitch in the range is ruled out.
pub spec fn StrayContest.has_no_rival(self) -> Bool {
  every pitch: Length {
    if @contest.range.has(pitch) {
      (if @contest.is_far(pitch) { @is_unsound(pitch) })
        and if @contest.is_distinct(pitch) { @is_past_margin(pitch) }
    }
  }
}

// Whether the zone's pitches are ruled out. A far one on a nearer zone's border is left to its own.
spec fn StrayContest.is_clear(self, zone: PitchRange) -> Bool {
  every pitch: Length {
    if zone.has(pitch) {
      @is_past_margin(pitch)
        and if @contest.is_far(pitch) and is_zone_for(@contest, zone, pitch) { @is_unsound(pitch) }
    }
  }
}

spec fn StrayContest.is_unsound(self, pitch: Length) -> Bool {
  every strays in @fewest..@most + 1 { @is_past_noise(pitch, strays) }
}

spec fn StrayContest.is_past_noise(self, pitch: Length, strays: Int) -> Bool {
  reading.edge_for(@input, strays) returns _
    and reading.edge_for(@input, strays).noise_ceiling() returns _
    and has_floor(@input.offsets, pitch, reading.edge_for(@input, strays).noise_ceiling(), strays)
}

spec fn StrayContest.is_past_margin(self, pitch: Length) -> Bool {
  has_floor(@input.offsets, pitch, @margin_ceiling(), @fewest)
}

fn StrayContest.margin_ceiling(self) -> F64 {
  reading.edge_for(@input, @fewest).near_ceiling(@contest.best)
}

// Returns each zone's rival, widest first.
pub fn StrayContest.rivals(self, surveys: [Survey]) -> List<Rival> {
  proved require 0 <= @fewest <= @most and reading.has_surveys(@input, surveys, @most)

  claim every rival in result { @contest.range.has(rival.pitch) }
  claim if result.is_empty() { @has_no_rival() }

  zones = rival_zones(@contest)
  var rivals = List<Rival>()
  for at, zone in zones {
    invariant if rivals.is_empty() {
      every done in zones[..at] { @is_clear(done) }
    }

    if @rival_in(zone, surveys) is some(rival) { rivals.push(rival) }
  }

  rivals
}

// Takes the zone's best reading, at the fewest strays that let any fit, if that's a rival.
fn StrayContest.rival_in(self, zone: PitchRange, surveys: [Survey]) -> Rival? {
  proved require 0 <= @fewest <= @most and reading.has_surveys(@input, surveys, @most)

  claim if result is some(rival) { zone.has(rival.pitch) }
  claim if result is none { @is_clear(zone) }

  for strays in @fewest..@most + 1 {
    invariant every pitch: Length {
      if zone.has(pitch) and strays > @fewest { @is_past_margin(pitch) }
    }

    invariant every pitch: Length {
      every fewer in @fewest..strays {
        if zone.has(pitch) { @is_past_noise(pitch, fewer) }
      }
    }

    // The margin only counts for a reading that sets aside as many as the best.
    edge = reading.edge_for(@input, strays)
    ceiling = if strays == @fewest { edge.far_ceiling(@contest.best) } else { edge.noise_ceiling() }
    found = surveys[strays].best_in(zone, ceiling)
    if found.squares >= ceiling { continue }

    is_within_margin = strays == @fewest and found.squares < @margin_ceiling()
    if not (is_within_margin or @contest.is_far(found.pitch)) { return none }
    return Rival { pitch: found.pitch, strays }
  }

  none
}
