// Cuts the pitches that are distinct from the best into zones, each of which may give one rival.
import ./contest { Contest }
import ./search { Length, PitchRange }

// Returns the zones, widest first. There's one for each whole number of holes more or fewer along
// the edge, and one on each side for the pitches that are nearer. Neighbors share their border.
pub fn rival_zones(contest: Contest) -> List<PitchRange> {
  claim every zone in result { contest.range.has(zone.low) and contest.range.has(zone.high) }
  claim every pitch: Length {
    if contest.range.has(pitch) and contest.is_distinct(pitch) {
      any zone in result { is_zone_for(contest, zone, pitch) }
    }
  }

  claim every zone in result {
    every pitch: Length {
      if zone.has(pitch) { contest.is_distinct(pitch) }
    }
  }

  wider = contest.wide_border()
  narrower = contest.narrow_border()
  prove not wider.is_nan() and not narrower.is_nan()
  far_wide = far_zones(contest, wider, contest.range.high)
  near_wide = contest.range.part(contest.best.pitch + contest.reach, wider)
  near_narrow = contest.range.part(narrower, contest.best.pitch - contest.reach)
  far_narrow = far_zones(contest, contest.range.low, narrower)
  far_wide + near_wide + near_narrow + far_narrow
}

// Divides the part of the range from `low` to `high` into a zone for each count of holes.
fn far_zones(contest: Contest, low: F64, high: F64) -> List<PitchRange> {
  claim every zone in result {
    contest.range.has(zone.low)
      and contest.range.has(zone.high)
      and low <= zone.low
      and zone.high <= high
  }

  claim every pitch: Length {
    if contest.range.has(pitch) and low <= pitch <= high {
      any zone in result { zone.has(pitch) }
    }
  }

  [side] = contest.range.part(low, high) else return []
  cut_at_borders(contest, side)
}

// Whether the zone has `pitch`, and nothing in it is held to a lower ceiling.
pub spec fn is_zone_for(contest: Contest, zone: PitchRange, pitch: Length) -> Bool {
  zone.has(pitch)
    and if contest.is_far(pitch) {
      zone.high <= contest.narrow_border() or zone.low >= contest.wide_border()
    }
}

fn cut_at_borders(contest: Contest, side: PitchRange) -> List<PitchRange> {
  claim every zone in result { side.has(zone.low) and side.has(zone.high) }
  claim every pitch: Length {
    if side.has(pitch) {
      any zone in result { zone.has(pitch) }
    }
  }

  var zones = List<PitchRange>(), high = side.high
  for extra in extra_holes(contest, side.high) - 1..extra_holes(contest, side.low) + 1 {
    low = contest.border(extra)
    if side.low < low < high {
      zones.push(PitchRange { low, high })
      high = low
    }
  }

  zones.push(PitchRange { low: side.low, high })
  zones
}

// Returns how many more holes `pitch` puts along the edge than the best does, to the nearest hole.
fn extra_holes(contest: Contest, pitch: Length) -> Int {
  (contest.edge.span / pitch - contest.edge.span / contest.best.pitch).round().to_int()
    else panic("the edge is searchable")
}
