// Puts a floor under the scores of all the pitches between two that were tried.
//
// With the holes' numbers held fixed, the score is a parabola in the pitch. At a pitch of zero,
// each of these parabolas has the same value, the offsets' spread. None is below the real score at
// either end of a gap, since that's the least of them. So inside the gap, none is below the one
// parabola that goes through those three points. If both ends number the holes alike, that one is
// the score itself, and its bottom is the least-squares pitch.
//
// That floor holds with strays set aside too, since the kept offsets' spread is less than that of
// them all, and a lower start only raises a parabola inside the gap. But it no longer meets the
// score.
import math
import ./arcs
import ./rounding { score_rounding }
import ./search { Candidate }

pub data Gap { narrow: Candidate, wide: Candidate }

pub fn Gap.has(self, pitch: F64) -> Bool { @narrow.pitch <= pitch <= @wide.pitch }

// All that a floor needs to know about the offsets.
pub data Extent {
  hole_count: Int,
  span: F64,
  spread: F64,  // the sum of the offsets' squared distances from their mean
}

pub fn Extent.of(offsets: [F64]) -> Extent {
  mean = math.sum(offsets) / F64(offsets.size)
  spread = math.sum_of(offsets, offset => (offset - mean) * (offset - mean))
  Extent { hole_count: offsets.size, span: search.span(offsets), spread }
}

fn Extent.rounding(self, squares: F64) -> F64 { score_rounding(@hole_count, @span, squares) }

// Returns the floor, and the pitch at which it's lowest. No score in the gap is under the floor by
// more than twice its rounding. The floor is raised by that much, or a search would chase noise.
pub fn Gap.floor(self, extent: Extent) -> Candidate {
  claim if @narrow.pitch <= @wide.pitch { @has(result.pitch) }

  narrow = @narrow.squares - extent.rounding(@narrow.squares)
  wide = @wide.squares - extent.rounding(@wide.squares)
  width = @wide.pitch - @narrow.pitch
  slope = (wide - narrow) / width
  curvature = (slope + (extent.spread - narrow) / @narrow.pitch) / @wide.pitch

  // The bottom is measured from the lower end, so that a high score can't swamp a low one.
  distance = (width - slope.abs() / curvature) / 2.0
  pitch = if narrow <= wide { @narrow.pitch + distance } else { @wide.pitch - distance }
  if not (curvature > 0.0 and @narrow.pitch < pitch < @wide.pitch) {
    return if @narrow.squares < @wide.squares { @narrow } else { @wide }
  }

  squares = max(min(narrow, wide) - curvature * distance * distance, 0.0)
  Candidate { pitch, squares: squares + 2.0 * extent.rounding(squares) }
}

// Returns a floor that does meet the score with strays set aside, if the gap is narrow enough to
// have one: the lowest of the floors of each set that could be kept. Without it, a search would
// hardly end where the kept positions are all one hole, and so score the same at every pitch.
pub fn Gap.close_floor(self, offsets: [F64], strays: Int) -> Candidate? {
  claim if strays == 0 { result is none }
  claim if @narrow.pitch <= @wide.pitch and result is some(floor) { @has(floor.pitch) }

  if strays == 0 { return none }
  var lowest = if @narrow.squares < @wide.squares { @narrow } else { @wide }
  for aside in try arcs.steady_arcs(offsets, @narrow.pitch, @wide.pitch, strays) {
    kept = arcs.without(offsets, aside)
    own = Gap { narrow: search.score(kept, @narrow.pitch), wide: search.score(kept, @wide.pitch) }

    // The kept offsets are still measured from the first of all, and round accordingly.
    floor = own.floor(Extent { ..Extent.of(kept), span: search.span(offsets) })
    if @narrow.pitch < floor.pitch < @wide.pitch and floor.squares < lowest.squares {
      lowest = floor
    }
  }

  lowest
}

// Whether `pitch` lies between two scored pitches, and the floor there is `least` or more.
pub spec fn has_floor(offsets: [F64], pitch: F64, least: F64, strays: Int) -> Bool {
  any gap: Gap { is_floor(offsets, gap, least, strays) and gap.has(pitch) }
}

pub spec fn is_floor(offsets: [F64], gap: Gap, least: F64, strays: Int) -> Bool {
  search.is_scored(offsets, gap.narrow, strays)
    and search.is_scored(offsets, gap.wide, strays)
    and Extent.of(offsets) returns _
    and gap.floor(Extent.of(offsets)) returns _
    and (gap.floor(Extent.of(offsets)).squares >= least
      or (strays != 0
        and gap.close_floor(offsets, strays) returns _
        and gap.close_floor(offsets, strays) is some(floor)
        and floor.squares >= least))
}
