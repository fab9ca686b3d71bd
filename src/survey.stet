// Finds the best pitch in any part of the range, even if it lies between two steps of the scan.
import ./gap { Extent, Gap, has_floor }
import ./search { Candidate, Length, PitchRange, is_scored }

pub type Survey {
  pub readonly offsets: List<F64>,
  pub readonly strays: Int,  // how many of the offsets each pitch sets aside
  extent: Extent,
  scan: List<Candidate>,  // widest pitch first
}
  claim not @offsets.is_empty()
  claim Extent.of(@offsets) returns _ and identical(Extent.of(@offsets), @extent)
  claim every step in @scan { is_scored(@offsets, step, @strays) }

pub fn Survey.new(offsets: [F64], range: PitchRange, strays: Int = 0) -> Survey {
  require search.is_searchable(offsets, range)

  claim identical(result.offsets, offsets) and result.strays == strays

  Survey { offsets, strays, extent: Extent.of(offsets), scan: search.scan(offsets, range, strays) }
}

// Whether a floor shows that `pitch` is no better than `best`, or isn't under the ceiling.
pub spec fn is_passed_over(
  offsets: [F64],
  pitch: F64,
  best: Candidate,
  ceiling: F64,
  strays: Int,
) -> Bool {
  has_floor(offsets, pitch, best.squares, strays) or has_floor(offsets, pitch, ceiling, strays)
}

// Returns the best pitch in the zone. If none scores under the ceiling, it may return any of them.
pub fn Survey.best_in(self, zone: PitchRange, ceiling: F64) -> Candidate {
  claim zone.has(result.pitch) and is_scored(@offsets, result, @strays)

  claim every pitch: Length {
    if zone.has(pitch) { is_passed_over(@offsets, pitch, result, ceiling, @strays) }
  }

  var wide = search.score(@offsets, zone.high, @strays), best = wide
  for narrow in @scan[@scan.partition_point(step => step.pitch >= zone.high)..] {
    invariant zone.has(wide.pitch) and is_scored(@offsets, wide, @strays)
    invariant every pitch: Length {
      if wide.pitch < pitch <= zone.high { is_passed_over(@offsets, pitch, best, ceiling, @strays) }
    }

    if not (zone.low < narrow.pitch <= wide.pitch) { break }
    best = @improve(best, Gap { narrow, wide }, ceiling)
    wide = narrow
  }

  @improve(best, Gap { narrow: search.score(@offsets, zone.low, @strays), wide }, ceiling)
}

// Tries the pitch where the gap's floor is lowest, and then the gaps on each side of that, until
// the floors leave no room for anything better.
fn Survey.improve(self, so_far: Candidate, gap: Gap, ceiling: F64) -> Candidate {
  proved require is_scored(@offsets, gap.narrow, @strays) and is_scored(@offsets, gap.wide, @strays)
  proved require is_scored(@offsets, so_far, @strays) and gap.narrow.pitch <= gap.wide.pitch

  claim is_scored(@offsets, result, @strays) and result.squares <= so_far.squares
  claim identical(result, so_far) or gap.has(result.pitch)
  claim every pitch: Length {
    if gap.has(pitch) { is_passed_over(@offsets, pitch, result, ceiling, @strays) }
  }

  best = better(better(so_far, gap.wide), gap.narrow)
  rough = gap.floor(@extent)
  if rough.squares >= best.squares or rough.squares >= ceiling { return best }

  floor = gap.close_floor(@offsets, @strays) else rough
  if floor.squares >= best.squares or floor.squares >= ceiling { return best }

  middle = search.score(@offsets, floor.pitch, @strays)
  from_wide_side = @improve(best, Gap { narrow: middle, wide: gap.wide }, ceiling)
  @improve(from_wide_side, Gap { narrow: gap.narrow, wide: middle }, ceiling)
}

fn better(first: Candidate, second: Candidate) -> Candidate {
  if second.squares < first.squares { second } else { first }
}
