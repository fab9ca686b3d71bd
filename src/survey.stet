// Finds the best pitch in any part of the range, even if it lies between two steps of the scan.
import ./gap { Extent, Gap }
import ./search { Candidate, PitchRange }

pub type Survey {
  offsets: List<F64>,
  extent: Extent,
  scan: List<Candidate>,  // widest pitch first
}

pub fn Survey.new(offsets: [F64], range: PitchRange) -> Survey {
  Survey { offsets, extent: Extent.of(offsets), scan: search.scan(offsets, range) }
}

// Returns the best pitch in the zone. If none scores under the ceiling, it may return any of them.
pub fn Survey.best_in(self, zone: PitchRange, ceiling: F64) -> Candidate {
  var wide = search.score(@offsets, zone.high), best = wide
  for narrow in @scan[@scan.partition_point(step => step.pitch >= zone.high)..] {
    if not (zone.low < narrow.pitch <= wide.pitch) { break }
    best = @improve(best, Gap { narrow, wide }, ceiling)
    wide = narrow
  }

  @improve(best, Gap { narrow: search.score(@offsets, zone.low), wide }, ceiling)
}

// Tries the pitch where the gap's floor is lowest, and then the gaps on each side of that, until
// the floors leave no room for anything better.
fn Survey.improve(self, so_far: Candidate, gap: Gap, ceiling: F64) -> Candidate {
  best = better(better(so_far, gap.wide), gap.narrow)
  floor = gap.floor(@extent)
  if floor.squares >= best.squares or floor.squares >= ceiling { return best }

  middle = search.score(@offsets, floor.pitch)
  from_wide_side = @improve(best, Gap { narrow: middle, wide: gap.wide }, ceiling)
  @improve(from_wide_side, Gap { narrow: gap.narrow, wide: middle }, ceiling)
}

fn better(first: Candidate, second: Candidate) -> Candidate {
  if second.squares < first.squares { second } else { first }
}
