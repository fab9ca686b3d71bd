// Sets the best pitch against another: whether that's far, whether it's distinct, and whether it's
// a rival.
import ./circle
import ./line_fit
import ./noise { Edge }
import ./search { Candidate, Length, PitchRange, Squares }

pub data Contest { edge: Edge, range: PitchRange, best: Candidate, reach: F64 }

pub fn Contest.of(offsets: [F64], edge: Edge, range: PitchRange, best: Candidate) -> Contest {
  place_spread = line_fit.place_spread(circle.wrap(offsets, best.pitch))
  Contest { edge, range, best, reach: edge.reach(best, place_spread) }
}

// Returns the pitch that puts `extra` and a half more holes along the edge than the best does. If
// that would leave next to no holes, no pitch is wide enough.
pub fn Contest.border(self, extra: Int) -> F64 {
  holes = @edge.span / @best.pitch + (F64(extra) + 0.5)
  if holes >= 1e-20 { @edge.span / holes } else { F64.infinity() }
}

// Returns the widest of the narrower pitches that are far.
pub fn Contest.narrow_border(self) -> F64 { @border(0) }

// Returns the narrowest of the wider pitches that are far.
pub fn Contest.wide_border(self) -> F64 { @border(-1) }

// Whether `pitch` puts at least half a hole more or fewer along the edge than the best does.
pub fn Contest.is_far(self, pitch: Length) -> Bool {
  // These bounds cover every edge that can be searched, and that has two different positions.
  claim if 1e-20 <= @edge.span <= 1e12 and @edge.span / @best.pitch <= 100_001.0 {
    extra = (@edge.span / pitch - @edge.span / @best.pitch).abs()
    if result { extra >= 0.499999 } else { extra <= 0.500001 }
  }

  spec holes = @edge.span / @best.pitch
  proof division_turns_order_around(@edge.span, holes + 0.5, pitch)
  proof division_turns_order_around(@edge.span, holes + -0.5, pitch)
  prove @narrow_border() == @edge.span / (holes + 0.5) or not (1e-20 <= @edge.span <= 1e12)
  pitch <= @narrow_border() or pitch >= @wide_border()
}

proof fn division_turns_order_around(span: F64, holes: F64, pitch: Length) {
  claim if 1e-20 <= span <= 1e12 and 1e-20 <= holes <= 100_002.0 and pitch <= span / holes {
    span / pitch >= holes - 1e-9
  }

  claim if 1e-20 <= span <= 1e12 and 1e-20 <= holes <= 100_002.0 and pitch >= span / holes {
    span / pitch <= holes + 1e-9
  }
}

// A nearer pitch can be distinct too. A hole that's about midway between two ideal ones may be
// taken for either, and each choice pulls the pitch its own way.
pub fn Contest.is_distinct(self, pitch: Length) -> Bool {
  @is_far(pitch) or pitch <= @best.pitch - @reach or pitch >= @best.pitch + @reach
}

// Returns the sum of squares under which `pitch`, if it's distinct, fits as well as the best.
pub fn Contest.ceiling(self, pitch: Length) -> Squares {
  claim @edge.near_ceiling(@best) <= result <= @edge.far_ceiling(@best)

  (near, far) = (@edge.near_ceiling(@best), @edge.far_ceiling(@best))
  if @is_far(pitch) { far } else { near }
}

// Whether `other` is a distinct pitch whose residuals can't be told apart from those of the best.
pub fn Contest.is_rival(self, other: Candidate) -> Bool {
  @is_distinct(other.pitch) and other.squares < @ceiling(other.pitch)
}
