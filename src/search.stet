// Tries pitches across the whole range, and scores each by how tightly the holes cluster.
import ./arcs
import ./circle

// From one pitch of the scan to the next, the last hole slips at most 1/32 of a turn against the
// first. That's close enough for the floors between steps to rule out nearly every gap at once.
pub const steps_per_turn = 32

// The scan is held in memory, and its length grows with the number of pitches along the edge.
pub const max_turns = 100_000

// In millimeters. The bounds, a nanometer and a kilometer, keep every square and ratio finite.
pub type Length = F64 where 0.000001 <= it <= 1_000_000.0

pub data PitchRange { low: Length, high: Length } where low <= high

// A sum of squared residuals. It's never NaN, which would pass for "no rival" in any comparison.
pub type Squares = F64 where it >= 0.0

pub data Candidate { pitch: Length, squares: Squares }

pub fn PitchRange.has(self, pitch: F64) -> Bool { @low <= pitch <= @high }

pub fn PitchRange.nearest(self, pitch: F64) -> Length {
  if pitch >= @high { @high } else if pitch > @low { pitch } else { @low }
}

// Returns the part of the range from `low` to `high`, or an empty list if that holds no pitch.
pub fn PitchRange.part(self, low: F64, high: F64) -> List<PitchRange> {
  claim result.size <= 1
  claim every zone in result {
    @has(zone.low) and @has(zone.high) and low <= zone.low and zone.high <= high
  }

  claim every pitch: Length {
    if @has(pitch) and low <= pitch <= high {
      any zone in result { zone.has(pitch) }
    }
  }

  if not (low <= high and low <= @high and @low <= high) { return [] }
  [PitchRange { low: @nearest(low), high: @nearest(high) }]
}

pub fn span(offsets: [F64]) -> F64 { offsets[offsets.size - 1] - offsets[0] }

pub fn is_searchable(offsets: [F64], range: PitchRange) -> Bool {
  not offsets.is_empty() and span(offsets) / range.low <= F64(max_turns)
}

// Scores pitches across the whole range, widest first.
pub fn scan(offsets: [F64], range: PitchRange, strays: Int) -> List<Candidate> {
  require is_searchable(offsets, range)

  claim every candidate in result {
    range.has(candidate.pitch) and is_scored(offsets, candidate, strays)
  }

  scan_pitches(span(offsets), range).map(pitch => score(offsets, pitch, strays))
}

// The steps are even in turns per millimeter, and both ends of the range are included.
fn scan_pitches(span: F64, range: PitchRange) -> List<Length> {
  claim every pitch in result { range.has(pitch) }

  width = 1.0 / range.low - 1.0 / range.high
  steps = (span * width * F64(steps_per_turn)).ceil().to_int() else panic("the edge is searchable")
  var pitches: List<Length> = [range.high]
  for step in 1..steps {
    pitches.push(range.nearest(1.0 / (1.0 / range.high + width * F64(step) / F64(steps))))
  }

  pitches.push(range.low)
  pitches
}

// Scores the pitch, with the `strays` offsets that fit it worst set aside.
pub fn score(offsets: [F64], pitch: Length, strays: Int = 0) -> Candidate {
  claim identical(result.pitch, pitch)

  holes = if strays == 0 {
    circle.wrap(offsets, pitch)
  } else {
    circle.wrap(arcs.without(offsets, arcs.worst(offsets, pitch, strays)), pitch)
  }

  Candidate { pitch, squares: circle.sum_of_squares(holes) }
}

// Whether the candidate's score is the one that its pitch really gets.
pub spec fn is_scored(offsets: [F64], candidate: Candidate, strays: Int) -> Bool {
  not offsets.is_empty()
    and score(offsets, candidate.pitch, strays) returns _
    and identical(score(offsets, candidate.pitch, strays), candidate)
}
