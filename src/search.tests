const usual = PitchRange { low: 1.2, high: 2.2 }

fn best_of(offsets: [F64], range: PitchRange) -> Candidate {
  candidates(offsets, range).min_by(candidate => candidate.squares) else panic("no candidates")
}

test "the pitch is refined far past the scan's step" {
  offsets = [0, 1, 2, 5, 6, 11, 12].map(place => F64(place) * 1.618034)
  expect best_of(offsets, usual).pitch.is_near(1.618034, 1e-12)
}

test "noisy holes get their least-squares pitch" {
  // For places 0, 1, 3 and 4, that's (-2 * 0 - 1.63 + 4.78 + 2 * 6.42) / 10.
  expect best_of([0.0, 1.63, 4.78, 6.42], usual).pitch.is_near(1.599, 1e-9)
}

test "a best fit just past the range gives the range's end" {
  offsets = [0.0, 1.6, 3.2, 4.8]
  expect best_of(offsets, PitchRange { low: 1.4, high: 1.59 }).pitch == 1.59
  expect best_of(offsets, PitchRange { low: 1.61, high: 1.9 }).pitch == 1.61
  expect best_of(offsets, PitchRange { low: 1.5, high: 1.5 }).pitch == 1.5
}

test "the scan covers the range, in steps of at most 1/32 of a turn" (millimeters: u8) {
  length = F64(millimeters)
  pitches = scan_pitches(length, usual)
  expect pitches.first() == 2.2 and pitches.last() == 1.2
  for i in 1..pitches.size {
    expect 0.0 <= length / pitches[i] - length / pitches[i - 1] <= 1.0 / 32.0 + 1e-9
  }
}

test "an edge may be 100,000 of the smallest pitch long" {
  range = PitchRange { low: 1.0, high: 2.0 }
  expect is_searchable([0.0, 100_000.0], range)
  expect not is_searchable([0.0, 100_000.1], range)
}
