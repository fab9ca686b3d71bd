import ./helpers { usual }

test "the scan covers the range, in steps of at most 1/32 of a turn" (millimeters: u8) {
  length = F64(millimeters)
  pitches = scan_pitches(length, usual)
  expect pitches.first() == 2.2 and pitches.last() == 1.2
  for i in 1..pitches.size {
    expect 0.0 <= length / pitches[i] - length / pitches[i - 1] <= 1.0 / 32.0 + 1e-9
  }
}

test "an edge may be 100,000 of the smallest pitch long" {
  range = PitchRange { low: 1.0, high: 2.0 }
  expect is_searchable([0.0, 100_000.0], range)
  expect not is_searchable([0.0, 100_000.1], range)
}
