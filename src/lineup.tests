import ./helpers { Trial }

// Half a hole along this edge is about 0.06 mm of pitch.
fn input_at(uncertainty: Length) -> Input {
  Trial("0 1.6 3.2 4.8 6.4 20.8", uncertainty, 0.5, 4.0).input()
}

fn Input.kept_pitches(self, pitches: [Length]) -> List<F64> {
  without_repeats(self, 20.8, pitches.map(pitch => reading.fit_at(self, pitch, 0)))
    .map(fit => fit.pitch)
}

test "a rival on the border of two zones is shown once" {
  expect input_at(0.03).kept_pitches([1.6, 1.6, 0.5]) == [1.6, 0.5]
}

test "a pitch is a repeat until it's six of the row's standard errors away" {
  input = input_at(0.03)
  step = each(-1.0, 1.0) * reading.fit_at(input, 1.6, 0).pitch_error(0.03)
  expect input.kept_pitches([1.6, 1.6 + 5.999 * step]) == [1.6]
  expect input.kept_pitches([1.6, 1.6 + 6.001 * step]).size == 2
}

test "a pitch is a repeat until it's half a hole away, whatever the row's count of holes" {
  (count, side) = (each(12.6, 13.0, 13.4), each(-1.0, 1.0))
  expect input_at(1.0).kept_pitches([20.8 / count, 20.8 / (count + 0.499 * side)]).size == 1
  expect input_at(1.0).kept_pitches([20.8 / count, 20.8 / (count + 0.501 * side)]).size == 2
}

test "a rival that's left out stands for no other" {
  expect input_at(1.0).kept_pitches([1.6, 1.64, 1.68]) == [1.6, 1.68]
}

test "a rival that's exactly half a hole from a row is listed" {
  // The first two put 3 and 3.5 holes along the edge.
  expect Trial("0 1.2 3.6 3.6 4.8 4.8", 0.2, 0.8, 2.0, 2).pitches(4) == [1.6, 1.3714, 1.2, 0.9197]
  expect Trial("2 2 2 10 20.6", 0.1, 1.2, 2.4, 1).pitches(4).last_items(2) == [1.24, 1.2]
}

test "a rival that keeps only one hole isn't moved" {
  input = Trial("5 5.01 5.02 5.03 5.7", low: 0.5, high: 4.0).input()
  start = reading.fit_at(input, 2.0, 1)
  expect refitted(input, start) == start
}
