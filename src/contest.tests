const offsets: List<F64> = [0.0, 1.63, 4.78, 6.42]

// No pitch really scores 0 here, so at this uncertainty, no search can find a rival to this one.
const unbeatable = Candidate { pitch: 1.6, squares: 0.0 }

fn judge_from(low: Length) -> Verdict {
  range = PitchRange { low, high: 2.2 }
  Contest.of(offsets, Edge.of(offsets, 0.001), range, unbeatable).judge(Survey(offsets, range))
}

test "a half that's in the range ties, whatever the scores say" {
  expect judge_from(each(0.7, 0.8)) == :tied(unbeatable, [search.score(offsets, 0.8)])
  expect judge_from(0.801) == :chosen(unbeatable)
}
