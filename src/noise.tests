// An uncertainty of 1 makes each sum of squares its own chi-square. The noise limit is 29.8.
const edge = Edge { hole_count: 12, span: 20.0, uncertainty: 1.0 }

test "the noise limit is just above the published 99.9th percentile" {
  (freedom, published) = each((1, 10.828), (2, 13.816), (10, 29.588), (30, 59.703), (100, 149.449))
  limit = Edge { ..edge, hole_count: freedom + 2 }.noise_limit()
  expect published <= limit <= published + 0.35
}

test "a fit is poor from just past the noise limit" {
  expect edge.is_within_noise(Candidate { pitch: 2.0, squares: 29.7 })
  expect not edge.is_within_noise(Candidate { pitch: 2.0, squares: 29.8 })
}
