// An uncertainty of 1 makes each sum of squares its own chi-square. The noise limit is 29.8.
const edge = Edge { hole_count: 12, span: 20.0, uncertainty: 1.0 }

fn at(pitch: Length, squares: F64) -> Candidate { Candidate { pitch, squares } }

test "the noise limit is just above the published 99.9th percentile" {
  (freedom, published) = each((1, 10.828), (2, 13.816), (10, 29.588), (30, 59.703), (100, 149.449))
  limit = Edge { ..edge, hole_count: freedom + 2 }.noise_limit()
  expect published <= limit <= published + 0.35
}

test "a pitch that the noise explains ties, however much better the best is" {
  expect decide(edge, [at(2.0, 29.0), at(1.0, 0.0)]) == :tied(at(1.0, 0.0), [at(2.0, 29.0)])
  expect decide(edge, [at(2.0, 30.0), at(1.0, 0.0)]) == :chosen(at(1.0, 0.0))
}

test "a pitch within 9 of the best ties, even past the noise limit" {
  expect decide(edge, [at(2.0, 25.0), at(1.0, 34.0)]) == :tied(at(2.0, 25.0), [at(1.0, 34.0)])
  expect decide(edge, [at(2.0, 25.0), at(1.0, 34.1)]) == :chosen(at(2.0, 25.0))
}

test "pitches are distinct once they differ by half a hole along the edge" {
  expect decide(edge, [at(2.0, 1.0), at(each(1.91, 2.1), 1.0)]) is :chosen(_)
  expect decide(edge, [at(2.0, 1.0), at(each(1.9, 2.11), 1.0)]) is :tied(_, _)
}

test "each rival is shown once, at its best" {
  scan = [at(2.0, 1.0), at(1.01, 5.0), at(1.0, 2.0), at(0.99, 6.0), at(0.5, 3.0)]
  expect decide(edge, scan) == :tied(at(2.0, 1.0), [at(1.0, 2.0), at(0.5, 3.0)])
}
