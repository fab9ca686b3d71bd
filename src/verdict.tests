// An uncertainty of 1 makes each sum of squares its own chi-square. The noise limit is 29.8.
const edge = Edge { hole_count: 12, span: 20.0, uncertainty: 1.0 }
const reach = 0.5  // This is over half a hole, which is about 0.1 at a pitch of 2.

fn at(pitch: Length, squares: F64) -> Candidate { Candidate { pitch, squares } }

test "the noise limit is just above the published 99.9th percentile" {
  (freedom, published) = each((1, 10.828), (2, 13.816), (10, 29.588), (30, 59.703), (100, 149.449))
  limit = Edge { ..edge, hole_count: freedom + 2 }.noise_limit()
  expect published <= limit <= published + 0.35
}

test "a fit is poor from just past the noise limit" {
  expect edge.is_within_noise(at(2.0, 29.7)) and not edge.is_within_noise(at(2.0, 29.8))
}

test "a pitch that the noise explains ties, however much better the best is" {
  best = at(1.0, 0.0)
  expect decide(edge, best, reach, [at(2.0, 29.0)]) == :tied(best, [at(2.0, 29.0)])
  expect decide(edge, best, reach, [at(2.0, 30.0)]) == :chosen(best)
}

test "a pitch within 9 of the best ties, even past the noise limit" {
  best = at(2.0, 25.0)
  expect decide(edge, best, reach, [at(1.0, 34.0)]) == :tied(best, [at(1.0, 34.0)])
  expect decide(edge, best, reach, [at(1.0, 34.1)]) == :chosen(best)
}

test "pitches are distinct once they differ by half a hole along the edge" {
  expect decide(edge, at(2.0, 1.0), reach, [at(each(1.91, 2.1), 1.0)]) is :chosen(_)
  expect decide(edge, at(2.0, 1.0), reach, [at(each(1.9, 2.11), 1.0)]) is :tied(_, _)
}

test "a nearer pitch ties if it's out of reach, and only by the margin" {
  best = at(2.0, 1.0)
  expect decide(edge, best, 0.02, [at(each(1.97, 2.03), 9.9)]) is :tied(_, _)
  expect decide(edge, best, 0.02, [at(each(1.97, 2.03), 10.1)]) is :chosen(_)
  expect decide(edge, best, 0.02, [at(each(1.99, 2.01), 1.0)]) is :chosen(_)
}

test "the nearer pitches that are out of reach have a zone on each side" {
  zones = edge.rival_zones(at(2.0, 1.0), 0.02, PitchRange { low: 1.9, high: 2.1 })
  expect zones.map(zone => (zone.high.round_to(3), zone.low.round_to(3)))
    == [(2.1, 2.02), (1.98, 1.905), (1.905, 1.9)]
}

test "each count of holes has one zone, and the best pitch's own count has none" {
  zones = edge.rival_zones(at(2.0, 1.0), reach, PitchRange { low: 1.6, high: 2.5 })
  counts = zones.map(zone => ((20.0 / zone.high).round_to(9), (20.0 / zone.low).round_to(9)))
  expect counts == [(8.0, 8.5), (8.5, 9.5), (10.5, 11.5), (11.5, 12.5)]
}

test "an end of the range that's exactly half a hole away is still tried" {
  (best, end) = each((2.0, 20.0 / 10.5), (2.0, 20.0 / 9.5))
  range = PitchRange { low: min(best, end), high: max(best, end) }
  expect edge.rival_zones(at(best, 1.0), reach, range) == [PitchRange { low: end, high: end }]
}
