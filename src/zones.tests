import ./noise { Edge }
import ./search { Candidate }

const long_reach = 0.5  // This is over half a hole, which is about 0.1 at a pitch of 2.

fn zones_around(best: Length, reach: F64, range: PitchRange) -> List<PitchRange> {
  edge = Edge { hole_count: 12, span: 20.0, uncertainty: 1.0 }
  rival_zones(Contest { edge, range, best: Candidate { pitch: best, squares: 1.0 }, reach })
}

test "the nearer pitches that are out of reach have a zone on each side" {
  zones = zones_around(2.0, 0.02, PitchRange { low: 1.9, high: 2.1 })
  expect zones.map(zone => (zone.high.round_to(3), zone.low.round_to(3)))
    == [(2.1, 2.02), (1.98, 1.905), (1.905, 1.9)]
}

test "each count of holes has one zone, and the best pitch's own count has none" {
  zones = zones_around(2.0, long_reach, PitchRange { low: 1.6, high: 2.5 })
  counts = zones.map(zone => ((20.0 / zone.high).round_to(9), (20.0 / zone.low).round_to(9)))
  expect counts == [(8.0, 8.5), (8.5, 9.5), (10.5, 11.5), (11.5, 12.5)]
}

test "an end of the range that's exactly half a hole away is still tried" {
  (best, end) = each((2.0, 20.0 / 10.5), (2.0, 20.0 / 9.5))
  range = PitchRange { low: min(best, end), high: max(best, end) }
  expect zones_around(best, long_reach, range) == [PitchRange { low: end, high: end }]
}
