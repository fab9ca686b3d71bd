import ./helpers { usual }
import ./noise { Edge }
import ./search { PitchRange }

// An uncertainty of 1 makes each sum of squares its own chi-square. The noise limit is 29.8.
const edge = Edge { hole_count: 12, span: 20.0, uncertainty: 1.0 }

fn at(pitch: Length, squares: F64) -> Candidate { Candidate { pitch, squares } }

// The default reach is over half a hole, which is about 0.1 at a pitch of 2.
fn rivals_of(best: Candidate, other: Candidate, reach: F64 = 0.5) -> List<Candidate> {
  rivals_among(Contest { edge, range: PitchRange { ..usual, low: 1.0 }, best, reach }, [other])
}

test "a pitch that the noise explains ties, however much better the best is" {
  best = at(1.0, 0.0)
  expect rivals_of(best, at(2.0, 29.0)) == [at(2.0, 29.0)]
  expect rivals_of(best, at(2.0, 30.0)).is_empty()
}

test "a pitch within 9 of the best ties, even past the noise limit" {
  best = at(2.0, 25.0)
  expect rivals_of(best, at(1.0, 34.0)) == [at(1.0, 34.0)]
  expect rivals_of(best, at(1.0, 34.1)).is_empty()
}

test "pitches are distinct once they differ by half a hole along the edge" {
  expect rivals_of(at(2.0, 1.0), at(each(1.91, 2.1), 1.0)).is_empty()
  expect rivals_of(at(2.0, 1.0), at(each(1.9, 2.11), 1.0)).size == 1
}

test "a nearer pitch ties if it's out of reach, and only by the margin" {
  best = at(2.0, 1.0)
  expect rivals_of(best, at(each(1.97, 2.03), 9.9), reach: 0.02).size == 1
  expect rivals_of(best, at(each(1.97, 2.03), 10.1), reach: 0.02).is_empty()
  expect rivals_of(best, at(each(1.99, 2.01), 1.0), reach: 0.02).is_empty()
}

test "a half that's in the range ties, whatever the scores say" {
  // No pitch really scores 0 here, so at this uncertainty, no search can find a rival to this one.
  (offsets, unbeatable) = ([0.0, 1.63, 4.78, 6.42], at(1.6, 0.0))
  range = PitchRange { ..usual, low: each(0.7, 0.8, 0.801) }
  contest = Contest.of(offsets, Edge.of(offsets, 0.001), range, unbeatable)
  rivals = find_rivals(contest, Survey(offsets, range))
  expect if range.low <= 0.8 { rivals == [search.score(offsets, 0.8)] } else { rivals.is_empty() }
}
