import random

const usual = PitchRange { low: 1.2, high: 2.2 }

fn best_of(offsets: [F64], range: PitchRange) -> Candidate {
  Survey(offsets, range).best_in(range, F64.infinity())
}

test "the pitch is refined far past the scan's step" {
  offsets = [0, 1, 2, 5, 6, 11, 12].map(place => F64(place) * 1.618034)
  expect best_of(offsets, usual).pitch.is_near(1.618034, 1e-12)
}

test "noisy holes get their least-squares pitch" {
  // For places 0, 1, 3 and 4, that's (-2 * 0 - 1.63 + 4.78 + 2 * 6.42) / 10.
  expect best_of([0.0, 1.63, 4.78, 6.42], usual).pitch.is_near(1.599, 1e-9)
}

test "a best fit just past the range gives the range's end" {
  offsets = [0.0, 1.6, 3.2, 4.8]
  expect best_of(offsets, PitchRange { low: 1.4, high: 1.59 }).pitch == 1.59
  expect best_of(offsets, PitchRange { low: 1.61, high: 1.9 }).pitch == 1.61
  expect best_of(offsets, PitchRange { low: 1.5, high: 1.5 }).pitch == 1.5
}

test "a zone's best is under a ceiling that only just allows it" {
  survey = Survey([0.0, 1.63, 4.78, 6.42], usual)
  expect survey.best_in(PitchRange { low: 1.5, high: 1.7 }, 0.001466).pitch.is_near(1.599, 1e-9)
}

// Scattered holes have many shallow dips, and some are narrower than a step of the scan.
test "the scan's step doesn't change the best score" (seed: u32) {
  var rng = random.new(seed)
  offsets = List.filled_by(2 + rng.below(30), i => if i == 0 { 0.0 } else { 30.0 * rng.float() })
  survey = Survey(offsets.sorted(), usual)
  unscanned = Survey { ..survey, scan: [] }
  low = 1.2 + 0.5 * rng.float()
  zone = PitchRange { low, high: low + 0.5 * rng.float() }
  best = survey.best_in(zone, F64.infinity())
  expect unscanned.best_in(zone, F64.infinity()).squares.is_near(best.squares, 1e-9)
  for step in 0..=200 {
    pitch = zone.low + (zone.high - zone.low) * F64(step) / 200.0
    expect search.score(survey.offsets, pitch).squares >= best.squares - 1e-9
  }
}
