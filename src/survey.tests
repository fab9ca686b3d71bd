import random
import ./arcs
import ./helpers { usual }

fn best_of(offsets: [F64], range: PitchRange) -> Candidate {
  Survey(offsets, range).best_in(range, F64.infinity())
}

test "the pitch is refined far past the scan's step" {
  offsets = [0, 1, 2, 5, 6, 11, 12].map(place => F64(place) * 1.618034)
  expect best_of(offsets, usual).pitch.is_near(1.618034, 1e-12)
}

test "noisy holes get their least-squares pitch" {
  // For places 0, 1, 3 and 4, that's (-2 * 0 - 1.63 + 4.78 + 2 * 6.42) / 10.
  expect best_of([0.0, 1.63, 4.78, 6.42], usual).pitch.is_near(1.599, 1e-9)
}

test "a best fit just past the range gives the range's end" {
  offsets = [0.0, 1.6, 3.2, 4.8]
  expect best_of(offsets, PitchRange { low: 1.4, high: 1.59 }).pitch == 1.59
  expect best_of(offsets, PitchRange { low: 1.61, high: 1.9 }).pitch == 1.61
  expect best_of(offsets, PitchRange { low: 1.5, high: 1.5 }).pitch == 1.5
}

test "a zone's best is under a ceiling that only just allows it" {
  survey = Survey([0.0, 1.63, 4.78, 6.42], usual)
  expect survey.best_in(PitchRange { low: 1.5, high: 1.7 }, 0.001466).pitch.is_near(1.599, 1e-9)
}

// Scattered holes have many shallow dips, and some are narrower than a step of the scan.
test "the scan's step doesn't change the best score" (seed: u32) {
  var rng = random.new(seed)
  offsets = List.filled_by(2 + rng.below(30), i => if i == 0 { 0.0 } else { 30.0 * rng.float() })
  survey = Survey(offsets.sorted(), usual)
  unscanned = Survey { ..survey, scan: [] }
  low = 1.2 + 0.5 * rng.float()
  zone = PitchRange { low, high: low + 0.5 * rng.float() }
  best = survey.best_in(zone, F64.infinity())
  expect unscanned.best_in(zone, F64.infinity()).squares.is_near(best.squares, 1e-9)
  for step in 0..=200 {
    pitch = zone.low + (zone.high - zone.low) * F64(step) / 200.0
    expect search.score(survey.offsets, pitch).squares >= best.squares - 1e-9
  }
}

test "with strays, the best is that of the best set to keep" (seed: u32) {
  var rng = random.new(seed)
  offsets = List.filled_by(6, i => if i == 0 { 0.0 } else { 10.0 * rng.float() }).sorted()
  var least = F64.infinity()
  for second in 0..6 {
    for first in 0..second {
      least = min(least, best_of(arcs.without(offsets, [first, second]), usual).squares)
    }
  }

  expect Survey(offsets, usual, 2).best_in(usual, F64.infinity()).squares.is_near(least, 1e-12)
}

test "the search ends where the kept positions are one hole, and every pitch scores the same" {
  best = Survey([0.0, 0.01, 0.02, 0.03, 0.04, 0.6], usual, 2).best_in(usual, F64.infinity())
  expect best.squares.is_near(0.0005, 1e-12)
}
