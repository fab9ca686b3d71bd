// Checks a tie's rows against the rivals that were found, which the other models check. It's
// written from README.md, and has to stay apart from the code: it has no circle or arc, and
// compares every pair of rows.
import random
import ./estimate { Fit }
import ./helpers { Trial, position }
import ./search { Length, PitchRange }
import ./strays { Allowance }

data Case { micrometers: List<Int>, uncertainty: Length, range: PitchRange, most: Allowance }

// Three to seven positions, of which one may be a nick. A wide range and spare strays let the same
// holes fit in many ways.
fn Case.random(edit rng: random.Rng) -> Case {
  pitch = rng.between(1400, 1800)
  error = rng.between(10, 150)
  places = rng.sample(List.filled_by(12, place => place), rng.between(3, 6))
  holes = places.map(place => place * pitch + rng.between(-error, error))
  micrometers = (holes + List.filled_by(rng.below(2), _ => rng.below(22_000))).sorted()
  Case {
    micrometers,
    uncertainty: F64(error) / 1000.0 * (0.4 + rng.float()),
    range: PitchRange { low: 0.7 + 0.7 * rng.float(), high: 1.8 + 2.0 * rng.float() },
    most: rng.between(0, max(micrometers.size - 4, 0)),
  }
}

// A pitch, with the positions that it keeps and their hole numbers.
data Reading { pitch: F64, points: List<F64>, places: List<F64> }

fn Case.points(self) -> List<F64> { @micrometers.map(at => F64(at) / 1000.0) }

fn Case.reading(self, fit: Fit) -> Reading {
  var points = @points()
  for index in reverse fit.aside { _ = points.remove(index) }
  Reading { pitch: fit.pitch, points, places: fit.holes.map(hole => F64(hole.place)) }
}

fn centered(numbers: [F64]) -> List<F64> {
  var total = 0.0
  for number in numbers { total += number }
  numbers.map(number => number - total / F64(numbers.size))
}

fn dot(first: [F64], second: [F64]) -> F64 {
  var total = 0.0
  for i, number in first { total += number * second[i] }
  total
}

fn Reading.spread(self) -> F64 { dot(centered(@places), centered(@places)) }

fn Reading.squares(self) -> F64 {
  residuals = centered(List.filled_by(@points.size, i => @points[i] - @places[i] * @pitch))
  dot(residuals, residuals)
}

// Whether it sets aside fewer than the other, or as many and fits no worse.
fn Reading.may_come_before(self, other: Reading) -> Bool {
  @points.size > other.points.size
    or (@points.size == other.points.size and @squares() <= other.squares() + 1e-9)
}

fn Reading.matches(self, other: Reading) -> Bool {
  @pitch.is_near(other.pitch, 1e-6)
    and @points.size == other.points.size
    and @squares().is_near(other.squares(), 1e-9)
}

// Returns how far `pitch` is from a row, where 1 is half a hole along the best reading's kept
// positions or six of the row's standard errors, whichever is less.
fn Case.distance(self, best: Reading, row: Reading, pitch: F64) -> F64 {
  span = best.points[best.points.size - 1] - best.points[0]
  holes = (span / pitch - span / row.pitch).abs()
  errors = (pitch - row.pitch).abs() * row.spread().sqrt() / @uncertainty
  max(holes / 0.5, errors / 6.0)
}

// Returns the best reading at the pitch that keeps `count` points, given those that are kept so far
// and the `rest` that are still to be kept or set aside.
fn best_reading(so_far: Reading, rest: [F64], count: Int) -> Reading? {
  if so_far.points.size == count { return so_far }

  point = try rest.first()
  var places: List<F64> = [0.0]
  if so_far.points.first() is some(first) {
    // No residual is over half a pitch, so a point is within one pitch of its place.
    turns = ((point - first) / so_far.pitch).floor()
    places = [turns, turns + 1.0]
  }

  var readings = places.map(place => {
    longer = Reading { ..so_far, points: so_far.points + [point], places: so_far.places + [place] }
    best_reading(longer, rest[1..], count)
  })

  readings.push(best_reading(so_far, rest[1..], count))
  readings.filter_map(reading => reading).min_by(reading => reading.squares())
}

// Fits a line to the reading's holes, and does so again for as long as that changes the holes.
fn Case.refitted(self, reading: Reading) -> Reading {
  if reading.spread() == 0.0 { return reading }

  slope = dot(centered(reading.places), reading.points) / reading.spread()
  same = Reading { ..reading, pitch: slope.clamp(@range.low, @range.high) }
  there = best_reading(Reading { ..same, points: [], places: [] }, @points(), same.points.size)
    else panic("there are enough points")
  if there.squares() < same.squares() - 1e-12 { @refitted(there) } else { same }
}

// How many of a tie's rivals were moved, were kept from moving, and were left out.
data Outcome { moved: Int = 0, stayed: Int = 0, left_out: Int = 0 }

// Expects the rows to be the ones that are owed.
fn Case.check(self) -> Outcome {
  trial = Trial {
    positions: @micrometers.map(position),
    uncertainty: @uncertainty,
    range: @range,
    most: @most,
  }

  :tied(tie) = trial.estimate() else return Outcome {}
  best = @reading(tie.best)
  var outcome = Outcome {}, rivals = List<Reading>()
  for found in tie.rivals.map(fit => @reading(fit)) {
    reached = @refitted(found)
    if reached.matches(found) {
      rivals.push(found)
    } else if @distance(best, best, reached.pitch) >= 1.0 {
      rivals.push(reached)
      outcome.moved += 1
    } else {
      rivals.push(found)
      outcome.stayed += 1
    }
  }

  rows = trial.shown().map(fit => @reading(fit))

  expect rows.size >= 2 and rows.has(best)
  expect rows.all(row => row == best or rivals.any(rival => rival.matches(row)))

  // Of any two rows, the one that was taken later is distinct from the other.
  for i, narrow in rows {
    for wide in rows[..i] {
      expect wide.pitch > narrow.pitch
      expect [(wide, narrow), (narrow, wide)].any(((earlier, later)) => {
        earlier.may_come_before(later) and @distance(best, earlier, later.pitch) >= 0.999999
      })
    }
  }

  // Each rival has a row to stand for it, which may be its own.
  for rival in rivals {
    expect rows.any(row => {
      row.may_come_before(rival) and @distance(best, row, rival.pitch) < 1.000001
    })
  }

  Outcome { ..outcome, left_out: 1 + rivals.size - rows.size }
}

test "a tie lists each of its pitches once, where it fits best" (seed: u32) {
  var rng = random.new(seed)
  for _ in 0..10 { _ = Case.random(edit rng).check() }
}

test "the model's ties have every kind of outcome" {
  var rng = random.new(6)
  outcomes = List.filled_by(300, _ => Case.random(edit rng).check())
  expect outcomes.count(outcome => outcome.moved > 0) >= 10
  expect outcomes.count(outcome => outcome.stayed > 0) >= 10
  expect outcomes.count(outcome => outcome.left_out > 0) >= 10
}

// A drawn rival seldom needs more than one move to change a row.
test "a rival moves again if its holes are numbered or set aside differently" {
  (micrometers, uncertainty, low, high) = each<(List<Int>, Length, Length, Length)>(
    ([200, 1600, 4800, 6400, 8000], 0.1, 0.8, 2.0),
    ([0, 1200, 2400, 3600, 8400], 0.15, 1.2, 2.4),
    ([1500, 3000, 4500, 6000, 12_000], 0.2, 1.2, 2.0),
  )
  case = Case { micrometers, uncertainty, range: PitchRange { low, high }, most: 1 }
  outcome = case.check()
  expect outcome.moved + outcome.stayed > 0
}
