// Checks a tie's rows against the rivals that were found, which the other models check. It's
// written from README.md, and has to stay apart from the code: it compares every pair of rows.
import random
import ./estimate { Fit }
import ./model { position }
import ./search { Length, PitchRange }
import ./shown { shown_fits }
import ./strays { Allowance, estimate_with_strays }

data Case { micrometers: List<Int>, uncertainty: Length, range: PitchRange, most: Allowance }

// Three to seven positions, of which one may be a nick. A wide range and spare strays let the same
// holes fit in many ways.
fn Case.random(edit rng: random.Rng) -> Case {
  pitch = rng.between(1400, 1800)
  error = rng.between(10, 150)
  places = rng.sample(List.filled_by(12, place => place), rng.between(3, 6))
  holes = places.map(place => place * pitch + rng.between(-error, error))
  micrometers = (holes + List.filled_by(rng.below(2), _ => rng.below(22_000))).sorted()
  Case {
    micrometers,
    uncertainty: F64(error) / 1000.0 * (0.4 + rng.float()),
    range: PitchRange { low: 0.7 + 0.7 * rng.float(), high: 1.8 + 2.0 * rng.float() },
    most: rng.between(0, max(micrometers.size - 4, 0)),
  }
}

// A pitch, with the positions that it keeps and their hole numbers.
data Reading { pitch: F64, points: List<F64>, places: List<F64> }

fn Case.points(self) -> List<F64> { @micrometers.map(at => F64(at) / 1000.0) }

fn Case.reading(self, fit: Fit) -> Reading {
  var points = @points()
  for stray in reverse fit.strays { _ = points.remove(stray.index) }
  Reading { pitch: fit.pitch, points, places: fit.holes.map(hole => F64(hole.place)) }
}

fn centered(numbers: [F64]) -> List<F64> {
  var total = 0.0
  for number in numbers { total += number }
  numbers.map(number => number - total / F64(numbers.size))
}

fn dot(first: [F64], second: [F64]) -> F64 {
  var total = 0.0
  for i, number in first { total += number * second[i] }
  total
}

fn Reading.spread(self) -> F64 { dot(centered(@places), centered(@places)) }

fn Reading.squares(self) -> F64 {
  residuals = centered(List.filled_by(@points.size, i => @points[i] - @places[i] * @pitch))
  dot(residuals, residuals)
}

// Whether it sets aside fewer than the other, or as many and fits no worse.
fn Reading.may_come_before(self, other: Reading) -> Bool {
  @points.size > other.points.size
    or (@points.size == other.points.size and @squares() <= other.squares() + 1e-9)
}

fn Reading.matches(self, other: Reading) -> Bool {
  @pitch.is_near(other.pitch, 1e-6)
    and @points.size == other.points.size
    and @squares().is_near(other.squares(), 1e-9)
}

// Returns how far `pitch` is from a row, where 1 is half a hole along the best reading's kept
// positions or six of the row's standard errors, whichever is less.
fn Case.distance(self, best: Reading, row: Reading, pitch: F64) -> F64 {
  span = best.points[best.points.size - 1] - best.points[0]
  holes = (span / pitch - span / row.pitch).abs()
  errors = (pitch - row.pitch).abs() * row.spread().sqrt() / @uncertainty
  max(holes / 0.5, errors / 6.0)
}

// Expects the rows to be the ones that are owed, and returns how many rivals were left out.
fn Case.check(self) -> Int {
  positions = @micrometers.map(position)
  :tied(first, others) = estimate_with_strays(positions, @uncertainty, @range, @most) else return 0
  (best, rivals) = (@reading(first), others.map(fit => @reading(fit)))
  rows = shown_fits(positions, @uncertainty, @range, @most).map(fit => @reading(fit))

  expect rows.size >= 2 and rows.has(best)
  expect rows.all(row => row == best or rivals.any(rival => rival.matches(row)))

  // Of any two rows, the one that was taken later is distinct from the other.
  for i, narrow in rows {
    for wide in rows[..i] {
      expect wide.pitch > narrow.pitch
      expect [(wide, narrow), (narrow, wide)].any(((earlier, later)) => {
        earlier.may_come_before(later) and @distance(best, earlier, later.pitch) >= 0.999999
      })
    }
  }

  // Each rival has a row to stand for it, which may be its own.
  for rival in rivals {
    expect rows.any(row => {
      row.may_come_before(rival) and @distance(best, row, rival.pitch) < 1.000001
    })
  }

  1 + rivals.size - rows.size
}

test "a tie lists each of its pitches once" (seed: u32) {
  var rng = random.new(seed)
  for _ in 0..10 { _ = Case.random(edit rng).check() }
}

test "the model's ties often have a rival to leave out" {
  var rng = random.new(6)
  expect List.filled_by(300, _ => Case.random(edit rng).check()).count(it => it > 0) >= 10
}
