// Compares the estimate with a brute-force model, which tries every way to number the holes. It's
// written from README.md, and has to stay apart from the code: it has no circle, scan or floor.
import random
import ./estimate { Estimate, Fit, estimate }
import ./ruler { Position }
import ./search { PitchRange }

const usual = PitchRange { low: 1.2, high: 2.2 }

fn position(micrometers: Int) -> Position { i128(micrometers) * 100_000_000_000_000_000 }

// Returns the least sum of squared residuals at any pitch in the range, for any numbering of the
// points that begins with `places`.
fn least_squares(points: [F64], places: [Int], range: PitchRange) -> F64 {
  if places.size == points.size { return line_squares(points, places, range) }

  gap = points[places.size] - points[places.size - 1]
  var least = F64.infinity()
  for step in 0..20 {
    // No residual is over half a pitch, so a gap is within one pitch of its count of pitches.
    if gap / range.high - 1.0 <= F64(step) <= gap / range.low + 1.0 {
      least = min(least, least_squares(points, places + [places[places.size - 1] + step], range))
    }
  }

  least
}

fn line_squares(points: [F64], places: [Int], range: PitchRange) -> F64 {
  count = F64(points.size)
  var mean_point = 0.0, covariance = 0.0, variance = 0.0, squares = 0.0
  for point in points { mean_point += point / count }
  centered = places.map(place => F64(place) - F64(places.sum()) / count)
  for i, place in centered {
    covariance += place * points[i]
    variance += place * place
  }

  pitch = if variance > 0.0 { (covariance / variance).clamp(range.low, range.high) } else { 0.0 }
  for i, place in centered { squares += (points[i] - mean_point - place * pitch).powi(2) }
  squares
}

test "no way of numbering the holes fits better than the best that's shown" {
  var rng = random.new(3)
  for _ in 0..300 {
    scatter = List.filled_by(5, _ => rng.below(12_000)).sorted()
    points = scatter.map(at => F64(at) / 1000.0)
    found = match estimate(scatter.map(position), 1.0, usual) {
      :chosen(fit) => fit.chi_square
      :tied(fits) => fits.map(fit => fit.chi_square).min() else panic("a tie has fits")
      // This refusal is right only if calling them all one hole is the best numbering.
      :unusable(:one_hole) => line_squares(points, [0, 0, 0, 0, 0], usual)
      :unusable(problem) => panic("the edge was refused: {problem.message}")
    }

    expect found.is_near(least_squares(points, [0], usual), 1e-9)
  }
}

data Case { micrometers: List<Int>, range: PitchRange }

// Two to six holes, from nearly even to mere scatter, and a range that may hold a pitch's half.
fn Case.random(edit rng: random.Rng) -> Case {
  pitch = 1300.0 + 800.0 * rng.float()
  noise = 400.0 * rng.float().powi(2)
  places = [0, 6] + rng.sample([1, 2, 3, 4, 5], rng.below(5))
  micrometers = places.map(place => {
    (F64(place) * pitch + noise * rng.normal()).round().to_int() else panic("an edge is short")
  })

  low = 0.9 + 0.7 * rng.float()
  Case {
    micrometers: micrometers.sorted(),
    range: PitchRange { low, high: low + 1.5 * rng.float() },
  }
}

fn Case.least_squares(self, range: PitchRange) -> F64 {
  least_squares(@micrometers.map(at => F64(at) / 1000.0), [0], range)
}

// Returns the least score for each whole number of holes more or fewer than at `best`.
fn Case.scores_by_count(self, best: F64) -> List<(Int, F64)> {
  span = F64(@micrometers[@micrometers.size - 1] - @micrometers[0]) / 1000.0
  var scores = List<(Int, F64)>()
  for extra in -20..=20 {
    fewest = max(span / best + F64(extra) - 0.5, span / @range.high)
    most = min(span / best + F64(extra) + 0.5, span / @range.low)
    if fewest <= most {
      scores.push((extra, @least_squares(PitchRange { low: span / most, high: span / fewest })))
    }
  }

  scores
}

// Returns the uncertainty from which a score fits as well as the best.
fn Case.tying_uncertainty(self, squares: F64) -> F64 {
  freedom = F64(max(@micrometers.size - 2, 1))
  cube_root = 1.0 - 2.0 / (9.0 * freedom) + 3.0902 * (2.0 / (9.0 * freedom)).sqrt()
  by_noise = squares / (freedom * cube_root.powi(3))
  by_margin = max(squares - @least_squares(@range), 0.0) / 9.0
  min(by_noise, by_margin).sqrt()
}

fn Case.shown(self, uncertainty: F64) -> List<Fit> {
  match estimate(@micrometers.map(position), uncertainty, @range) {
    :chosen(fit) => [fit]
    :tied(fits) => fits
    :unusable(problem) => panic("the edge was refused: {problem.message}")
  }
}

// Whether `fits` has `best`, and the best of each count that ties with it, and nothing else.
fn Case.is_right(self, uncertainty: F64, fits: [Fit], best: Fit) -> Bool {
  expected = @scores_by_count(best.pitch)
    .filter(((extra, squares)) => { extra == 0 or @tying_uncertainty(squares) <= uncertainty })
  variance = uncertainty * uncertainty
  if fits.size != expected.size { return false }
  for i, (_, squares) in expected {
    if not squares.is_near(fits[i].chi_square * variance, 1e-10) { return false }
  }

  @least_squares(@range).is_near(best.chi_square * variance, 1e-10)
}

test "the pitches that are shown are the model's" (seed: u32) {
  var rng = random.new(seed)
  case = Case.random(edit rng)
  uncertainty = 0.4 * rng.float() + 0.001
  fits = case.shown(uncertainty)

  // If two pitches have the very same score, either may be taken as the best.
  expect fits.any(best => case.is_right(uncertainty, fits, best))
}

// A random uncertainty is seldom at the margin, so this one is aimed there.
test "a tie begins at just the uncertainty where the model's does" (seed: u32) {
  var rng = random.new(seed)
  case = Case.random(edit rng)
  best = case.shown(0.000001)[0].pitch
  rivals = case.scores_by_count(best).filter(((extra, _)) => extra != 0)
  margin = rivals.map(((_, squares)) => case.tying_uncertainty(squares)).min() else return
  if margin < 0.001 { return }  // These tie at any uncertainty, as a pitch and its half do.

  expect case.shown(margin * 0.99999).size == 1
  expect case.shown(margin * 1.00001).size >= 2
}
