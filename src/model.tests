// Compares the estimate with a brute-force model, which tries every way to number the holes. It's
// written from README.md, and has to stay apart from the code: it has no circle, scan or floor.
import random
import ./estimate { Fit, estimate }
import ./helpers { best_fit, found_fits, position, usual }
import ./input { Input }
import ./search { PitchRange }

// Returns the least sum of squared residuals at any pitch in the range, for any numbering of the
// points that begins with `places`.
pub fn least_squares(points: [F64], places: [Int], range: PitchRange) -> F64 {
  if places.size == points.size { return line_squares(points, places, range) }

  gap = points[places.size] - points[places.size - 1]
  var least = F64.infinity()
  for step in 0..20 {
    // No residual is over half a pitch, so a gap is within one pitch of its count of pitches.
    if gap / range.high - 1.0 <= F64(step) <= gap / range.low + 1.0 {
      least = min(least, least_squares(points, places + [places[places.size - 1] + step], range))
    }
  }

  least
}

fn line_squares(points: [F64], places: [Int], range: PitchRange) -> F64 {
  count = F64(points.size)
  var mean_point = 0.0, covariance = 0.0, variance = 0.0, squares = 0.0
  for point in points { mean_point += point / count }
  centered = places.map(place => F64(place) - F64(places.sum()) / count)
  for i, place in centered {
    covariance += place * points[i]
    variance += place * place
  }

  pitch = if variance > 0.0 { (covariance / variance).clamp(range.low, range.high) } else { 0.0 }
  for i, place in centered { squares += (points[i] - mean_point - place * pitch).powi(2) }
  squares
}

test "no way of numbering the holes fits better than the best that's shown" {
  var rng = random.new(3)
  for _ in 0..300 {
    scatter = List.filled_by(5, _ => rng.below(12_000)).sorted()
    points = scatter.map(at => F64(at) / 1000.0)
    found = estimate(Input.of(scatter.map(position), 1.0, usual))
    least = match found {
      // This refusal is right only if calling them all one hole is the best numbering.
      :unusable(:one_hole) => line_squares(points, [0, 0, 0, 0, 0], usual)
      else => best_fit(found).chi_square
    }

    expect least.is_near(least_squares(points, [0], usual), 1e-9)
  }
}

data Case { micrometers: List<Int>, range: PitchRange }

// Two to six holes, from nearly even to mere scatter, and a range that may hold a pitch's half.
fn Case.random(edit rng: random.Rng) -> Case {
  pitch = 1300.0 + 800.0 * rng.float()
  noise = 400.0 * rng.float().powi(2)
  places = [0, 6] + rng.sample([1, 2, 3, 4, 5], rng.below(5))
  micrometers = places.map(place => {
    (F64(place) * pitch + noise * rng.normal()).round().to_int() else panic("an edge is short")
  })

  low = 0.9 + 0.7 * rng.float()
  Case {
    micrometers: micrometers.sorted(),
    range: PitchRange { low, high: low + 1.5 * rng.float() },
  }
}

fn Case.least_squares(self, range: PitchRange) -> F64 {
  least_squares(@micrometers.map(at => F64(at) / 1000.0), [0], range)
}

fn Case.span(self) -> F64 {
  F64(@micrometers[@micrometers.size - 1] - @micrometers[0]) / 1000.0
}

// Returns the least score for each whole number of holes more or fewer than at `best`.
fn Case.scores_by_count(self, best: F64) -> List<(Int, F64)> {
  span = @span()
  var scores = List<(Int, F64)>()
  for extra in -20..=20 {
    fewest = max(span / best + F64(extra) - 0.5, span / @range.high)
    most = min(span / best + F64(extra) + 0.5, span / @range.low)
    if fewest <= most {
      scores.push((extra, @least_squares(PitchRange { low: span / most, high: span / fewest })))
    }
  }

  scores
}

// Returns the uncertainty from which a score fits as well as the best.
fn Case.tying_uncertainty(self, squares: F64) -> F64 {
  freedom = F64(max(@micrometers.size - 2, 1))
  cube_root = 1.0 - 2.0 / (9.0 * freedom) + 3.0902 * (2.0 / (9.0 * freedom)).sqrt()
  by_noise = squares / (freedom * cube_root.powi(3))
  by_margin = max(squares - @least_squares(@range), 0.0) / 9.0
  min(by_noise, by_margin).sqrt()
}

// Returns the least score of a rival that's from six standard errors to half a hole away from
// `best`. The side is 1 for a wider pitch, and -1 for a narrower one.
fn Case.near_rival(self, uncertainty: F64, best: Fit, side: F64) -> F64? {
  inner = best.pitch + side * 6.0 * best.pitch_error(uncertainty)
  outer = @span() / (@span() / best.pitch - side * 0.5)
  if side * inner > side * outer { return none }

  (low, high) = (max(min(inner, outer), @range.low), min(max(inner, outer), @range.high))
  if low > high { return none }

  squares = @least_squares(PitchRange { low, high })
  if squares <= @least_squares(@range) + 9.0 * uncertainty * uncertainty { return squares }

  // The outer end is half a hole away, so there it's enough that the noise explains it.
  is_at_outer_end = @range.low <= outer <= @range.high
    and squares == @least_squares(PitchRange { low: outer, high: outer })
  if is_at_outer_end and @tying_uncertainty(squares) <= uncertainty { squares } else { none }
}

fn Case.found(self, uncertainty: F64) -> List<Fit> {
  found_fits(estimate(Input.of(@micrometers.map(position), uncertainty, @range)))
}

// Whether `fits` has `best`, and the best of each zone that ties with it, and nothing else.
fn Case.is_right(self, uncertainty: F64, fits: [Fit], best: Fit) -> Bool {
  var expected = List<F64>()
  for (extra, squares) in @scores_by_count(best.pitch) {
    if extra == 0 {
      if @near_rival(uncertainty, best, 1.0) is some(wider) { expected.push(wider) }
      expected.push(squares)
      if @near_rival(uncertainty, best, -1.0) is some(narrower) { expected.push(narrower) }
    } else if @tying_uncertainty(squares) <= uncertainty {
      expected.push(squares)
    }
  }

  variance = uncertainty * uncertainty
  if fits.size != expected.size { return false }
  for i, squares in expected {
    if not squares.is_near(fits[i].chi_square * variance, 1e-10) { return false }
  }

  @least_squares(@range).is_near(best.chi_square * variance, 1e-10)
}

test "the pitches that are found are the model's" (seed: u32) {
  var rng = random.new(seed)
  case = Case.random(edit rng)
  uncertainty = 0.4 * rng.float() + 0.001
  fits = case.found(uncertainty)

  // If two pitches have the very same score, either may be taken as the best.
  expect fits.any(best => case.is_right(uncertainty, fits, best))
}

// A random edge seldom has a rival within half a hole, so these have a hole midway between two.
test "the pitches that are found for an edge with a stray hole are the model's" {
  var rng = random.new(4), near_ties = 0
  for _ in 0..300 {
    places = [0, 8] + rng.sample([1, 2, 3, 4, 5, 6, 7], 3)
    stray = 800 + 1600 * rng.below(8) + rng.between(-40, 40)
    micrometers = (places.map(place => 1600 * place) + [stray]).sorted()
    case = Case { micrometers, range: PitchRange { low: 1.45, high: 1.75 } }
    uncertainty = 0.02 + 0.06 * rng.float()
    fits = case.found(uncertainty)
    best = fits.first_where(fit => case.is_right(uncertainty, fits, fit)) else panic("it's wrong")
    if [1.0, -1.0].any(side => case.near_rival(uncertainty, best, side) is not none) {
      near_ties += 1
    }
  }

  expect near_ties >= 20
}

// A random uncertainty is seldom at the margin, so this one is aimed there.
test "a tie begins at just the uncertainty where the model's does" (seed: u32) {
  var rng = random.new(seed)
  case = Case.random(edit rng)
  best = case.found(0.000001)[0]
  rivals = case.scores_by_count(best.pitch).filter(((extra, _)) => extra != 0)
  margin = rivals.map(((_, squares)) => case.tying_uncertainty(squares)).min() else return
  if margin < 0.001 { return }  // These tie at any uncertainty, as a pitch and its half do.

  near_rivals = [1.0, -1.0].filter_map(side => case.near_rival(margin * 0.99999, best, side))
  expect case.found(margin * 0.99999).size == 1 + near_rivals.size
  expect case.found(margin * 1.00001).size >= 2
}
