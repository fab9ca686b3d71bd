// Compares the estimate with strays to a brute-force model, which tries every set of positions to
// keep and every way to number them. It's written from README.md, and has to stay apart from the
// code: it has no arc, scan or floor.
import random
import ./estimate { Fit }
import ./helpers { found_fits, position }
import ./input { Input }
import ./model { least_squares }
import ./search { Length, PitchRange }
import ./strays { Allowance, estimate_with_strays }

data Case { micrometers: List<Int>, uncertainty: Length, range: PitchRange, most: Allowance }

// Four or five true holes, and up to three false ones. A hole may be far beyond the others, and the
// range may hold the pitch's half.
fn Case.random(edit rng: random.Rng) -> Case {
  pitch = rng.between(1400, 1800)
  error = rng.between(5, 150)
  places = [0, 1] + rng.sample([0, 2, 3, 4, 7], rng.between(2, 3))
  holes = places.map(place => place * pitch + rng.between(-error, error))
  nicks = List.filled_by(rng.below(4), _ => rng.between(-1500, 8000))
  micrometers = (holes + nicks + if nicks.is_empty() { [5 * pitch] } else { [] }).sorted()
  low = 0.8 + 0.6 * rng.float()
  Case {
    micrometers,
    uncertainty: F64(error) / 1000.0 * (0.2 + 0.6 * rng.float()),
    range: PitchRange { low, high: 1.6 + 0.6 * rng.float() },
    most: rng.between(1, min(micrometers.size - 4, 3)),
  }
}

fn Case.points(self) -> List<F64> { @micrometers.map(at => F64(at) / 1000.0) }

// Returns every way to keep `count` of the points.
fn choices(points: [F64], count: Int) -> List<List<F64>> {
  if count == 0 { return [[]] }
  if points.size < count { return [] }
  choices(points[1..], count - 1).map(rest => points[..1] + rest) + choices(points[1..], count)
}

// Returns the lowest chi-square in the range of any reading that sets aside so many.
fn Case.lowest(self, strays: Int, range: PitchRange) -> F64 {
  scores =
    choices(@points(), @micrometers.size - strays).map(kept => least_squares(kept, [0], range))
  (scores.min() else panic("some are kept")) / @uncertainty.powi(2)
}

fn Case.noise_limit(self, strays: Int) -> F64 {
  freedom = F64(@micrometers.size - strays - 2)
  freedom * (1.0 - 2.0 / (9.0 * freedom) + 3.0902 * (2.0 / (9.0 * freedom)).sqrt()).powi(3)
}

// The best reading, or a zone's rival.
data Line { strays: Int, chi_square: F64 }

fn Line.matches(self, fit: Fit) -> Bool {
  fit.aside.size == @strays and fit.chi_square.is_near(@chi_square, 1e-6)
}

fn Case.best(self) -> Line? {
  for strays in 0..=@most {
    chi_square = @lowest(strays, @range)
    if chi_square <= @noise_limit(strays) { return Line { strays, chi_square } }
  }

  none
}

// Returns the rival between two pitches. They're all far if `far_end` is none, and else only it is.
fn Case.rival(self, best: Line, low: F64, high: F64, far_end: F64?) -> Line? {
  if max(low, @range.low) > min(high, @range.high) { return none }

  zone = PitchRange { low: max(low, @range.low), high: min(high, @range.high) }
  for strays in best.strays..=@most {
    chi_square = @lowest(strays, zone)
    spot = [zone.low, zone.high].first_where(end => {
      @lowest(strays, PitchRange { low: end, high: end }) == chi_square
    }) else (zone.low + zone.high) / 2.0

    line = Line { strays, chi_square }
    if strays == best.strays and line.chi_square <= best.chi_square + 9.0 { return line }
    if line.chi_square > @noise_limit(strays) { continue }

    return if far_end is none or far_end == spot { line } else { none }
  }

  none
}

// Returns the best and each zone's rival if `fit` is the best reading, widest pitch first.
fn Case.table_around(self, best: Line, fit: Fit) -> List<Line> {
  var kept = @points()
  for index in reverse fit.aside { _ = kept.remove(index) }
  span = kept[kept.size - 1] - kept[0]

  // These are the pitches that put a whole number of holes and a half more along the kept edge.
  borders = List.filled_by(40, i => span / max(span / fit.pitch + F64(i) - 19.5, 1e-9))
  reach = 6.0 * fit.pitch_error(@uncertainty)
  var lines = List<Line?>()
  for i in 1..40 {
    (low, high) = (borders[i], borders[i - 1])
    if i == 20 {
      lines.push(@rival(best, fit.pitch + reach, high, high))
      lines.push(best)
      lines.push(@rival(best, low, fit.pitch - reach, low))
    } else {
      lines.push(@rival(best, low, high, none))
    }
  }

  lines.filter_map(line => line)
}

fn Case.is_right(self, best: Line, fits: [Fit], fit: Fit) -> Bool {
  if not best.matches(fit) { return false }
  table = @table_around(best, fit)
  table.size == fits.size
    and List.filled_by(fits.size, i => table[i].matches(fits[i])).all(it => it)
}

// Expects the estimate to be the model's, and returns its fits if a reading is sound.
fn Case.check(self) -> List<Fit> {
  input = Input.of(@micrometers.map(position), @uncertainty, @range)
  result = estimate_with_strays(input, @most)
  best = @best() else {
    expect result == estimate.estimate(input)
    return []
  }

  fits = found_fits(result)

  // If two readings have the very same chi-square, either may be taken as the best.
  expect fits.any(fit => @is_right(best, fits, fit))
  fits
}

test "the readings that are found are the model's" (seed: u32) {
  var rng = random.new(seed)
  _ = Case.random(edit rng).check()
}

test "the model's cases have every kind of outcome" {
  var rng = random.new(5)
  outcomes = List.filled_by(150, _ => Case.random(edit rng).check())
  expect outcomes.count(fits => fits.is_empty()) >= 10
  expect outcomes.count(fits => fits.size == 1 and not fits[0].aside.is_empty()) >= 10
  expect outcomes.count(fits => fits.any(fit => fit.aside.size != fits[0].aside.size)) >= 10
}
