// Tries the rules for strays on edges with false positions, at every scale that's allowed.
import math
import random
import ./estimate { Estimate, Fit, estimate }
import ./ruler { Position }
import ./search { Length, PitchRange }
import ./shown { shown_fits }
import ./strays { Allowance, estimate_with_strays }
import ./verdict { Edge }

data Sample {
  pitch: Length,
  uncertainty: Length,
  range: PitchRange,
  most: Allowance,
  errors: List<F64>,  // of the true holes
  positions: List<Position>,
}

// A false position is anywhere, midway between two holes, just off one, or a repeat of another.
fn Sample.random(edit rng: random.Rng) -> Sample {
  pitch = (10.0).pow(8.0 * rng.float() - 3.0)
  uncertainty = max(pitch / 8.0 * (10.0).pow(-8.0 * rng.float().powi(3)), 0.000001)
  most = rng.between(1, 3)
  places = rng.sample(List.filled_by(16, place => place), most + rng.between(4, 10))
  errors = places.map(_ => uncertainty * rng.normal())
  var points = List.filled_by(places.size, i => F64(places[i]) * pitch + errors[i])
  for _ in 0..rng.between(0, most) {
    hole = F64(rng.between(-8, 24)) * pitch
    points.push(match rng.below(4) {
      0 => hole + pitch * rng.float()
      1 => hole + pitch / 2.0
      2 => hole + 8.0 * uncertainty
      else => points[points.size - 1]
    })
  }

  range = PitchRange { low: pitch * (1.0 - 0.6 * rng.float()), high: pitch * (1.0 + rng.float()) }
  positions = ruler.parse_positions(points.sorted().map(point => point.to_fixed(20)).join(" "))
  Sample { pitch, uncertainty, range, most, errors, positions }
}

fn Sample.estimate(self) -> Estimate {
  estimate_with_strays(@positions, @uncertainty, @range, @most)
}

// Whether the true holes' errors are ones that the uncertainty explains.
fn Sample.is_within_noise(self) -> Bool {
  mean = math.sum(@errors) / F64(@errors.size)
  chi_square = math.sum_of(@errors, error => ((error - mean) / @uncertainty).powi(2))
  chi_square <= Edge.of(@errors.sorted(), @uncertainty).noise_limit()
}

fn Sample.kept(self, fit: Fit) -> List<Position> {
  var kept = @positions
  for stray in reverse fit.strays { _ = kept.remove(stray.index) }
  kept
}

fn is_sound(result: Estimate) -> Bool {
  match result {
    :chosen(fit) => fit.is_within_noise
    :tied(best, _) => best.is_within_noise
    :unusable(problem) => panic("the edge was refused: {problem.message}")
  }
}

test "false positions never get a pitch chosen that's far from the true one" (seed: u32) {
  var rng = random.new(seed), chosen = 0
  for _ in 0..30 {
    sample = Sample.random(edit rng)
    if not sample.is_within_noise() { continue }

    result = sample.estimate()
    expect is_sound(result)
    :chosen(fit) = result else continue
    chosen += 1
    span = search.span(ruler.offsets(sample.kept(fit)))
    expect (span / fit.pitch - span / sample.pitch).abs() < 0.5
    expect fit.pitch / 2.0 < sample.range.low
  }

  expect chosen >= 3
}

test "a chosen pitch has the figures of the unmarked positions, and needs each stray" (seed: u32) {
  var rng = random.new(seed)
  for _ in 0..5 {
    sample = Sample.random(edit rng)
    :chosen(fit) = sample.estimate() else continue
    deleted = estimate(sample.kept(fit), sample.uncertainty, sample.range)
    expect deleted == :chosen(Fit { ..fit, strays: [] })
    if not fit.strays.is_empty() {
      expect not is_sound(Sample { ..sample, most: fit.strays.size - 1 }.estimate())
    }
  }
}

type Shift = Int where -999_000_000_000 <= it <= 999_000_000_000  // in millimeters

test "neither the ruler's zero nor the order changes the strays" (seed: u32, shift: Shift) {
  var rng = random.new(seed)
  sample = Sample.random(edit rng)
  var positions =
    sample.positions.map(at => Position(at + i128(shift) * 99_999_999_999_999_999_999))
  rng.shuffle(edit positions)
  expect Sample { ..sample, positions }.estimate() == sample.estimate()
  expect shown_fits(positions, sample.uncertainty, sample.range, sample.most)
    == shown_fits(sample.positions, sample.uncertainty, sample.range, sample.most)
}
