// Tries the rules for strays on edges with false positions, at every scale that's allowed.
import random
import ./estimate { Fit }
import ./helpers { Trial, are_within_noise, best_fit }
import ./ruler { Position }
import ./search { Length, PitchRange }

data Sample {
  pitch: Length,
  errors: List<F64>,  // of the true holes
  trial: Trial,
}

// A false position is anywhere, midway between two holes, just off one, or a repeat of another.
fn Sample.random(edit rng: random.Rng) -> Sample {
  pitch = (10.0).pow(8.0 * rng.float() - 3.0)
  uncertainty = max(pitch / 8.0 * (10.0).pow(-8.0 * rng.float().powi(3)), 0.000001)
  most = rng.between(1, 3)
  places = rng.sample(List.filled_by(16, place => place), most + rng.between(4, 10))
  errors = places.map(_ => uncertainty * rng.normal())
  var points = List.filled_by(places.size, i => F64(places[i]) * pitch + errors[i])
  for _ in 0..rng.between(0, most) {
    hole = F64(rng.between(-8, 24)) * pitch
    points.push(match rng.below(4) {
      0 => hole + pitch * rng.float()
      1 => hole + pitch / 2.0
      2 => hole + 8.0 * uncertainty
      else => points[points.size - 1]
    })
  }

  range = PitchRange { low: pitch * (1.0 - 0.6 * rng.float()), high: pitch * (1.0 + rng.float()) }
  positions = ruler.parse_positions(points.sorted().map(point => point.to_fixed(20)).join(" "))
  Sample { pitch, errors, trial: Trial { positions, uncertainty, range, most } }
}

// Returns the trial with the fit's strays deleted, and without --strays.
fn Trial.kept_by(self, fit: Fit) -> Trial {
  var positions = @positions
  for index in reverse fit.aside { _ = positions.remove(index) }
  Trial { ..self, positions, most: 0 }
}

test "false positions never get a pitch chosen that's far from the true one" (seed: u32) {
  var rng = random.new(seed), chosen = 0
  for _ in 0..30 {
    Sample { pitch, errors, trial } = Sample.random(edit rng)
    if not are_within_noise(errors, trial.uncertainty) { continue }

    result = trial.estimate()
    expect best_fit(result).is_within_noise
    :chosen(fit) = result else continue
    chosen += 1
    span = search.span(trial.kept_by(fit).input().offsets)
    expect (span / fit.pitch - span / pitch).abs() < 0.5
    expect fit.pitch / 2.0 < trial.range.low
  }

  expect chosen >= 3
}

test "a chosen pitch has the figures of the unmarked positions, and needs each stray" (seed: u32) {
  var rng = random.new(seed)
  for _ in 0..5 {
    trial = Sample.random(edit rng).trial
    :chosen(fit) = trial.estimate() else continue
    expect trial.kept_by(fit).estimate() == :chosen(Fit { ..fit, aside: [] })
    if not fit.aside.is_empty() {
      expect not best_fit(Trial { ..trial, most: fit.aside.size - 1 }.estimate()).is_within_noise
    }
  }
}

type Shift = Int where -999_000_000_000 <= it <= 999_000_000_000  // in millimeters

test "neither the ruler's zero nor the order changes the strays" (seed: u32, shift: Shift) {
  var rng = random.new(seed)
  trial = Sample.random(edit rng).trial
  var positions = trial.positions.map(at => Position(at + i128(shift) * 99_999_999_999_999_999_999))
  rng.shuffle(edit positions)
  moved = Trial { ..trial, positions }
  expect moved.input() == trial.input()
  expect moved.estimate() == trial.estimate() and moved.shown() == trial.shown()
}
