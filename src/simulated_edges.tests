// Tries the estimate on made-up edges whose true pitch is known.
import random
import ./estimate { Fit, estimate }
import ./helpers { Trial, position, usual }
import ./input { Input }
import ./ruler { Position }
import ./search { Length, PitchRange }

type Micrometers = Int where 0 <= it <= 20_000
type TruePitch = Int where 1200 <= it <= 2200  // in micrometers
type Error = Int where -30 <= it <= 30         // in micrometers, so never more than the uncertainty
type Missing = Int where 0 <= it <= 4

// A hole that survived, and how many were lost just before it.
data Survivor { missing: Missing, error: Error }

type Survivors = List<Survivor> where 2 <= it.size <= 30
type Scatter = List<Micrometers> where 2 <= it.size <= 8

const uncertainty: Length = 0.03
const wide = PitchRange { low: 0.6, high: 7.0 }

fn true_places(survivors: Survivors) -> List<Int> {
  var places: List<Int> = [0]
  for survivor in survivors[1..] { places.push(places[places.size - 1] + survivor.missing + 1) }
  places
}

fn measure(survivors: Survivors, pitch: TruePitch) -> List<Position> {
  places = true_places(survivors)
  List.filled_by(places.size, i => position(places[i] * pitch + survivors[i].error))
}

fn shows(fits: [Fit], places: [Int]) -> Bool {
  fits.any(fit => fit.holes.map(hole => hole.place) == places)
}

test "whichever holes are missing, the true pitch is chosen or is among the tied" (
  survivors: Survivors,
  pitch: TruePitch,
  is_wide: Bool,
) {
  range = if is_wide { PitchRange { ..wide, low: 1.2 } } else { usual }
  fits = Trial { positions: measure(survivors, pitch), uncertainty, range }.shown()
  expect shows(fits, true_places(survivors))
  if fits is [fit] {
    worst_error = fit.pitch_error(uncertainty) * F64(survivors.size).sqrt()
    expect fit.pitch.is_near(F64(pitch) / 1000.0, worst_error + 1e-9)
    expect fit.is_within_noise
  }
}

test "a pitch and its half are both shown when both are in range" (
  survivors: Survivors,
  pitch: TruePitch,
) {
  fits = Trial { positions: measure(survivors, pitch), uncertainty, range: wide }.shown()
  places = true_places(survivors)
  expect fits.size >= 2
  expect shows(fits, places) and shows(fits, places.map(place => 2 * place))
}

test "no scatter of holes gets a pitch whose half is in range" (scatter: Scatter, is_fine: Bool) {
  input = Input.of(scatter.map(position), if is_fine { 0.0001 } else { 0.1 }, wide)
  if estimate(input) is :chosen(fit) { expect fit.pitch / 2.0 < wide.low }
}

test "the order of the positions doesn't matter" (scatter: Scatter) {
  expect estimate(Input.of(scatter.map(position), uncertainty, usual))
    == estimate(Input.of(scatter.sorted().map(position), uncertainty, usual))
}

// Gives each hole of a 25-hole edge a normal error, and loses about a third of them.
fn noisy_edge(edit rng: random.Rng, pitch: F64, deviation: F64) -> List<Position> {
  var positions = List<Position>()
  for place in 0..25 {
    if rng.chance(0.35) { continue }
    at = (F64(place) * pitch + deviation * rng.normal()) * 1000.0
    positions.push(position(at.round().to_int() else panic("an edge is short")))
  }

  positions
}

test "ordinary edges get an answer, and its standard error is honest" {
  var rng = random.new(1), within_one = 0
  for _ in 0..300 {
    pitch = 1.25 + 0.9 * rng.float()
    input = Input.of(noisy_edge(edit rng, pitch, 0.05), 0.05, usual)
    :chosen(fit) = estimate(input) else panic("declined")
    expect fit.pitch.is_near(pitch, 4.0 * fit.pitch_error(0.05))
    if fit.pitch.is_near(pitch, fit.pitch_error(0.05)) { within_one += 1 }
  }

  expect 180 <= within_one <= 229  // 68% of 300, give or take three standard deviations
}

test "on very noisy edges, a small pitch doesn't win just by being small" {
  var rng = random.new(2)
  for _ in 0..100 {
    positions = noisy_edge(edit rng, 1.6, 0.25)
    fits = Trial { positions, uncertainty: 0.25, range: PitchRange { low: 0.7, high: 2.0 } }.shown()
    expect fits.size >= 2 and fits.any(fit => fit.pitch.is_near(1.6, 0.05))
  }
}
