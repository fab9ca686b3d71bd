// Tries badly damaged edges, at every scale and uncertainty that's allowed. Their errors are
// normal, so about a third are larger than the uncertainty.
import random
import ./estimate { Fit }
import ./helpers { Trial, are_within_noise, best_fit, found_fits }
import ./search { Length, PitchRange }

type Damage = scattered | every_second | every_third | long_tear | all_but_the_ends

// The first and last holes always survive, so the edge is `length` pitches long.
fn Damage.spares(self, edit rng: random.Rng, place: Int, length: Int) -> Bool {
  place == 0 or place == length or match self {
    :scattered => rng.chance(0.4)
    :every_second => place % 2 == 0
    :every_third => place % 3 == 0
    :long_tear => place <= 2 or place >= length - 1
    :all_but_the_ends => false
  }
}

data Sample { pitch: Length, uncertainty: Length, places: List<Int>, errors: List<F64> }

// The uncertainty is from a millionth of the pitch to a quarter, and is most often large.
fn Sample.random(edit rng: random.Rng, damage: Damage) -> Sample {
  pitch = (10.0).pow(8.0 * rng.float() - 3.0)
  uncertainty = max(pitch / 4.0 * (10.0).pow(-5.5 * rng.float().powi(3)), 0.000001)
  length = 6 * rng.between(1, 6)
  var places = List<Int>()
  for place in 0..=length {
    if damage.spares(edit rng, place, length) { places.push(place) }
  }

  Sample { pitch, uncertainty, places, errors: places.map(_ => uncertainty * rng.normal()) }
}

fn Sample.points(self) -> List<F64> {
  List.filled_by(@places.size, i => F64(@places[i]) * @pitch + @errors[i]).sorted()
}

fn Sample.span(self) -> F64 { search.span(@points()) }

// The range is from `low` to `high` times the true pitch.
fn Sample.trial(self, low: F64, high: F64) -> Trial {
  text = @points().map(point => point.to_fixed(20)).join(" ")
  Trial(text, @uncertainty, low * @pitch, high * @pitch)
}

// Returns how many more holes `pitch` puts along the edge than the fit does.
fn Sample.holes_lost(self, fit: Fit, pitch: F64) -> F64 { @span() / pitch - @span() / fit.pitch }

// A tie's row may be further off, since a rival moves to the bottom of its dip.
fn check_true_pitch_is_found(seed: u32, damage: Damage) {
  var rng = random.new(seed)
  sample = Sample.random(edit rng, damage)
  if not are_within_noise(sample.errors, sample.uncertainty) { return }

  found = sample.trial(1.0 - 0.45 * rng.float(), 1.0 + 2.5 * rng.float().powi(3)).estimate()
  match found {
    :chosen(fit) => expect sample.holes_lost(fit, sample.pitch).abs() < 0.5 and fit.is_within_noise
    else => expect found_fits(found).any(fit => {
      sample.holes_lost(fit, sample.pitch).abs() <= 1.000001 and fit.is_within_noise
    })
  }
}

test "no damage hides the true pitch, at any uncertainty" (seed: u32, damage: Damage) {
  check_true_pitch_is_found(seed, damage)
}

test "the true pitch has a rival near it, even where that rival's row is over a hole away" {
  check_true_pitch_is_found(1_751_864_443, :every_third)
}

// This leaves out no edge for its errors. The test for a tie allows about one miss in 1,000.
test "damage neither stretches nor shrinks the pitches that are chosen" {
  damage = each(Damage.all)
  var rng = random.new(Int(damage)), chosen = 0, misses = 0, deviations = 0.0
  for _ in 0..400 {
    sample = Sample.random(edit rng, damage)

    // The range has to leave out the pitches that fit exactly as well: 3/4 of the true one if every
    // third hole is left, and the next count of holes if only the ends are.
    leeway = if damage is :all_but_the_ends { 0.02 } else { 0.2 }
    :chosen(fit) = sample.trial(1.0 - leeway, 1.0 + leeway).estimate() else continue
    chosen += 1
    deviations += (fit.pitch - sample.pitch) / fit.pitch_error(sample.uncertainty)
    if sample.holes_lost(fit, sample.pitch).abs() >= 0.5 { misses += 1 }
  }

  expect chosen >= 100 and misses == 0
  expect deviations.abs() <= 3.0 * F64(chosen).sqrt()
}

// The errors may be far larger than the uncertainty that's given, and then only the margin ties.
test "a pitch and its half are both shown, however well they fit" (seed: u32, damage: Damage) {
  var rng = random.new(seed)
  drawn = Sample.random(edit rng, damage)
  sample = Sample {
    ..drawn,
    uncertainty: if rng.chance(0.5) { 0.000001 } else { drawn.uncertainty },
    errors: drawn.places.map(_ => drawn.pitch * 0.01 * rng.float()),
  }

  fits = sample.trial(0.49, 1.01).shown()
  is_shown_twice = fits.any(whole => fits.any(half => {
    half.pitch.is_near(whole.pitch / 2.0, sample.pitch * 1e-7)
  }))

  expect is_shown_twice
}

// A tear has moved one hole half a pitch, so it could be either of two ideal holes. The uncertainty
// is an ordinary one, since at a finer one the two would seldom fit equally well.
fn Sample.with_stray(edit rng: random.Rng) -> Sample {
  drawn = Sample.random(edit rng, :scattered)
  uncertainty = drawn.pitch * (0.01 + 0.06 * rng.float())
  var errors = drawn.places.map(_ => uncertainty * rng.normal())
  errors[rng.below(errors.size)] += drawn.pitch / 2.0
  Sample { ..drawn, uncertainty, errors }
}

// This knows nothing of counts of holes. It asks again, with the chosen pitch out of the range.
test "no pitch far outside a chosen pitch's ± fits as well as it does" (seed: u32) {
  var rng = random.new(seed)
  for _ in 0..20 {
    sample = Sample.with_stray(edit rng)
    :chosen(fit) = sample.trial(0.8, 1.2).estimate() else continue
    reach = 6.001 * fit.pitch_error(sample.uncertainty)
    (below, above) = ((fit.pitch - reach) / sample.pitch, (fit.pitch + reach) / sample.pitch)
    for (low, high) in [(0.8, below), (above, 1.2)] {
      if low <= high {
        expect best_fit(sample.trial(low, high).estimate()).chi_square >= fit.chi_square + 9.0
      }
    }
  }
}

// At the finest uncertainty, six standard errors can be less than rounding moves a pitch.
test "a pitch doesn't tie with itself, however fine the uncertainty" (seed: u32, damage: Damage) {
  var rng = random.new(seed)
  drawn = Sample.random(edit rng, damage)
  errors = drawn.places.map(_ => drawn.pitch * 0.01 * rng.float())
  expect Sample { ..drawn, uncertainty: 0.000001, errors }.trial(0.99, 1.01).estimate()
    is :chosen(_)
}
