import ./helpers { Trial }

test "a damaged edge gives its pitch, gauge and residuals" {
  :chosen(fit) = Trial("10 11.63 14.78 16.42", 0.03).estimate() else panic("no pitch")
  expect fit.pitch.is_near(1.599, 1e-9) and fit.gauge().is_near(12.5078, 1e-4)
  expect fit.holes.map(hole => hole.place) == [0, 1, 3, 4]
  expect fit.holes.map(hole => hole.residual.round_to(4)) == [-0.0095, 0.0215, -0.0265, 0.0145]
  expect fit.rms_residual().is_near(0.01914, 1e-5) and fit.chi_square.is_near(1.6278, 1e-4)
  expect fit.pitch_error(0.03).is_near(0.009487, 1e-6)
  expect fit.gauge_error(0.03).is_near(0.07421, 1e-5)
  expect fit.is_within_noise
}

test "a pitch ties with its half and its third, even at the ends of the range" {
  edge = "0 1.8 3.6 5.4 9"
  expect Trial(edge, 0.02, 0.9, 1.8).pitches() == [1.8, 0.9]
  expect Trial(edge, 0.02, 0.5, 2.0).pitches() == [1.8, 0.9, 0.6]
  expect Trial(edge, 0.02, 1.0, 2.0).pitches() == [1.8]
}

test "rounding doesn't break a tie, however fine the uncertainty" {
  (low, high) = (720.0, 1920.0)
  expect Trial("0 1594 3125 4826", 0.000001, low, high).pitches() == [1600.9, 800.45]
  expect Trial("0 1575 3228 4727", 0.000001, low, high).pitches() == [1583.4, 791.7]
}

test "losing every other hole gives a tie, and one hole between them settles it" {
  (low, high) = (1.2, 3.5)
  expect Trial("0 3.2 6.4 9.6", 0.02, low, high).pitches() == [3.2, 1.6]
  expect Trial("0 3.2 4.8 6.4 9.6", 0.02, low, high).pitches() == [1.6]
}

test "a long tear ties the counts of holes across it, unless the measurements are fine enough" {
  edge = "0 1.6 32 33.6"
  expect Trial(edge, 0.03).pitches() == [1.684, 1.6, 1.524]
  expect Trial(edge, 0.01).pitches() == [1.6]
}

test "a repeated position is a new measurement, so a list that's given twice may settle a tie" {
  edge = "0 1.6 32 33.6"
  expect Trial(edge, 0.022).estimate() is :tied(_)
  :chosen(once) = Trial(edge, 0.01).estimate() else panic("no pitch")
  :chosen(twice) = Trial("{edge} {edge}", 0.022).estimate() else panic("no pitch")
  expect twice.pitch_error(0.022).is_near(once.pitch_error(0.022) / (2.0).sqrt(), 1e-12)
}

test "a rival between two steps of the scan ties, whatever the range" {
  edge = "-0.128 1.445 3.195 4.589 6.009 7.723"
  expect Trial(edge, 0.15, each(1.2, 1.3, 1.41)).pitches() == [1.553, 1.413]
}

test "two holes are enough, if only one count fits between them" {
  expect Trial("0 1.6", 0.02).pitches() == [1.6]
  expect Trial("0 6", 0.02).pitches() == [2.0, 1.5, 1.2]
}

test "a stray hole makes a poor fit" {
  :chosen(fit) = Trial("0 1.6 3.2 5.2 6.4 8 9.6", 0.02).estimate() else panic("no pitch")
  expect fit.pitch.is_near(1.6, 1e-9) and not fit.is_within_noise
}

test "a hole that can be numbered either way ties two pitches, even within half a hole" {
  // 2.41 is midway between two ideal holes. The chi-squares are 198.3 and 199.7.
  torn = "0.04 1.59 2.41 6.38 12.69 14.32 17.37 19.08 20.59 22.24 23.83"
  expect Trial(torn, 0.05).pitches() == [1.601, 1.567]

  // The last hole is the 20th or the 21st, and the noise explains either.
  edge = List.filled_by(18, place => (1.6 * F64(place)).to_fixed(1)).join(" ") + " 31.2"
  expect Trial(edge, 0.11).pitches() == [1.614, 1.586]
}

test "positions that show no spacing are refused" {
  expect Trial(each("", "4"), 0.02).estimate() == :unusable(:too_few_holes)
  expect Trial(each("4 4", "4 4.01 4.3"), 0.02).estimate() == :unusable(:one_hole)
  expect Trial("0 120001", 0.02).estimate() == :unusable(:too_long)
}

test "one hole is refused, even if the range is wide enough for a tie" {
  (low, high) = (1.0, 100.0)
  expect Trial("0 0.35 0.35 0.35 0.35 0.7", 0.03, low, high).estimate() == :unusable(:one_hole)
}
