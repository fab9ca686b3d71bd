// Tests a chosen pitch's figures. Ties are in report_ties.tests, and warnings in
// report_warnings.tests.
import random
import ./helpers { Trial }

test "a chosen pitch is shown with each position's residual, in order along the edge" {
  expect Trial("16.42 10 14.78 11.63").report() == """
    Pitch         1.5990 ± 0.0095 mm
    Gauge         12.508 ± 0.075 holes in 2 cm
    Holes         4 measured, 1 missing
    RMS residual  0.0191 mm
    Chi-square    1.6

    Position  Hole  Residual
     10.0000     1   -0.0095
     11.6300     2   +0.0215
     14.7800     4   -0.0265
     16.4200     5   +0.0145

    """
}

test "a hole that was measured twice is counted once" {
  expect Trial("0 1.6 4.8 0.02 1.61 4.79")
    .report()
    .contains("Holes         3 measured, 1 missing\n")
}

test "a position is shown as it was measured, however far away the ruler's zero is" {
  text = Trial("999999999990.1 999999999991.7003 999999999993.3001").report()
  expect text.contains("\n999999999990.1000 ") and text.contains("\n999999999993.3001 ")
}

test "finer measurements get more decimal places" {
  (uncertainty, pitch) = each((0.01, "1.6000 ±"), (0.009, "1.60000 ±"), (0.000001, "1.60000000 ±"))
  expect Trial("0 1.6 3.2", uncertainty).report().contains(pitch)
}

test "a tiny error isn't shown as zero" {
  text = Trial(List.filled_by(300, place => "{2 * place}").join(" ")).report()
  expect text.contains("2.0000 ± 0.0001 mm") and text.contains("10.000 ± 0.001 holes")
}

test "an error that's exact in the printed places isn't rounded up" {
  expect Trial("0 0 1.6 1.6", 0.07, 1.4, 1.8).report() == """
    Pitch         1.6000 ± 0.0700 mm
    Gauge         12.500 ± 0.547 holes in 2 cm
    Holes         2 measured, 0 missing
    RMS residual  0.0000 mm
    Chi-square    0.0

    Position  Hole  Residual
      0.0000     1    0.0000
      0.0000     1    0.0000
      1.6000     2    0.0000
      1.6000     2    0.0000

    """
}

// Writes the least number with so many places that's no less than the fraction, with no floats.
fn least_above(numerator: Int, denominator: Int, places: Int) -> Text {
  scale = 10.pow(places)
  units = (numerator * scale).ceil_div(denominator)
  "{units / scale}.{(units % scale).zero_pad(places)}"
}

// With two holes that are each measured 2n² times, the pitch's error is the uncertainty divided by
// n times their gap. So both errors are fractions, and often exact in the printed places.
test "each ± is the least that can be printed without understating the error" (seed: u32) {
  var rng = random.new(seed)
  for _ in 0..20 {
    (n, gap) = (rng.between(1, 3), rng.between(1, 2))
    hundredths = [125, 150, 160, 200, 250][rng.below(5)]
    picometers = rng.between(11, 80) * 1_000_000 + [0, 0, 1, -1][rng.below(4)]

    (pitch, noise) = (F64(hundredths) / 100.0, F64(rng.below(30)) / 1000.0)
    four = [-noise, noise, F64(gap) * pitch - noise, F64(gap) * pitch + noise]
    edge = four.map(at => "{at.to_fixed(3)} ").join("").repeat(n * n)
    (low, high) = (pitch * (0.99 - 0.1 * rng.float()), pitch * (1.01 + 0.1 * rng.float()))
    text = Trial(edge, F64(picometers) / 1e9, low, high).report()

    pitch_error = least_above(picometers, 1_000_000_000 * n * gap, 4)
    gauge_error = least_above(20 * picometers, 100_000 * n * gap * hundredths * hundredths, 3)
    expect text.contains("± {pitch_error} mm") and text.contains("± {gauge_error} holes")
  }
}

test "a nick is set aside, and shown as a stray" {
  expect Trial("10.02 11.58 13.21 16.43 17.98 20.31 22.81 24.38 26.01", most: 1).report() == """
    Pitch         1.5992 ± 0.0030 mm
    Gauge         12.506 ± 0.024 holes in 2 cm
    Holes         8 measured, 3 missing
    Strays        1 set aside
    RMS residual  0.0183 mm
    Chi-square    3.0

    Position   Hole  Residual
     10.0200      1   +0.0138
     11.5800      2   -0.0255
     13.2100      3   +0.0053
     16.4300      5   +0.0268
     17.9800      6   -0.0224
     20.3100  stray   +0.7084
     22.8100      9   +0.0099
     24.3800     10   -0.0193
     26.0100     11   +0.0114

    """
}

test "holes are numbered from the first kept position" {
  edge = "7.88 5.01 4.43 6.42 10.73 9.27 13.59 12.71 14.98 17.87 16.44 19.27 22.16"
  expect Trial(edge, most: 3).report() == """
    Pitch         1.4286 ± 0.0025 mm
    Gauge         14.000 ± 0.024 holes in 2 cm
    Holes         11 measured, 2 missing
    Strays        2 set aside
    RMS residual  0.0152 mm
    Chi-square    2.8

    Position   Hole  Residual
      4.4300  stray   -0.5742
      5.0100      1   +0.0058
      6.4200      2   -0.0128
      7.8800      3   +0.0186
      9.2700      4   -0.0200
     10.7300      5   +0.0114
     12.7100  stray   +0.5628
     13.5900      7   +0.0141
     14.9800      8   -0.0245
     16.4400      9   +0.0069
     17.8700     10   +0.0083
     19.2700     11   -0.0203
     22.1600     13   +0.0125

    """
}

test "the count of strays is shown even if it's 0" {
  expect Trial("10.02 11.58 13.21 16.43 17.98 22.81 24.38 26.01", most: 2).report() == """
    Pitch         1.5992 ± 0.0030 mm
    Gauge         12.506 ± 0.024 holes in 2 cm
    Holes         8 measured, 3 missing
    Strays        0 set aside
    RMS residual  0.0183 mm
    Chi-square    3.0

    Position  Hole  Residual
     10.0200     1   +0.0138
     11.5800     2   -0.0255
     13.2100     3   +0.0053
     16.4300     5   +0.0268
     17.9800     6   -0.0224
     22.8100     9   +0.0099
     24.3800    10   -0.0193
     26.0100    11   +0.0114

    """
}
