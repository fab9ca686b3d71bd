import random
import ./helpers { Trial }
import ./search { Length }

test "a chosen pitch is shown with each position's residual, in order along the edge" {
  expect Trial("16.42 10 14.78 11.63").report() == """
    Pitch         1.5990 ± 0.0095 mm
    Gauge         12.508 ± 0.075 holes in 2 cm
    Holes         4 measured, 1 missing
    RMS residual  0.0191 mm
    Chi-square    1.6

    Position  Hole  Residual
     10.0000     1   -0.0095
     11.6300     2   +0.0215
     14.7800     4   -0.0265
     16.4200     5   +0.0145

    """
}

test "a tie shows both pitches and both sets of residuals" {
  expect Trial("0 1.6 4.8", low: 0.7).report() == """
    No pitch chosen: 2 pitches can't be told apart at this uncertainty.

    Pitch (mm)   Gauge  Missing  RMS residual  Chi-square
        1.6000  12.500        1        0.0000         0.0
        0.8000  25.000        4        0.0000         0.0

    Residuals at 1.6000, 0.8000 mm, from left to right:
    Position  Hole  Residual  Hole  Residual
      0.0000     1    0.0000     1    0.0000
      1.6000     2    0.0000     3    0.0000
      4.8000     4    0.0000     7    0.0000

    """
}

test "a tie of many lists them all, with residuals for the widest four" {
  text = Trial("0 2 4 6", uncertainty: 0.01, low: 0.39).report()
  expect text.contains("5 pitches") and text.contains("0.4000  50.000")
  expect text.contains("Residuals at 2.0000, 1.0000, 0.6667, 0.5000 mm,")
  expect text.lines().all(line => line.size <= 80)
}

test "a long tie leaves no pitch out" {
  text = Trial("0 2 4 6", uncertainty: 0.001, low: 0.099).report()
  expect text.contains("20 pitches")
  for parts in 1..=20 {
    expect text.contains("\n   {(2.0 / F64(parts)).to_fixed(5)}  ")
  }
}

test "each tied pitch has its own figures, and one that fits is enough to need no warning" {
  // The noise limit is 14.1, so the wider pitch ties by the margin alone.
  text = Trial("0 1.636 32 33.636", uncertainty: 0.012).report()
  expect text.contains("1.6841  11.876       17        0.0241        16.1\n")
  expect text.contains("1.6001  12.499       18        0.0180         9.0\n")
  expect not text.contains("Warning")
}

test "a poor fit gets a warning, whether or not it's tied" {
  stray = "0 1.6 3.2 4.9 6.4 8 9.6"
  expect Trial(stray, uncertainty: 0.01).report().contains("Warning: poor fit")
  tie = Trial(stray, uncertainty: 0.01, low: 0.7).report()
  expect tie.contains("No pitch chosen") and tie.contains("Warning: poor fit")
}

test "a pitch at an end of the range gets a warning" {
  expect Trial(each("0 1.19 2.38 3.57", "0 2.21 4.42 6.63"))
    .report()
    .contains("at an end of the range")
}

test "finer measurements get more decimal places" {
  (uncertainty, pitch) = each((0.01, "1.6000 ±"), (0.009, "1.60000 ±"), (0.000001, "1.60000000 ±"))
  expect Trial("0 1.6 3.2", uncertainty).report().contains(pitch)
}

test "a tiny error isn't shown as zero" {
  text = Trial(List.filled_by(300, place => "{2 * place}").join(" ")).report()
  expect text.contains("2.0000 ± 0.0001 mm") and text.contains("10.000 ± 0.001 holes")
}

test "an error that's exact in the printed places isn't rounded up" {
  expect Trial("0 0 1.6 1.6", 0.07, 1.4, 1.8).report() == """
    Pitch         1.6000 ± 0.0700 mm
    Gauge         12.500 ± 0.547 holes in 2 cm
    Holes         2 measured, 0 missing
    RMS residual  0.0000 mm
    Chi-square    0.0

    Position  Hole  Residual
      0.0000     1    0.0000
      0.0000     1    0.0000
      1.6000     2    0.0000
      1.6000     2    0.0000

    """
}

// Writes the least number with so many places that's no less than the fraction, with no floats.
fn least_above(numerator: Int, denominator: Int, places: Int) -> Text {
  scale = 10.pow(places)
  units = (numerator * scale).ceil_div(denominator)
  "{units / scale}.{(units % scale).zero_pad(places)}"
}

// With two holes that are each measured 2n² times, the pitch's error is the uncertainty divided by
// n times their gap. So both errors are fractions, and often exact in the printed places.
test "each ± is the least that can be printed without understating the error" (seed: u32) {
  var rng = random.new(seed)
  for _ in 0..20 {
    (n, gap) = (rng.between(1, 3), rng.between(1, 2))
    hundredths = [125, 150, 160, 200, 250][rng.below(5)]
    picometers = rng.between(11, 80) * 1_000_000 + [0, 0, 1, -1][rng.below(4)]

    (pitch, noise) = (F64(hundredths) / 100.0, F64(rng.below(30)) / 1000.0)
    four = [-noise, noise, F64(gap) * pitch - noise, F64(gap) * pitch + noise]
    edge = four.map(at => "{at.to_fixed(3)} ").join("").repeat(n * n)
    (low, high) = (pitch * (0.99 - 0.1 * rng.float()), pitch * (1.01 + 0.1 * rng.float()))
    text = Trial(edge, F64(picometers) / 1e9, low, high).report()

    pitch_error = least_above(picometers, 1_000_000_000 * n * gap, 4)
    gauge_error = least_above(20 * picometers, 100_000 * n * gap * hundredths * hundredths, 3)
    expect text.contains("± {pitch_error} mm") and text.contains("± {gauge_error} holes")
  }
}

test "a position is shown as it was measured, however far away the ruler's zero is" {
  text = Trial("999999999990.1 999999999991.7003 999999999993.3001").report()
  expect text.contains("\n999999999990.1000 ") and text.contains("\n999999999993.3001 ")
}

test "a hole that was measured twice is counted once" {
  expect Trial("0 1.6 4.8 0.02 1.61 4.79")
    .report()
    .contains("Holes         3 measured, 1 missing\n")
}

test "a last hole that's alone beyond a tear gets a warning" {
  expect Trial("0 1.6 3.2 4.8 22.9").report() == """
    Pitch         1.6385 ± 0.0027 mm
    Gauge         12.207 ± 0.020 holes in 2 cm
    Holes         5 measured, 10 missing
    RMS residual  0.0392 mm
    Chi-square    8.5

    Warning: this pitch rests on hole 15, which stands alone beyond a long gap.
    If it isn't a true hole, the pitch may be wrong.

    Position  Hole  Residual
      0.0000     1   +0.0538
      1.6000     2   +0.0154
      3.2000     3   -0.0231
      4.8000     4   -0.0615
     22.9000    15   +0.0154

    """
}

test "a first hole may be lone, even if it was measured twice" {
  expect Trial("17.61 3.19 14.38 3.22 16.02 19.2").report() == """
    Pitch         1.6000 ± 0.0030 mm
    Gauge         12.500 ± 0.024 holes in 2 cm
    Holes         5 measured, 6 missing
    RMS residual  0.0149 mm
    Chi-square    1.5

    Warning: this pitch rests on hole 1, which stands alone beyond a long gap.
    If it isn't a true hole, the pitch may be wrong.

    Position  Hole  Residual
      3.1900     1   -0.0135
      3.2200     1   +0.0165
     14.3800     8   -0.0233
     16.0200     9   +0.0167
     17.6100    10   +0.0068
     19.2000    11   -0.0032

    """
}

test "a gap of just half the edge leaves no hole lone" {
  expect Trial("0 1.61 3.19 4.8 9.61").report() == """
    Pitch         1.6012 ± 0.0066 mm
    Gauge         12.490 ± 0.051 holes in 2 cm
    Holes         5 measured, 2 missing
    RMS residual  0.0070 mm
    Chi-square    0.3

    Position  Hole  Residual
      0.0000     1   +0.0009
      1.6100     2   +0.0097
      3.1900     3   -0.0115
      4.8000     4   -0.0027
      9.6100     7   +0.0036

    """
}

test "the warning of a lone hole comes after the others" {
  expect Trial("0 1.6 3.2 4.8 11.2", low: 1.5, high: 1.57).report() == """
    Pitch         1.5700 ± 0.0056 mm
    Gauge         12.739 ± 0.046 holes in 2 cm
    Holes         5 measured, 3 missing
    RMS residual  0.0725 mm
    Chi-square    29.2

    Warning: poor fit. The residuals are larger than the uncertainty explains.
    Look for a stray position, or try a wider range of pitches.

    Warning: this pitch is at an end of the range. A better one may lie outside.

    Warning: this pitch rests on hole 8, which stands alone beyond a long gap.
    If it isn't a true hole, the pitch may be wrong.

    Position  Hole  Residual
      0.0000     1   -0.0780
      1.6000     2   -0.0480
      3.2000     3   -0.0180
      4.8000     4   +0.0120
     11.2000     8   +0.1320

    """
}

test "neither of two holes is lone" {
  expect Trial("0 4.8", low: 1.5, high: 1.7).report() == """
    Pitch         1.6000 ± 0.0142 mm
    Gauge         12.500 ± 0.111 holes in 2 cm
    Holes         2 measured, 2 missing
    RMS residual  0.0000 mm
    Chi-square    0.0

    Position  Hole  Residual
      0.0000     1    0.0000
      4.8000     4    0.0000

    """
}

test "a long tie shows the lowest chi-square's residuals in place of the fourth's" {
  expect Trial("0 1.6 32 33.6", uncertainty: 0.12, low: 1.4).report() == """
    No pitch chosen: 8 pitches can't be told apart at this uncertainty.

    Pitch (mm)   Gauge  Missing  RMS residual  Chi-square
        1.9984  10.008       14        0.1996        11.1
        1.8814  10.630       15        0.1409         5.5
        1.7772  11.253       16        0.0888         2.2
        1.6840  11.877       17        0.0420         0.5
        1.6000  12.500       18        0.0000         0.0
        1.5240  13.124       19        0.0381         0.4
        1.4548  13.747       20        0.0727         1.5
        1.4000  14.286       21        0.1414         5.6

    Residuals at 1.9984, 1.8814, 1.7772, 1.6000 mm, from left to right:
    Position  Hole  Residual  Hole  Residual  Hole  Residual  Hole  Residual
      0.0000     1   +0.1868     1   +0.1324     1   +0.0837     1    0.0000
      1.6000     2   -0.2117     2   -0.1490     2   -0.0935     2    0.0000
     32.0000    17   +0.2117    18   +0.1490    19   +0.0935    21    0.0000
     33.6000    18   -0.1868    19   -0.1324    20   -0.0837    22    0.0000

    """
}

test "of chi-squares that print the same, the widest pitch's counts as the lowest" {
  expect Trial("0 1.61 3.19 4.8 12.8", uncertainty: 0.005, low: 0.3).report() == """
    No pitch chosen: 5 pitches can't be told apart at this uncertainty.

    Pitch (mm)    Gauge  Missing  RMS residual  Chi-square
       1.59974  12.5020        4       0.00628         7.9
       0.79987  25.0040       12       0.00628         7.9
       0.53325  37.5060       20       0.00628         7.9
       0.39994  50.0081       28       0.00628         7.9
       0.31995  62.5101       36       0.00628         7.9

    Residuals at 1.59974, 0.79987, 0.53325, 0.39994 mm, from left to right:
    Position  Hole  Residual  Hole  Residual  Hole  Residual  Hole  Residual
     0.00000     1  -0.00072     1  -0.00072     1  -0.00072     1  -0.00072
     1.61000     2  +0.00954     3  +0.00954     4  +0.00954     5  +0.00954
     3.19000     3  -0.01021     5  -0.01021     7  -0.01021     9  -0.01021
     4.80000     4  +0.00005     7  +0.00005    10  +0.00005    13  +0.00005
    12.80000     9  +0.00134    17  +0.00134    25  +0.00134    33  +0.00134

    """
}

test "the lowest chi-square's residuals are shown once, whichever row it's in" {
  (high, pitches) = each(
    (1.8, "1.7772, 1.6840, 1.6000, 1.5240"),
    (1.9, "1.8814, 1.7772, 1.6840, 1.6000"),
    (2.2, "1.9984, 1.8814, 1.7772, 1.6000"),
  )
  expect Trial("0 1.6 32 33.6", 0.12, 1.4, high).report().contains("Residuals at {pitches} mm,")
}

test "a nick is set aside, and shown as a stray" {
  expect Trial("10.02 11.58 13.21 16.43 17.98 20.31 22.81 24.38 26.01", most: 1).report() == """
    Pitch         1.5992 ± 0.0030 mm
    Gauge         12.506 ± 0.024 holes in 2 cm
    Holes         8 measured, 3 missing
    Strays        1 set aside
    RMS residual  0.0183 mm
    Chi-square    3.0

    Position   Hole  Residual
     10.0200      1   +0.0138
     11.5800      2   -0.0255
     13.2100      3   +0.0053
     16.4300      5   +0.0268
     17.9800      6   -0.0224
     20.3100  stray   +0.7084
     22.8100      9   +0.0099
     24.3800     10   -0.0193
     26.0100     11   +0.0114

    """
}

test "holes are numbered from the first kept position" {
  edge = "7.88 5.01 4.43 6.42 10.73 9.27 13.59 12.71 14.98 17.87 16.44 19.27 22.16"
  expect Trial(edge, most: 3).report() == """
    Pitch         1.4286 ± 0.0025 mm
    Gauge         14.000 ± 0.024 holes in 2 cm
    Holes         11 measured, 2 missing
    Strays        2 set aside
    RMS residual  0.0152 mm
    Chi-square    2.8

    Position   Hole  Residual
      4.4300  stray   -0.5742
      5.0100      1   +0.0058
      6.4200      2   -0.0128
      7.8800      3   +0.0186
      9.2700      4   -0.0200
     10.7300      5   +0.0114
     12.7100  stray   +0.5628
     13.5900      7   +0.0141
     14.9800      8   -0.0245
     16.4400      9   +0.0069
     17.8700     10   +0.0083
     19.2700     11   -0.0203
     22.1600     13   +0.0125

    """
}

test "the count of strays is shown even if it's 0" {
  expect Trial("10.02 11.58 13.21 16.43 17.98 22.81 24.38 26.01", most: 2).report() == """
    Pitch         1.5992 ± 0.0030 mm
    Gauge         12.506 ± 0.024 holes in 2 cm
    Holes         8 measured, 3 missing
    Strays        0 set aside
    RMS residual  0.0183 mm
    Chi-square    3.0

    Position  Hole  Residual
     10.0200     1   +0.0138
     11.5800     2   -0.0255
     13.2100     3   +0.0053
     16.4300     5   +0.0268
     17.9800     6   -0.0224
     22.8100     9   +0.0099
     24.3800    10   -0.0193
     26.0100    11   +0.0114

    """
}

test "a tie counts each pitch's strays" {
  expect Trial("0.02 1.58 3.21 4.79 5.63 6.41 8.02 9.59", low: 0.7, most: 1).report() == """
    No pitch chosen: 2 pitches can't be told apart at this uncertainty.

    Pitch (mm)   Gauge  Missing  Strays  RMS residual  Chi-square
        1.5996  12.503        0       1        0.0148         1.7
        0.8000  24.999        5       0        0.0165         2.4

    Residuals at 1.5996, 0.8000 mm, from left to right:
    Position   Hole  Residual  Hole  Residual
      0.0200      1   +0.0161     1   +0.0140
      1.5800      2   -0.0236     3   -0.0261
      3.2100      3   +0.0068     5   +0.0038
      4.7900      4   -0.0129     7   -0.0162
      5.6300  stray   -0.7725     8   +0.0237
      6.4100      5   +0.0075     9   +0.0037
      8.0200      6   +0.0179    11   +0.0136
      9.5900      7   -0.0118    13   -0.0164

    """
}

test "in a tie, each pitch marks its own strays" {
  expect Trial("0.97 2.62 7.37 12.19 15.81 17.02", most: 1).report() == """
    No pitch chosen: 2 pitches can't be told apart at this uncertainty.

    Pitch (mm)   Gauge  Missing  Strays  RMS residual  Chi-square
        1.6023  12.482        6       1        0.0207         2.4
        1.2008  16.656        8       1        0.0191         2.0

    Residuals at 1.6023, 1.2008 mm, from left to right:
    Position   Hole  Residual   Hole  Residual
      0.9700      1   -0.0137  stray   -0.4256
      2.6200      2   +0.0340      1   +0.0236
      7.3700      5   -0.0231      5   -0.0296
     12.1900      8   -0.0101      9   -0.0128
     15.8100  stray   +0.4052     12   +0.0048
     17.0200     11   +0.0129     13   +0.0140

    """
}

test "a lone hole goes by the kept positions" {
  edge = "0.01 1.58 3.22 4.81 6.39 11.83 17.6 18.22"
  expect Trial(edge, low: 1.5, high: 1.7, most: 2).report() == """
    Pitch         1.5997 ± 0.0035 mm
    Gauge         12.503 ± 0.027 holes in 2 cm
    Holes         6 measured, 6 missing
    Strays        2 set aside
    RMS residual  0.0134 mm
    Chi-square    1.2

    Warning: this pitch rests on hole 12, which stands alone beyond a long gap.
    If it isn't a true hole, the pitch may be wrong.

    Position   Hole  Residual
      0.0100      1   +0.0072
      1.5800      2   -0.0225
      3.2200      3   +0.0178
      4.8100      4   +0.0082
      6.3900      5   -0.0115
     11.8300  stray   +0.6295
     17.6000     12   +0.0008
     18.2200  stray   +0.6208

    """
}

test "a poor fit says that setting aside wouldn't help" {
  expect Trial("0.02 1.58 2.13 3.21 4.79 6.41 7.02 8.02 9.59", most: 1).report() == """
    Pitch         1.5903 ± 0.0053 mm
    Gauge         12.576 ± 0.042 holes in 2 cm
    Holes         7 measured, 0 missing
    RMS residual  0.2384 mm
    Chi-square    568.5

    Warning: poor fit. The residuals are larger than the uncertainty explains.
    Look for a stray position, or try a wider range of pitches.
    Setting aside up to 1 wouldn't make it fit.

    Position  Hole  Residual
      0.0200     1   -0.1381
      1.5800     2   -0.1684
      2.1300     2   +0.3816
      3.2100     3   -0.1286
      4.7900     4   -0.1389
      6.4100     5   -0.1092
      7.0200     5   +0.5008
      8.0200     6   -0.0895
      9.5900     7   -0.1097

    """
}

test "a tie in which no reading is sound only gains the warning's last line" {
  edge = "0.03 1.56 3.21 4.85 6.38 7.94 9.62 11.25"
  (plain, end) = (Trial(edge, 0.003, low: 0.7).report(), "a wider range of pitches.\n")
  expect plain.starts_with("No pitch chosen") and plain.contains(end)
  expect Trial(edge, 0.003, low: 0.7, most: 2).report()
    == plain.replace(end, "{end}Setting aside up to 2 wouldn't make it fit.\n")
}

test "a stamp that's coarser than the range gets a warning of its own pitch" {
  expect Trial("0 2.86 5.71 8.57 11.43 14.29 17.14 20").report() == """
    Pitch         1.4286 ± 0.0024 mm
    Gauge         14.000 ± 0.023 holes in 2 cm
    Holes         8 measured, 7 missing
    RMS residual  0.0027 mm
    Chi-square    0.1

    Warning: the measured holes are all a multiple of 2 holes apart.
    A pitch of 2.8571 mm, which is outside the range, fits as well.

    Position  Hole  Residual
      0.0000     1    0.0000
      2.8600     3   +0.0029
      5.7100     5   -0.0043
      8.5700     7   -0.0014
     11.4300     9   +0.0014
     14.2900    11   +0.0043
     17.1400    13   -0.0029
     20.0000    15    0.0000

    """
}

test "the warning of a wider pitch comes before that of a lone hole" {
  expect Trial("0 4.81 9.58 28.81", low: 1.5, high: 1.7).report() == """
    Pitch         1.6005 ± 0.0022 mm
    Gauge         12.496 ± 0.018 holes in 2 cm
    Holes         4 measured, 15 missing
    RMS residual  0.0118 mm
    Chi-square    0.6

    Warning: the measured holes are all a multiple of 3 holes apart.
    A pitch of 4.8014 mm, which is outside the range, fits as well.

    Warning: this pitch rests on hole 19, which stands alone beyond a long gap.
    If it isn't a true hole, the pitch may be wrong.

    Position  Hole  Residual
      0.0000     1   +0.0033
      4.8100     4   +0.0118
      9.5800     7   -0.0196
     28.8100    19   +0.0046

    """
}

test "the warning of a wider pitch follows those of a poor fit and of an end of the range" {
  expect Trial("0 3.2 6.4 9.6", 0.003, low: 1.5, high: 1.59).report().contains("""
    Look for a stray position, or try a wider range of pitches.

    Warning: this pitch is at an end of the range. A better one may lie outside.

    Warning: the measured holes are all a multiple of 2 holes apart.
    A pitch of 3.18000 mm, which is outside the range, fits as well.

    Position
    """)
}

test "a pitch at an end of the range is listed once" {
  expect Trial("0.05 1.95 3.9", 0.1, low: 0.7).report() == """
    No pitch chosen: 3 pitches can't be told apart at this uncertainty.

    Pitch (mm)   Gauge  Missing  RMS residual  Chi-square
        1.9250  10.390        0        0.0118         0.0
        0.9625  20.779        2        0.0118         0.0
        0.7000  28.571        4        0.1434         6.2

    Residuals at 1.9250, 0.9625, 0.7000 mm, from left to right:
    Position  Hole  Residual  Hole  Residual  Hole  Residual
      0.0500     1   +0.0083     1   +0.0083     1   +0.1833
      1.9500     2   -0.0167     3   -0.0167     4   -0.0167
      3.9000     3   +0.0083     5   +0.0083     7   -0.1667

    """
}

test "with strays, one pitch measured a little differently is listed once" {
  edge = "1.61 3.17 9.58 14.42 16.00 17.59 19.21 22.40"
  expect Trial(edge, 0.02, 1.0, 4.0, most: 3).report() == """
    No pitch chosen: 3 pitches can't be told apart at this uncertainty.

    Pitch (mm)   Gauge  Missing  Strays  RMS residual  Chi-square
        3.2063   6.238        2       3        0.0057         0.4
        1.6012  12.491        6       0        0.0147         4.3
        1.0688  18.713       14       3        0.0057         0.4

    Residuals at 3.2063, 1.6012, 1.0688 mm, from left to right:
    Position   Hole  Residual  Hole  Residual   Hole  Residual
      1.6100  stray   -1.5606     1   +0.0209  stray   -0.4918
      3.1700      1   -0.0006     2   -0.0203      1   -0.0006
      9.5800      3   -0.0032     6   -0.0150      7   -0.0032
     14.4200  stray   -1.5758     9   +0.0215  stray   -0.5070
     16.0000      5   +0.0042    10   +0.0003     13   +0.0042
     17.5900  stray   +1.5942    11   -0.0109  stray   +0.5255
     19.2100      6   +0.0079    12   +0.0079     16   +0.0079
     22.4000      7   -0.0084    14   -0.0044     19   -0.0084

    """
}

test "a dip that lies across the border of two zones is listed once" {
  (edge, uncertainty, low, high, most, pitch) = each<(
    Text,
    Length,
    Length,
    Length,
    Allowance,
    Text,
  )>(
    ("4.5 9.0 10.5 15.0 18.0 21.0", 0.02, 1.0, 2.5, 2, "1.0000"),
    ("1.0 3.6 7.3 9.1 11.0 14.7 16.2 18.0 20.3 21.7 23.7", 0.15, 1.2, 2.2, 0, "1.7786"),
    ("1.4 3.3 4.7 6.3 7.7 9.2 10.7 13.7 15.3 17.0 19.0", 0.15, 1.0, 2.0, 0, "1.0448"),
  )
  expect Trial(edge, uncertainty, low, high, most).report().count("\n    {pitch}  ") == 1
}

test "a rival is shown at the pitch that best fits its own holes" {
  expect Trial("0 1.6 3.2 4.8 22.9", most: 1).report() == """
    No pitch chosen: 2 pitches can't be told apart at this uncertainty.

    Pitch (mm)   Gauge  Missing  Strays  RMS residual  Chi-square
        1.6385  12.207       10       0        0.0392         8.5
        1.6000  12.500        0       1        0.0000         0.0

    Residuals at 1.6385, 1.6000 mm, from left to right:
    Position  Hole  Residual   Hole  Residual
      0.0000     1   +0.0538      1    0.0000
      1.6000     2   +0.0154      2    0.0000
      3.2000     3   -0.0231      3    0.0000
      4.8000     4   -0.0615      4    0.0000
     22.9000    15   +0.0154  stray   +0.5000

    """
}

test "a rival stays where it was found if its holes fit the best pitch best" {
  expect Trial("0 1.6 3.2 4.8 22.4", 0.04, most: 1).report() == """
    No pitch chosen: 3 pitches can't be told apart at this uncertainty.

    Pitch (mm)   Gauge  Missing  Strays  RMS residual  Chi-square
        1.6593  12.054        0       1        0.0663        11.0
        1.6000  12.500       10       0        0.0000         0.0
        1.5448  12.946        0       1        0.0617         9.5

    Residuals at 1.6593, 1.6000, 1.5448 mm, from left to right:
    Position   Hole  Residual  Hole  Residual   Hole  Residual
      0.0000      1   +0.0889     1    0.0000      1   -0.0828
      1.6000      2   +0.0296     2    0.0000      2   -0.0276
      3.2000      3   -0.0296     3    0.0000      3   +0.0276
      4.8000      4   -0.0889     4    0.0000      4   +0.0828
     22.4000  stray   -0.7407    15    0.0000  stray   +0.6897

    """
}

test "a pitch that's held at an end of the range has the figures that it gets there" {
  expect Trial("0.01 1.19 2.39 3.58 5.96").report() == """
    Pitch         1.2000 ± 0.0078 mm
    Gauge         16.667 ± 0.109 holes in 2 cm
    Holes         5 measured, 1 missing
    RMS residual  0.0162 mm
    Chi-square    1.5

    Warning: this pitch is at an end of the range. A better one may lie outside.

    Position  Hole  Residual
      0.0100     1   +0.0240
      1.1900     2   +0.0040
      2.3900     3   +0.0040
      3.5800     4   -0.0060
      5.9600     6   -0.0260

    """
}

test "the side of the best pitch's own dip ties from half a hole on" {
  expect Trial("0 1.6 3.2 4.8", 0.17).report() == """
    No pitch chosen: 2 pitches can't be told apart at this uncertainty.

    Pitch (mm)   Gauge  Missing  RMS residual  Chi-square
        1.6000  12.500        0        0.0000         0.0
        1.3714  14.583        0        0.2556         9.0

    Residuals at 1.6000, 1.3714 mm, from left to right:
    Position  Hole  Residual  Hole  Residual
      0.0000     1    0.0000     1   -0.3429
      1.6000     2    0.0000     2   -0.1143
      3.2000     3    0.0000     3   +0.1143
      4.8000     4    0.0000     4   +0.3429

    """
}

test "a tie in which no reading is sound has no column of strays" {
  expect Trial("0.03 1.56 3.21 4.85 6.38 7.94 9.62 11.25", 0.003, low: 0.7, most: 2).report() == """
    No pitch chosen: 2 pitches can't be told apart at this uncertainty.

    Pitch (mm)    Gauge  Missing  RMS residual  Chi-square
       1.60190  12.4851        0       0.03816      1294.2
       0.80095  24.9703        7       0.03816      1294.2

    Warning: poor fit. The residuals are larger than the uncertainty explains.
    Look for a stray position, or try a wider range of pitches.
    Setting aside up to 2 wouldn't make it fit.

    Residuals at 1.60190, 0.80095 mm, from left to right:
    Position  Hole  Residual  Hole  Residual
     0.03000     1  +0.03167     1  +0.03167
     1.56000     2  -0.04024     3  -0.04024
     3.21000     3  +0.00786     5  +0.00786
     4.85000     4  +0.04595     7  +0.04595
     6.38000     5  -0.02595     9  -0.02595
     7.94000     6  -0.06786    11  -0.06786
     9.62000     7  +0.01024    13  +0.01024
    11.25000     8  +0.03833    15  +0.03833

    """
}
