// Tests each of a report's warnings, and then their order.
import ./helpers { Trial }

test "a poor fit gets a warning, whether or not it's tied" {
  stray = "0 1.6 3.2 4.9 6.4 8 9.6"
  expect Trial(stray, uncertainty: 0.01).report().contains("Warning: poor fit")
  tie = Trial(stray, uncertainty: 0.01, low: 0.7).report()
  expect tie.contains("No pitch chosen") and tie.contains("Warning: poor fit")
}

test "a poor fit says that setting aside wouldn't help" {
  expect Trial("0.02 1.58 2.13 3.21 4.79 6.41 7.02 8.02 9.59", most: 1).report() == """
    Pitch         1.5903 ± 0.0053 mm
    Gauge         12.576 ± 0.042 holes in 2 cm
    Holes         7 measured, 0 missing
    RMS residual  0.2384 mm
    Chi-square    568.5

    Warning: poor fit. The residuals are larger than the uncertainty explains.
    Look for a stray position, or try a wider range of pitches.
    Setting aside up to 1 wouldn't make it fit.

    Position  Hole  Residual
      0.0200     1   -0.1381
      1.5800     2   -0.1684
      2.1300     2   +0.3816
      3.2100     3   -0.1286
      4.7900     4   -0.1389
      6.4100     5   -0.1092
      7.0200     5   +0.5008
      8.0200     6   -0.0895
      9.5900     7   -0.1097

    """
}

test "a tie in which no reading is sound only gains the warning's last line" {
  edge = "0.03 1.56 3.21 4.85 6.38 7.94 9.62 11.25"
  (plain, end) = (Trial(edge, 0.003, low: 0.7).report(), "a wider range of pitches.\n")
  expect plain.starts_with("No pitch chosen") and plain.contains(end)
  expect Trial(edge, 0.003, low: 0.7, most: 2).report()
    == plain.replace(end, "{end}Setting aside up to 2 wouldn't make it fit.\n")
}

test "a pitch at an end of the range gets a warning" {
  expect Trial(each("0 1.19 2.38 3.57", "0 2.21 4.42 6.63"))
    .report()
    .contains("at an end of the range")
}

test "a pitch that's held at an end of the range has the figures that it gets there" {
  expect Trial("0.01 1.19 2.39 3.58 5.96").report() == """
    Pitch         1.2000 ± 0.0078 mm
    Gauge         16.667 ± 0.109 holes in 2 cm
    Holes         5 measured, 1 missing
    RMS residual  0.0162 mm
    Chi-square    1.5

    Warning: this pitch is at an end of the range. A better one may lie outside.

    Position  Hole  Residual
      0.0100     1   +0.0240
      1.1900     2   +0.0040
      2.3900     3   +0.0040
      3.5800     4   -0.0060
      5.9600     6   -0.0260

    """
}

test "a stamp that's coarser than the range gets a warning of its own pitch" {
  expect Trial("0 2.86 5.71 8.57 11.43 14.29 17.14 20").report() == """
    Pitch         1.4286 ± 0.0024 mm
    Gauge         14.000 ± 0.023 holes in 2 cm
    Holes         8 measured, 7 missing
    RMS residual  0.0027 mm
    Chi-square    0.1

    Warning: the measured holes are all a multiple of 2 holes apart.
    A pitch of 2.8571 mm, which is outside the range, fits as well.

    Position  Hole  Residual
      0.0000     1    0.0000
      2.8600     3   +0.0029
      5.7100     5   -0.0043
      8.5700     7   -0.0014
     11.4300     9   +0.0014
     14.2900    11   +0.0043
     17.1400    13   -0.0029
     20.0000    15    0.0000

    """
}

test "a last hole that's alone beyond a tear gets a warning" {
  expect Trial("0 1.6 3.2 4.8 22.9").report() == """
    Pitch         1.6385 ± 0.0027 mm
    Gauge         12.207 ± 0.020 holes in 2 cm
    Holes         5 measured, 10 missing
    RMS residual  0.0392 mm
    Chi-square    8.5

    Warning: this pitch rests on hole 15, which stands alone beyond a long gap.
    If it isn't a true hole, the pitch may be wrong.

    Position  Hole  Residual
      0.0000     1   +0.0538
      1.6000     2   +0.0154
      3.2000     3   -0.0231
      4.8000     4   -0.0615
     22.9000    15   +0.0154

    """
}

test "a first hole may be lone, even if it was measured twice" {
  expect Trial("17.61 3.19 14.38 3.22 16.02 19.2").report() == """
    Pitch         1.6000 ± 0.0030 mm
    Gauge         12.500 ± 0.024 holes in 2 cm
    Holes         5 measured, 6 missing
    RMS residual  0.0149 mm
    Chi-square    1.5

    Warning: this pitch rests on hole 1, which stands alone beyond a long gap.
    If it isn't a true hole, the pitch may be wrong.

    Position  Hole  Residual
      3.1900     1   -0.0135
      3.2200     1   +0.0165
     14.3800     8   -0.0233
     16.0200     9   +0.0167
     17.6100    10   +0.0068
     19.2000    11   -0.0032

    """
}

test "a gap of just half the edge leaves no hole lone" {
  expect Trial("0 1.61 3.19 4.8 9.61").report() == """
    Pitch         1.6012 ± 0.0066 mm
    Gauge         12.490 ± 0.051 holes in 2 cm
    Holes         5 measured, 2 missing
    RMS residual  0.0070 mm
    Chi-square    0.3

    Position  Hole  Residual
      0.0000     1   +0.0009
      1.6100     2   +0.0097
      3.1900     3   -0.0115
      4.8000     4   -0.0027
      9.6100     7   +0.0036

    """
}

test "neither of two holes is lone" {
  expect Trial("0 4.8", low: 1.5, high: 1.7).report() == """
    Pitch         1.6000 ± 0.0142 mm
    Gauge         12.500 ± 0.111 holes in 2 cm
    Holes         2 measured, 2 missing
    RMS residual  0.0000 mm
    Chi-square    0.0

    Position  Hole  Residual
      0.0000     1    0.0000
      4.8000     4    0.0000

    """
}

test "a lone hole goes by the kept positions" {
  edge = "0.01 1.58 3.22 4.81 6.39 11.83 17.6 18.22"
  expect Trial(edge, low: 1.5, high: 1.7, most: 2).report() == """
    Pitch         1.5997 ± 0.0035 mm
    Gauge         12.503 ± 0.027 holes in 2 cm
    Holes         6 measured, 6 missing
    Strays        2 set aside
    RMS residual  0.0134 mm
    Chi-square    1.2

    Warning: this pitch rests on hole 12, which stands alone beyond a long gap.
    If it isn't a true hole, the pitch may be wrong.

    Position   Hole  Residual
      0.0100      1   +0.0072
      1.5800      2   -0.0225
      3.2200      3   +0.0178
      4.8100      4   +0.0082
      6.3900      5   -0.0115
     11.8300  stray   +0.6295
     17.6000     12   +0.0008
     18.2200  stray   +0.6208

    """
}

test "the warning of a wider pitch follows those of a poor fit and of an end of the range" {
  expect Trial("0 3.2 6.4 9.6", 0.003, low: 1.5, high: 1.59).report().contains("""
    Look for a stray position, or try a wider range of pitches.

    Warning: this pitch is at an end of the range. A better one may lie outside.

    Warning: the measured holes are all a multiple of 2 holes apart.
    A pitch of 3.18000 mm, which is outside the range, fits as well.

    Position
    """)
}

test "the warning of a wider pitch comes before that of a lone hole" {
  expect Trial("0 4.81 9.58 28.81", low: 1.5, high: 1.7).report() == """
    Pitch         1.6005 ± 0.0022 mm
    Gauge         12.496 ± 0.018 holes in 2 cm
    Holes         4 measured, 15 missing
    RMS residual  0.0118 mm
    Chi-square    0.6

    Warning: the measured holes are all a multiple of 3 holes apart.
    A pitch of 4.8014 mm, which is outside the range, fits as well.

    Warning: this pitch rests on hole 19, which stands alone beyond a long gap.
    If it isn't a true hole, the pitch may be wrong.

    Position  Hole  Residual
      0.0000     1   +0.0033
      4.8100     4   +0.0118
      9.5800     7   -0.0196
     28.8100    19   +0.0046

    """
}

test "the warning of a lone hole comes after the others" {
  expect Trial("0 1.6 3.2 4.8 11.2", low: 1.5, high: 1.57).report() == """
    Pitch         1.5700 ± 0.0056 mm
    Gauge         12.739 ± 0.046 holes in 2 cm
    Holes         5 measured, 3 missing
    RMS residual  0.0725 mm
    Chi-square    29.2

    Warning: poor fit. The residuals are larger than the uncertainty explains.
    Look for a stray position, or try a wider range of pitches.

    Warning: this pitch is at an end of the range. A better one may lie outside.

    Warning: this pitch rests on hole 8, which stands alone beyond a long gap.
    If it isn't a true hole, the pitch may be wrong.

    Position  Hole  Residual
      0.0000     1   -0.0780
      1.6000     2   -0.0480
      3.2000     3   -0.0180
      4.8000     4   +0.0120
     11.2000     8   +0.1320

    """
}
