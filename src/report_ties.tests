// Tests a tie's report: its tables, whose residuals it has room for, and which rows it lists.
import ./helpers { Trial }
import ./search { Length }
import ./strays { Allowance }

test "a tie shows both pitches and both sets of residuals" {
  expect Trial("0 1.6 4.8", low: 0.7).report() == """
    No pitch chosen: 2 pitches can't be told apart at this uncertainty.

    Pitch (mm)   Gauge  Missing  RMS residual  Chi-square
        1.6000  12.500        1        0.0000         0.0
        0.8000  25.000        4        0.0000         0.0

    Residuals at 1.6000, 0.8000 mm, from left to right:
    Position  Hole  Residual  Hole  Residual
      0.0000     1    0.0000     1    0.0000
      1.6000     2    0.0000     3    0.0000
      4.8000     4    0.0000     7    0.0000

    """
}

test "each tied pitch has its own figures, and one that fits is enough to need no warning" {
  // The noise limit is 14.1, so the wider pitch ties by the margin alone.
  text = Trial("0 1.636 32 33.636", uncertainty: 0.012).report()
  expect text.contains("1.6841  11.876       17        0.0241        16.1\n")
  expect text.contains("1.6001  12.499       18        0.0180         9.0\n")
  expect not text.contains("Warning")
}

test "the side of the best pitch's own dip ties from half a hole on" {
  expect Trial("0 1.6 3.2 4.8", 0.17).report() == """
    No pitch chosen: 2 pitches can't be told apart at this uncertainty.

    Pitch (mm)   Gauge  Missing  RMS residual  Chi-square
        1.6000  12.500        0        0.0000         0.0
        1.3714  14.583        0        0.2556         9.0

    Residuals at 1.6000, 1.3714 mm, from left to right:
    Position  Hole  Residual  Hole  Residual
      0.0000     1    0.0000     1   -0.3429
      1.6000     2    0.0000     2   -0.1143
      3.2000     3    0.0000     3   +0.1143
      4.8000     4    0.0000     4   +0.3429

    """
}

test "a tie counts each pitch's strays" {
  expect Trial("0.02 1.58 3.21 4.79 5.63 6.41 8.02 9.59", low: 0.7, most: 1).report() == """
    No pitch chosen: 2 pitches can't be told apart at this uncertainty.

    Pitch (mm)   Gauge  Missing  Strays  RMS residual  Chi-square
        1.5996  12.503        0       1        0.0148         1.7
        0.8000  24.999        5       0        0.0165         2.4

    Residuals at 1.5996, 0.8000 mm, from left to right:
    Position   Hole  Residual  Hole  Residual
      0.0200      1   +0.0161     1   +0.0140
      1.5800      2   -0.0236     3   -0.0261
      3.2100      3   +0.0068     5   +0.0038
      4.7900      4   -0.0129     7   -0.0162
      5.6300  stray   -0.7725     8   +0.0237
      6.4100      5   +0.0075     9   +0.0037
      8.0200      6   +0.0179    11   +0.0136
      9.5900      7   -0.0118    13   -0.0164

    """
}

test "in a tie, each pitch marks its own strays" {
  expect Trial("0.97 2.62 7.37 12.19 15.81 17.02", most: 1).report() == """
    No pitch chosen: 2 pitches can't be told apart at this uncertainty.

    Pitch (mm)   Gauge  Missing  Strays  RMS residual  Chi-square
        1.6023  12.482        6       1        0.0207         2.4
        1.2008  16.656        8       1        0.0191         2.0

    Residuals at 1.6023, 1.2008 mm, from left to right:
    Position   Hole  Residual   Hole  Residual
      0.9700      1   -0.0137  stray   -0.4256
      2.6200      2   +0.0340      1   +0.0236
      7.3700      5   -0.0231      5   -0.0296
     12.1900      8   -0.0101      9   -0.0128
     15.8100  stray   +0.4052     12   +0.0048
     17.0200     11   +0.0129     13   +0.0140

    """
}

test "a tie in which no reading is sound has no column of strays" {
  expect Trial("0.03 1.56 3.21 4.85 6.38 7.94 9.62 11.25", 0.003, low: 0.7, most: 2).report() == """
    No pitch chosen: 2 pitches can't be told apart at this uncertainty.

    Pitch (mm)    Gauge  Missing  RMS residual  Chi-square
       1.60190  12.4851        0       0.03816      1294.2
       0.80095  24.9703        7       0.03816      1294.2

    Warning: poor fit. The residuals are larger than the uncertainty explains.
    Look for a stray position, or try a wider range of pitches.
    Setting aside up to 2 wouldn't make it fit.

    Residuals at 1.60190, 0.80095 mm, from left to right:
    Position  Hole  Residual  Hole  Residual
     0.03000     1  +0.03167     1  +0.03167
     1.56000     2  -0.04024     3  -0.04024
     3.21000     3  +0.00786     5  +0.00786
     4.85000     4  +0.04595     7  +0.04595
     6.38000     5  -0.02595     9  -0.02595
     7.94000     6  -0.06786    11  -0.06786
     9.62000     7  +0.01024    13  +0.01024
    11.25000     8  +0.03833    15  +0.03833

    """
}

test "a tie of many lists them all, with residuals for the widest four" {
  text = Trial("0 2 4 6", uncertainty: 0.01, low: 0.39).report()
  expect text.contains("5 pitches") and text.contains("0.4000  50.000")
  expect text.contains("Residuals at 2.0000, 1.0000, 0.6667, 0.5000 mm,")
  expect text.lines().all(line => line.size <= 80)
}

test "a long tie leaves no pitch out" {
  text = Trial("0 2 4 6", uncertainty: 0.001, low: 0.099).report()
  expect text.contains("20 pitches")
  for parts in 1..=20 {
    expect text.contains("\n   {(2.0 / F64(parts)).to_fixed(5)}  ")
  }
}

test "a long tie shows the lowest chi-square's residuals in place of the fourth's" {
  expect Trial("0 1.6 32 33.6", uncertainty: 0.12, low: 1.4).report() == """
    No pitch chosen: 8 pitches can't be told apart at this uncertainty.

    Pitch (mm)   Gauge  Missing  RMS residual  Chi-square
        1.9984  10.008       14        0.1996        11.1
        1.8814  10.630       15        0.1409         5.5
        1.7772  11.253       16        0.0888         2.2
        1.6840  11.877       17        0.0420         0.5
        1.6000  12.500       18        0.0000         0.0
        1.5240  13.124       19        0.0381         0.4
        1.4548  13.747       20        0.0727         1.5
        1.4000  14.286       21        0.1414         5.6

    Residuals at 1.9984, 1.8814, 1.7772, 1.6000 mm, from left to right:
    Position  Hole  Residual  Hole  Residual  Hole  Residual  Hole  Residual
      0.0000     1   +0.1868     1   +0.1324     1   +0.0837     1    0.0000
      1.6000     2   -0.2117     2   -0.1490     2   -0.0935     2    0.0000
     32.0000    17   +0.2117    18   +0.1490    19   +0.0935    21    0.0000
     33.6000    18   -0.1868    19   -0.1324    20   -0.0837    22    0.0000

    """
}

test "of chi-squares that print the same, the widest pitch's counts as the lowest" {
  expect Trial("0 1.61 3.19 4.8 12.8", uncertainty: 0.005, low: 0.3).report() == """
    No pitch chosen: 5 pitches can't be told apart at this uncertainty.

    Pitch (mm)    Gauge  Missing  RMS residual  Chi-square
       1.59974  12.5020        4       0.00628         7.9
       0.79987  25.0040       12       0.00628         7.9
       0.53325  37.5060       20       0.00628         7.9
       0.39994  50.0081       28       0.00628         7.9
       0.31995  62.5101       36       0.00628         7.9

    Residuals at 1.59974, 0.79987, 0.53325, 0.39994 mm, from left to right:
    Position  Hole  Residual  Hole  Residual  Hole  Residual  Hole  Residual
     0.00000     1  -0.00072     1  -0.00072     1  -0.00072     1  -0.00072
     1.61000     2  +0.00954     3  +0.00954     4  +0.00954     5  +0.00954
     3.19000     3  -0.01021     5  -0.01021     7  -0.01021     9  -0.01021
     4.80000     4  +0.00005     7  +0.00005    10  +0.00005    13  +0.00005
    12.80000     9  +0.00134    17  +0.00134    25  +0.00134    33  +0.00134

    """
}

test "the lowest chi-square's residuals are shown once, whichever row it's in" {
  (high, pitches) = each(
    (1.8, "1.7772, 1.6840, 1.6000, 1.5240"),
    (1.9, "1.8814, 1.7772, 1.6840, 1.6000"),
    (2.2, "1.9984, 1.8814, 1.7772, 1.6000"),
  )
  expect Trial("0 1.6 32 33.6", 0.12, 1.4, high).report().contains("Residuals at {pitches} mm,")
}

test "a pitch at an end of the range is listed once" {
  expect Trial("0.05 1.95 3.9", 0.1, low: 0.7).report() == """
    No pitch chosen: 3 pitches can't be told apart at this uncertainty.

    Pitch (mm)   Gauge  Missing  RMS residual  Chi-square
        1.9250  10.390        0        0.0118         0.0
        0.9625  20.779        2        0.0118         0.0
        0.7000  28.571        4        0.1434         6.2

    Residuals at 1.9250, 0.9625, 0.7000 mm, from left to right:
    Position  Hole  Residual  Hole  Residual  Hole  Residual
      0.0500     1   +0.0083     1   +0.0083     1   +0.1833
      1.9500     2   -0.0167     3   -0.0167     4   -0.0167
      3.9000     3   +0.0083     5   +0.0083     7   -0.1667

    """
}

test "with strays, one pitch measured a little differently is listed once" {
  edge = "1.61 3.17 9.58 14.42 16.00 17.59 19.21 22.40"
  expect Trial(edge, 0.02, 1.0, 4.0, most: 3).report() == """
    No pitch chosen: 3 pitches can't be told apart at this uncertainty.

    Pitch (mm)   Gauge  Missing  Strays  RMS residual  Chi-square
        3.2063   6.238        2       3        0.0057         0.4
        1.6012  12.491        6       0        0.0147         4.3
        1.0688  18.713       14       3        0.0057         0.4

    Residuals at 3.2063, 1.6012, 1.0688 mm, from left to right:
    Position   Hole  Residual  Hole  Residual   Hole  Residual
      1.6100  stray   -1.5606     1   +0.0209  stray   -0.4918
      3.1700      1   -0.0006     2   -0.0203      1   -0.0006
      9.5800      3   -0.0032     6   -0.0150      7   -0.0032
     14.4200  stray   -1.5758     9   +0.0215  stray   -0.5070
     16.0000      5   +0.0042    10   +0.0003     13   +0.0042
     17.5900  stray   +1.5942    11   -0.0109  stray   +0.5255
     19.2100      6   +0.0079    12   +0.0079     16   +0.0079
     22.4000      7   -0.0084    14   -0.0044     19   -0.0084

    """
}

test "a dip that lies across the border of two zones is listed once" {
  (edge, uncertainty, low, high, most, pitch) = each<(
    Text,
    Length,
    Length,
    Length,
    Allowance,
    Text,
  )>(
    ("4.5 9.0 10.5 15.0 18.0 21.0", 0.02, 1.0, 2.5, 2, "1.0000"),
    ("1.0 3.6 7.3 9.1 11.0 14.7 16.2 18.0 20.3 21.7 23.7", 0.15, 1.2, 2.2, 0, "1.7786"),
    ("1.4 3.3 4.7 6.3 7.7 9.2 10.7 13.7 15.3 17.0 19.0", 0.15, 1.0, 2.0, 0, "1.0448"),
  )
  expect Trial(edge, uncertainty, low, high, most).report().count("\n    {pitch}  ") == 1
}

test "a rival is shown at the pitch that best fits its own holes" {
  expect Trial("0 1.6 3.2 4.8 22.9", most: 1).report() == """
    No pitch chosen: 2 pitches can't be told apart at this uncertainty.

    Pitch (mm)   Gauge  Missing  Strays  RMS residual  Chi-square
        1.6385  12.207       10       0        0.0392         8.5
        1.6000  12.500        0       1        0.0000         0.0

    Residuals at 1.6385, 1.6000 mm, from left to right:
    Position  Hole  Residual   Hole  Residual
      0.0000     1   +0.0538      1    0.0000
      1.6000     2   +0.0154      2    0.0000
      3.2000     3   -0.0231      3    0.0000
      4.8000     4   -0.0615      4    0.0000
     22.9000    15   +0.0154  stray   +0.5000

    """
}

test "a rival stays where it was found if its holes fit the best pitch best" {
  expect Trial("0 1.6 3.2 4.8 22.4", 0.04, most: 1).report() == """
    No pitch chosen: 3 pitches can't be told apart at this uncertainty.

    Pitch (mm)   Gauge  Missing  Strays  RMS residual  Chi-square
        1.6593  12.054        0       1        0.0663        11.0
        1.6000  12.500       10       0        0.0000         0.0
        1.5448  12.946        0       1        0.0617         9.5

    Residuals at 1.6593, 1.6000, 1.5448 mm, from left to right:
    Position   Hole  Residual  Hole  Residual   Hole  Residual
      0.0000      1   +0.0889     1    0.0000      1   -0.0828
      1.6000      2   +0.0296     2    0.0000      2   -0.0276
      3.2000      3   -0.0296     3    0.0000      3   +0.0276
      4.8000      4   -0.0889     4    0.0000      4   +0.0828
     22.4000  stray   -0.7407    15    0.0000  stray   +0.6897

    """
}
