import ./helpers { Trial }

fn rounded(gauge: F64) -> Text { value_text(nearest_quarters(gauge)) }

test "a value is its whole number, followed directly by any fraction" {
  expect [14.0, 11.75, 12.5, 13.25, 1.0, 1.25, 100.0].map(rounded)
    == ["14", "11¾", "12½", "13¼", "1", "1¼", "100"]
  expect [11.87, 11.88, 12.12, 12.13].map(rounded) == ["11¾", "12", "12", "12¼"]
}

test "a value under 1 is the fraction alone, and one that rounds to 0 or less is 0" {
  expect [0.25, 0.5, 0.75, 0.87, 0.88].map(rounded) == ["¼", "½", "¾", "¾", "1"]
  expect rounded(each(0.12, 0.0, -0.0, -0.1, -0.125, -0.25, -3.5, -1e20)) == "0"
}

test "an exact middle goes up, and anything under it goes down" {
  below = each(0..100)
  middle = (F64(below) + 0.5) / 4.0
  expect nearest_quarters(middle) == F64(below + 1)
  expect nearest_quarters(middle.nextafter(0.0)) == F64(below)
}

test "one value is given if two standard errors each way round to the same quarter" {
  expect Trial("10.02 11.58 13.21 16.43 17.98 22.81 24.38 26.01").catalog_line() == "perf 12½\n"
  expect Trial("2.01 3.69 5.42 7.1 10.52 12.2 13.93 17.31 19.03 20.72").catalog_line()
    == "perf 11¾\n"
}

test "both are given if they differ, the lower first" {
  expect Trial("0.02 1.58 3.23 6.39").catalog_line() == "perf 12¼ to 12¾\n"
  expect Trial("0.01 1.51 3.06 4.56 7.63 9.13 10.68 13.71 15.25 16.76").catalog_line()
    == "perf 13 to 13¼\n"
}

test "the line ends with the count of strays, if there are any" {
  nicked = "10.02 11.58 13.21 16.43 17.98 20.31 22.81 24.38 26.01"
  expect Trial(nicked, most: each(1, 2)).catalog_line() == "perf 12½, 1 set aside\n"
  expect Trial("{nicked} 14.1", most: 2).catalog_line() == "perf 12½, 2 set aside\n"
  expect Trial("5.01 6.42 7.88 9.27 10.73 13.59 14.98 16.44 17.87 19.27 22.16", most: 2)
      .catalog_line()
    == "perf 14\n"
}

// Two holes that are each measured twice have a pitch error of just the uncertainty. So at a pitch
// of 2, two standard errors of the gauge are ten times the uncertainty.
test "the error isn't rounded for print, and an end that's an exact middle goes up" {
  // printed as ± 0.063
  expect Trial("0 0 2 2", uncertainty: 0.012499).catalog_line() == "perf 10\n"
  expect Trial("0 0 2 2", uncertainty: 0.0125).catalog_line() == "perf 10 to 10¼\n"
  expect Trial("0 0 2 2", uncertainty: 0.012501).catalog_line() == "perf 9¾ to 10¼\n"
}

test "an exact middle goes up wherever the search's steps fall" {
  (low, high) = (each(1.11, 1.15, 1.2), each(2.1, 2.19, 2.2))
  expect Trial("0 0 2 2", 0.0125, low, high).catalog_line() == "perf 10 to 10¼\n"
  expect Trial("0 0 1.6 1.6", 0.008, low, high).catalog_line() == "perf 12½ to 12¾\n"
  expect Trial("0 0 1.6 1.6", 0.04, low, high).catalog_line() == "perf 12 to 13¼\n"
  expect Trial("0 0 1.5 1.5", 0.01171875, low, high).catalog_line() == "perf 13¼ to 13½\n"
}

test "the room for rounding doesn't carry both ends past a gauge that's just under a middle" {
  expect bounds(12.375 - 1e-12, 1e-13) == (49.0, 49.0)
}

test "the smallest and the largest figures that the options allow" {
  expect Trial("0 1000000", 0.000001, 1_000_000.0, 1_000_000.0).catalog_line() == "perf 0\n"
  expect Trial("0 160 320", 0.000001, 160.0, 160.0).catalog_line() == "perf 0 to ¼\n"
  expect Trial("0 0.000001", 1_000_000.0, 0.000001, 0.000001).catalog_line()
    == "perf 0 to 56568542494943797248\n"
}
