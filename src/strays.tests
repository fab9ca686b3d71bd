import ./helpers { Trial }

// Returns each pitch that the user would see, to the micrometer, and the indexes of its strays.
fn readings(trial: Trial) -> List<(F64, List<Int>)> {
  trial.shown().map(fit => (fit.pitch.round_to(3), fit.aside))
}

test "no more are set aside than it takes" {
  expect readings(Trial("0 1.6 3.2 4.8 6.4 8 9.6 11.2", most: each(1, 2, 3))) == [(1.6, [])]
  expect readings(Trial("0 1.6 3.2 4.8 5.3 6.4 8 9.6", most: each(1, 2, 3))) == [(1.6, [4])]
}

test "a repeated false position counts each time" {
  edge = "0 1.6 3.2 4.8 5.3 5.3 6.4 8 9.6"
  expect Trial(edge, most: 1).estimate() == Trial(edge, most: 0).estimate()
  expect readings(Trial(edge, most: 2)) == [(1.6, [4, 5])]
}

test "a nick that only the half explains doesn't get the half chosen" {
  edge = "0 1.6 3.2 4.8 5.6 6.4 8 9.6"
  expect readings(Trial(edge, low: 0.7, most: 0)) == [(0.8, [])]
  expect readings(Trial(edge, low: 0.7, most: 1)) == [(1.6, [4]), (0.8, [])]
}

test "a pitch ties with its half, with the same stray set aside" {
  result = readings(Trial("0 1.6 3.2 4.8 5.2 6.4 8 9.6", low: 0.8, most: 1))
  expect result == [(1.6, [4]), (0.8, [4])]
}

test "a nearer pitch ties if it sets aside as many, even if they're others" {
  // Either of the last two may be the hole, and each pulls the pitch its own way.
  result = readings(Trial("0 1.6 3.2 4.8 15.85 16.15", low: 1.56, high: 1.64, most: 1))
  expect result == [(1.616, [4]), (1.584, [5])]
}

test "a nearer pitch doesn't tie by setting aside more" {
  result = readings(Trial("0 1.6 3.2 4.8 16.35", low: 1.59, high: 1.66, most: 1))
  expect result == [(1.638, [])]
}

test "if no reading is sound, the estimate is the one without strays" {
  edge = each("0 1.6 2.1 3.2 4.8 6.4 7 8 9.6", "5 5.2 5.3 5.4 5.5")
  expect Trial(edge, most: 1).estimate() == estimate(Trial(edge).input())
}

test "it takes four positions more than may be set aside" {
  most: Allowance = each(1, 2, 3)
  holes = ["0", "1.6", "3.2", "4.8", "6.4", "8", "9.6"]
  expect Trial(holes[..each(0, 1, most + 3)].join(" "), most: most).estimate()
    == :unusable(:too_few_to_keep)
  expect Trial(holes[..most + 4].join(" "), most: most).estimate() is not :unusable(_)
}

test "one hole and too long an edge are refused, as they are without strays" {
  expect Trial(each("5 5 5 5 5", "5 5.01 5.02 5.03 5.6"), most: 1).estimate()
    == :unusable(:one_hole)
  far_end = each("120001", "1000000000000")
  expect Trial("-{far_end} 0 1.6 3.2 {far_end}", most: 1).estimate() == :unusable(:too_long)
}

test "the best reading is the lowest of its kept positions' tie, whichever that tie names" {
  edge = "8.872 3.558 1.782 14.083 5.298 7.055 5.288"
  fits = Trial(edge, 0.05, low: 0.7, most: 1).shown()
  expect fits.map(fit => (fit.pitch.round_to(4), fit.aside.size))
    == [(1.7589, 0), (0.9121, 1), (0.8795, 0)]
}
