import ./helpers { Trial }

fn Input.finding(self, strays: Int) -> Finding { best_reading(self, surveys(self, strays)[strays]) }

test "a nick is set aside, and the fit is that of the other positions" {
  input = Trial("10.02 11.58 13.21 16.43 17.98 20.31 22.81 24.38 26.01").input()
  expect input.finding(0) is :unsound
  :sound(best) = input.finding(1) else panic("nothing fits")
  deleted = Trial("10.02 11.58 13.21 16.43 17.98 22.81 24.38 26.01")
  expect best.fit.aside == [5] and deleted.estimate() == :chosen(Fit { ..best.fit, aside: [] })
}

test "a stray's residual is from the nearest ideal hole, even before the first" {
  input = Trial("-2.1 0 1.6 3.2 3.9 4.8 6.4").input()
  :sound(best) = input.finding(2) else panic("nothing fits")
  expect best.fit.aside.map(index => (index, stray_residual(input, best.fit, index).round_to(9)))
    == [(0, -0.5), (4, 0.7)]
}

test "a reading has the noise limit of its kept positions" {
  // Their chi-square is 15.0. The limit is 14.1 for four positions, and 16.5 for five.
  expect Trial("0.058 1.542 2.4 3.142 4.858").input().finding(1) is :unsound
  expect Trial("0.056 1.544 2.4 3.144 4.856").input().finding(1) is :sound(_)
}

test "kept positions that are all one hole give no pitch" {
  expect Trial("5 5.01 5.02 5.03 5.6").input().finding(1) is :one_hole
}
