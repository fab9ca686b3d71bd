import ./circle { wrap }

test "an end hole is lone if its gap is more than half the edge" {
  (offsets, lone) = each<(List<F64>, Int?)>(
    ([0.0, 1.0, 2.0, 3.0, 7.0], 7),
    ([0.0, 1.0, 2.0, 3.0, 6.0], none),
    ([0.0, 4.0, 5.0, 6.0, 7.0], 0),
    ([0.0, 3.0, 4.0, 5.0, 6.0], none),
    ([0.0, 1.0, 3.0], 3),
    ([0.0, 1.0, 9.0, 10.0], none),
    ([0.0, 1.0, 9.0, 9.01], 9),
    ([0.0, 0.01, 9.0, 9.01], none),
  )
  expect lone_place(wrap(offsets, 1.0)) == lone
}

test "the stride is the largest number that divides every gap between three or more holes" {
  (offsets, stride) = each<(List<F64>, Int?)>(
    ([0.0, 2.0, 4.0], 2),
    ([0.0, 4.0, 10.0], 2),
    ([0.0, 6.0, 18.0, 18.01], 6),
    ([0.0, 6.0, 10.0, 15.0], none),
    ([0.0, 2.0, 4.0, 5.0], none),
    ([0.0, 0.01, 4.0, 4.01], none),
  )
  expect largest_stride(wrap(offsets, 1.0)) == stride
}
