test "a path has a point as it is, and any other place to two decimals" {
  expect through([Point { x: -2, y: 14 }, Point { x: 0, y: 14 }]) == "M-2 14L0 14"
  expect polygon([Vector { x: 1.256, y: 2.0 }, Vector { x: -3.5 }, Vector { y: 1.0 }])
    == "M1.26 2L-3.5 0L0 1Z"
}

test "a number that rounds to zero has no sign" {
  expect Vector { x: -0.001, y: -0.0 }.spelled() == "0 0"
}
