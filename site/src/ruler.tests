test "an edge of the square is as long as the side that was picked" {
  edge = Length { doubled_square: 2 * (16 * 16 + 16 * 16) }
  expect Side.all.map(side => edge.millimeters(side)) == [120, 150, 180]
}

test "its diagonal is longer by the root of two" {
  expect Side.all.map(side => Length.of_units(32).millimeters(side)) == [170, 212, 255]
}

test "half a millimeter rounds up" {
  // This is a quarter of an edge, which is 37.5 mm.
  expect Length { doubled_square: 64 }.millimeters(:medium) == 38
}
