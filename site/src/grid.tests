test "a reflection keeps the line still, and sends other points to the far side" (
  line: Line,
  x: i8,
  y: i8,
) {
  point = Point { x: Int(x), y: Int(y) }
  image = line.reflect(point)
  expect line.reflect(image) == point
  expect line.side_of(image) == -line.side_of(point)
  expect (image == point) == (line.side_of(point) == 0)
}

test "paper travels the way that its line is heading" (line: Line) {
  (anchor, heading) = (line.anchor(), line.toward)
  behind = Point { x: anchor.x - heading.dx, y: anchor.y - heading.dy }
  expect line.side_of(behind) < 0
  expect line.reflect(behind) == Point { x: anchor.x + heading.dx, y: anchor.y + heading.dy }
}

test "a mirror swaps left and right, and nothing else" (heading: Heading) {
  expect (heading.mirrored().dx, heading.mirrored().dy) == (-heading.dx, heading.dy)
}
