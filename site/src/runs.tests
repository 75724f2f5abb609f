fn paths(ends: [(Int, Int, Int, Int)]) -> List<Text> {
  spans = ends.map(it => Span((Point { x: it.0, y: it.1 }, Point { x: it.2, y: it.3 })))
  joined(spans).map(run => run.path()).sorted()
}

test "spans that lie end to end are joined, in whatever order and direction they come" {
  expect paths([(4, 0, 2, 0), (-2, 0, 0, 0), (0, 0, 2, 0)]) == ["M-2 0L4 0"]
  expect paths([(0, 2, 1, 1), (2, 0, 1, 1)]) == ["M2 0L0 2"]
  expect paths([]).is_empty()
}

test "a gap or a corner ends a run" {
  expect paths([(0, 0, 2, 0), (4, 0, 6, 0)]) == ["M0 0L2 0", "M4 0L6 0"]
  expect paths([(0, 0, 1, 1), (1, 1, 0, 2)]) == ["M0 0L1 1", "M1 1L0 2"]
}

test "lines that cross or lie side by side stay whole" {
  expect paths([(0, 0, 1, 1), (2, 0, 1, 1), (1, 1, 2, 2), (1, 1, 0, 2)]) == ["M0 0L2 2", "M2 0L0 2"]
  expect paths([(0, 0, 0, 2), (2, 0, 2, 2), (0, 2, 0, 4), (2, 2, 2, 4)]) == ["M0 0L0 4", "M2 0L2 4"]
}
