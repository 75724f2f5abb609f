import ./grid { Point }
import ./helpers { NearFold, fold_at, folds_of }

fn drag(x: F64, y: F64, to_x: F64, to_y: F64) -> Aim? {
  aim_between(Vector { x, y }, Vector { x: to_x, y: to_y })
}

test "a drag folds on the line halfway along it" {
  expect drag(0.0, 16.0, 0.4, -15.5) == :along(Line { column: 0, row: 0, toward: :up })
  expect drag(-16.0, 0.0, -4.0, 1.0) == :along(Line { column: -5, row: 0, toward: :right })
  expect drag(-13.0, -2.0, -5.0, 5.0) == :along(Line { column: -5, row: 1, toward: :down_right })
  expect drag(500.0, 0.0, 400.0, 0.0) == :out_of_reach
  expect drag(-26.0, -2.0, -22.0, 2.0) == :along(Line { column: -8, row: -4, toward: :down_right })
  expect drag(3.0, 3.0, 3.5, 3.5) is none
}

test "a fold and its twin are undone together" {
  var draft = Draft()
  (nose, arm) = (fold_at(:over, 0, -6, :down), fold_at(:over, -5, 0, :right))
  expect draft.add(nose, true) == :made and draft.add(arm, true) == :made
  expect draft.folds() == [nose, arm, fold_at(:over, 5, 0, :left)]
  draft.undo()
  expect draft.folds() == [nose]
}

test "a twin that would miss is left out" {
  var draft = Draft()
  half = fold_at(:over, 0, 0, :right)
  expect draft.add(half, true) == :made and draft.add(half, true) == :missed
  expect draft.folds() == [half]
}

test "the twelfth fold has no room for a twin" {
  var draft = Draft()
  for row in [7, 6, 5, 4, 3, -7, -6, -5, -4, -3] {
    expect draft.add(fold_at(:over, 0, row, if row > 0 { :up } else { :down }), true) == :made
  }

  expect draft.add(fold_at(:over, -7, 0, :right), false) == :made
  expect draft.add(fold_at(:over, -6, 0, :right), true) == :made
  expect draft.is_full() and draft.folds().size == 12
}

test "a draft has only folds that can be made" (near: List<NearFold>) {
  var draft = Draft()
  for next in folds_of(near) {
    if not draft.is_full() { _ = draft.add(next, true) }
  }

  expect paper.folded(draft.folds()).steps.all(step => step.outcome == :made)
}

type OnMat = Int where -40 <= it <= 40

test "a drag's fold passes within half a cell of its middle" (
  x: OnMat,
  y: OnMat,
  to_x: OnMat,
  to_y: OnMat,
) {
  aim = drag(F64(x), F64(y), F64(to_x), F64(to_y))
  expect (aim is none) == ((to_x - x).abs() <= 1 and (to_y - y).abs() <= 1)
  if (x + to_x).abs() <= 32 and (y + to_y).abs() <= 32 { expect aim != :out_of_reach }
  some(:along(line)) = aim else return
  (from, to) = (line.side_of(Point { x, y }), line.side_of(Point { x: to_x, y: to_y }))
  expect from < to and (from + to).abs() <= 2
}
