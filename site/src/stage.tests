import ./helpers { NearFold, fold_at, folds_of }

fn segment_count(creases: [Crease]) -> Int { creases.sum(it => it.path.bytes.count(c => c == 'M')) }

test "a stage has the flap that was just folded, with its crease on both pieces" {
  corner = paper.folded([fold_at(:over, 0, 7, :up)])
  crease = Crease { step: 0, path: "M-2 14L0 14M2 14L0 14" }
  expect Stage(corner, 1).moved
    == [Piece { layer: 1, path: "M0 12L2 14L-2 14Z", creases: [crease] }]
  expect Stage(corner, 1).resting.map(piece => piece.creases) == [[crease]]
  expect Stage(corner, 0).moved.is_empty()
}

test "a fold through two layers leaves two creases on the square" {
  folds = [fold_at(:over, 0, 0, :up), fold_at(:over, 0, 3, :up), fold_at(:over, 0, -7, :down)]
  pattern = crease_pattern(paper.folded(folds))
  expect pattern.map(crease => crease.step) == [0, 2]
  expect pattern[1].path == "M-2 -14L0 -14M2 -14L0 -14M-2 14L0 14M2 14L0 14"
}

test "the pattern draws each bent seam once" (near: List<NearFold>) {
  whole = paper.folded(folds_of(near))
  expect segment_count(crease_pattern(whole))
    == sheet.seams.count(it => whole.scraps[it.first].layer != whole.scraps[it.second].layer)
}

fn is_bent_after(folds: [Fold]) -> List<Bool> {
  scraps = paper.folded(folds).scraps
  sheet.seams.map(it => scraps[it.first].layer != scraps[it.second].layer)
}

test "the pattern credits each crease to the fold that first bent it" (near: List<NearFold>) {
  folds = folds_of(near)
  pattern = crease_pattern(paper.folded(folds))
  for step in 0..folds.size {
    (before, after) = (is_bent_after(folds[..step]), is_bent_after(folds[..step + 1]))
    var path = ""
    for at, seam in sheet.seams {
      (from, to) = sheet.square[seam.first].tile.ends_of(seam.edge)
      if after[at] and not before[at] { path.add("M{from.x} {from.y}L{to.x} {to.y}") }
    }

    expect pattern.filter(it => it.step == step).map(it => it.path).join("") == path
  }
}

test "at every stage, each piece shows all the creases that touch it" (
  near: List<NearFold>,
  cut: u8,
) {
  folds = folds_of(near)
  steps_left = Int(cut) % (folds.size + 1)
  (whole, scraps) = (paper.folded(folds), paper.folded(folds[..steps_left]).scraps)
  var expected = Map<(Int, Int), Text>()
  for step, made in whole.steps {
    for seam in made.creases {
      (from, to) = scraps[seam.second].tile.ends_of(seam.edge)
      for layer in Set.of([scraps[seam.first].layer, scraps[seam.second].layer]) {
        expected.get_or_insert((layer, step), "").add("M{from.x} {from.y}L{to.x} {to.y}")
      }
    }
  }

  shown = Stage(whole, steps_left)
  var found = Map<(Int, Int), Text>()
  for piece in shown.resting + shown.moved {
    for crease in piece.creases { found[(piece.layer, crease.step)] = crease.path }
  }

  expect found == expected
}

test "a swing starts as the mirror image, and ends in place" {
  level = fold_at(:over, 0, 2, :up)
  expect Swing(level, 0.0).transform == "matrix(1 0 0 -1 0 8)" and Swing(level, 0.0).is_reversed
  expect Swing(level, 1.0).transform == "matrix(1 0 0 1 0 0)" and not Swing(level, 1.0).is_reversed
  expect Swing(fold_at(:behind, -3, 0, :down_right), 0.0).transform == "matrix(0 -1 -1 0 -6 -6)"
}

test "the frame follows paper that's folded beyond the square" {
  expect frame(paper.folded([])).view_box() == "-18 -18 36 36"
  expect frame(paper.folded([fold_at(:over, 0, -4, :up)])).view_box() == "-26 -34 52 52"
}
