import ./crafting { quartered, turned_down }
import ./fold { Fold }
import ./founders { first_album }
import ./grid { Tile }
import ./helpers { NearFold, fold_at, folds_of }

// The lines of step `number`, from the top of the square down.
fn drawn(whole: Paper, number: Int) -> List<Text> {
  marks(whole)
    .filter(mark => mark.step + 1 == number)
    .flat_map(mark => mark.lines().map(line => (line.from().y, "{mark.bend.name} {line.path()}")))
    .sorted()
    .map(it => it.1)
}

test "Pip has four long creases, two zigzags and a short valley" {
  pip = first_album().creatures[5].paper()
  expect drawn(pip, 1) == ["valley M-14 -2L14 -2"]
  expect drawn(pip, 2) == ["mountain M-10 -6L10 -6", "valley M-14 2L14 2"]
  expect drawn(pip, 3) == ["mountain M-10 6L10 6"]
  for zigzag in [4, 5] {
    expect drawn(pip, zigzag).map(line => Text(line.cut(' ').0))
      == ["mountain", "valley", "mountain", "valley"]
  }

  expect drawn(pip, 6).is_empty() and drawn(pip, 7) == ["valley M-2 14L2 14"]
}

test "a fold through two layers is a valley in one, and a mountain in the other" {
  whole = paper.folded(quartered(:over))
  expect drawn(whole, 1) == ["valley M-16 0L16 0"]
  expect drawn(whole, 2) == ["valley M0 -16L0 0", "mountain M0 0L0 16"]
  expect drawn(paper.folded(quartered(:behind)), 1) == ["mountain M-16 0L16 0"]
}

test "a top flap creases only its own layer" {
  expect drawn(paper.folded(turned_down(:flap)), 2) == ["mountain M-12 4L12 4"]
  expect drawn(paper.folded(turned_down(:over)), 2)
    == ["valley M-12 -4L12 -4", "mountain M-12 4L12 4"]
}

// Which way round a tile's corners go. That changes when it's turned over, whatever its layer.
fn winding(tile: Tile) -> Int {
  (tile.white.x - tile.black.x) * (tile.tip.y - tile.black.y)
    - (tile.white.y - tile.black.y) * (tile.tip.x - tile.black.x)
}

fn is_on(line: Run, point: Point) -> Bool {
  (from, to) = (line.from(), line.to())
  (point.x - from.x) * (to.y - from.y) == (point.y - from.y) * (to.x - from.x)
    and (point.x - from.x) * (point.x - to.x) + (point.y - from.y) * (point.y - to.y) <= 0
}

test "each crease is under one line, which is bent as its fold bends it" (near: List<NearFold>) {
  folds = folds_of(near)
  whole = paper.folded(folds)
  stages = List.filled_by(folds.size + 1, count => paper.folded(folds[..count]).scraps)
  lines = marks(whole).flat_map(mark => mark.lines().map(line => (mark.step, mark.bend, line)))
  for seam in seams {
    (one, other) = place_of(seam, square)
    found = lines.filter(it => is_on(it.2, one) and is_on(it.2, other)).map(it => (it.0, it.1))
    bent_in = stages.find_where(
      scraps => scraps[seam.first].tile == scraps[seam.second].tile
    ) else {
      expect found.is_empty()
      continue
    }

    step = bent_in - 1
    showed_face = winding(stages[step][seam.first].tile) == winding(square[seam.first].tile)
    is_valley = showed_face == (folds[step].style != :behind)
    expect found == [(step, if is_valley { Bend.valley } else { Bend.mountain })]
  }
}

fn expect_numbered(folds: [Fold]) {
  whole = paper.folded(folds)
  found = labels(marks(whole))
  expect Set.of(found.map(label => label.at)).size == found.size
  expect not found.any(label => label.at == Point { x: -15, y: -15 })
  for at, step in whole.steps {
    expect found.any(label => label.step == at) == (step.outcome == :made)
  }

  for label in found {
    // This turns the label back, at twice the scale so that it's whole.
    (x, y) = (label.at.x - label.at.y, label.at.x + label.at.y)
    expect whole.steps[label.step].creases.any(seam => {
      (one, other) = place_of(seam, square)
      (one.x + other.x, one.y + other.y) == (x, y)
    })
  }
}

test "each made step is numbered on a crease of its own, clear of the rest" (near: List<NearFold>) {
  expect_numbered(folds_of(near))
}

test "no number covers the word in the top corner" {
  folds = [fold_at(:over, 0, -7, :down_right), fold_at(:over, 0, -7, :down)]
  expect drawn(paper.folded(folds), 2) == ["mountain M0 -16L0 -14", "valley M0 -14L2 -14"]
  expect_numbered(folds)
}
