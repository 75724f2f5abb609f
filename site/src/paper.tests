import ./fold { Style }
import ./grid { Heading, Point, Tile }
import ./helpers { NearFold, folds_of, fold_at, tight_roll }

fn outcomes(folds: [Fold]) -> List<Outcome> { folded(folds).steps.map(step => step.outcome) }
fn footprint(paper: Paper) -> Int { Set.of(paper.scraps.map(scrap => scrap.tile)).size }
fn count_on(paper: Paper, layer: Int) -> Int { paper.scraps.count(scrap => scrap.layer == layer) }

test "folding in half lays the bottom corner on the top one" {
  paper = folded([fold_at(:over, 0, 0, :up)])
  expect footprint(paper) == 256
  expect paper.scraps.all(scrap => scrap.tile.tip.y < 0)
  expect (count_on(paper, 0), count_on(paper, 1)) == (256, 256)
  expect paper.steps[0].creases.size == 16
}

test "a fold behind puts the paper underneath" {
  // The corner that's folded is 8 wide and 4 high.
  paper = folded([fold_at(:behind, 0, 6, :up)])
  expect (count_on(paper, -1), count_on(paper, 0)) == (16, 496)
}

test "a fold misses if the paper is all on one side of it" {
  half = fold_at(:over, 0, 0, :up)
  expect outcomes([half, fold_at(:over, 0, 2, :up)]) == [:made, :missed]
  expect outcomes([half, fold_at(:over, 0, 2, :down)]) == [:made, :missed]
  expect outcomes([half, half, fold_at(:flap, 0, 0, :down)]) == [:made, :missed, :missed]
  expect outcomes([fold_at(:over, 8, 0, :left)]) == [:missed]
  for style in Style.all {
    // The first line runs along an edge of the square, and the second is just inside it.
    for toward in [Heading.down_right, :up_left] {
      expect outcomes([fold_at(style, -4, -4, toward)]) == [:missed]
      expect outcomes([fold_at(style, -4, -3, toward)]) == [:made]
    }
  }
}

test "six layers can be folded at once, but not seven" {
  rolls = tight_roll()
  across = fold_at(:over, 0, 0, :left)
  expect outcomes(rolls[..5] + [across]) == List.filled(6, Outcome.made)
  expect outcomes(rolls + [across]) == List.filled(6, Outcome.made) + [Outcome.too_thick]
}

test "the folds after a skipped one are still made" {
  (first, last) = (fold_at(:over, 0, 0, :up), fold_at(:over, 0, 0, :left))
  expect folded([first, fold_at(:over, 0, 5, :up), last]).scraps == folded([first, last]).scraps
}

test "a flap fold leaves the layer under it alone" {
  half = fold_at(:over, 0, 0, :up)
  expect count_on(folded([half, fold_at(:flap, 0, -6, :down)]), 0) == 256
  expect count_on(folded([half, fold_at(:over, 0, -6, :down)]), 0) == 240
}

test "a flap takes along the paper that it's joined to" {
  half = fold_at(:over, 0, 0, :up)
  expect folded([half, fold_at(:flap, -5, -1, :right)]).scraps
    == folded([half, fold_at(:over, -5, -1, :right)]).scraps
}

test "of two flaps on one line, the one by the anchor is folded" {
  corners = [fold_at(:over, -5, 0, :right), fold_at(:over, 5, 0, :left)]
  back_out = fold_at(:flap, -4, 0, :left)
  expect count_on(folded(corners + [back_out]), 0) == count_on(folded(corners), 0)
  expect count_on(folded(corners + [back_out]), 3) == count_on(folded(corners), 3)
  expect count_on(folded(corners + [back_out]), 1) == 36 - 16
}

test "a flap never passes through the paper that lies on it" (near: List<NearFold>) {
  var paper = Paper()
  for next in folds_of(near) {
    is_lifted = next.lifts(paper.scraps)
    var lowest_lifted = Map<Tile, Int>()
    for i, scrap in paper.scraps {
      if is_lifted[i] {
        lowest_lifted[scrap.tile] = min(scrap.layer, lowest_lifted.get(scrap.tile) else scrap.layer)
      }
    }

    for i, scrap in paper.scraps {
      if lowest_lifted.get(scrap.tile) is some(lowest) {
        expect is_lifted[i] == (scrap.layer >= lowest)
      }
    }

    _ = paper.fold(next)
  }
}

// A plain model of the flap, which spreads from scrap to scrap and knows nothing of whole layers.
fn flap_by_spreading(scraps: [Scrap], line: Line) -> List<Bool> {
  behind = List.filled_by(scraps.size, i => i).filter(i => scraps[i].tile.is_behind(line))
  var is_lifted = List.filled(scraps.size, false)
  var waiting = List<Int>()
  if behind.min_by(i => nearness(scraps[i], line)) is some(pinched) { waiting.push(pinched) }
  while waiting.pop() is some(i) {
    if is_lifted[i] or not scraps[i].tile.is_behind(line) { continue }
    is_lifted[i] = true
    waiting.extend(
      behind.filter(j => scraps[j].tile == scraps[i].tile and scraps[j].layer > scraps[i].layer)
    )
    for seam in seams {
      if seam.first == i { waiting.push(seam.second) }
      if seam.second == i { waiting.push(seam.first) }
    }
  }

  is_lifted
}

fn nearness(scrap: Scrap, line: Line) -> (Int, Int) {
  (x, y) = (scrap.tile.tip.x - 2 * line.column, scrap.tile.tip.y - 2 * line.row)
  (x * x + y * y, -scrap.layer)
}

test "a flap is just the paper that the pinched scrap would pull up" (
  near: List<NearFold>,
  last: NearFold,
) {
  scraps = folded(folds_of(near)).scraps
  flap = fold_at(:flap, last.column, last.row, last.toward)
  expect flap.lifts(scraps) == flap_by_spreading(scraps, flap.line)
}

test "unfolding passes back through every stage, and ends at the square" (near: List<NearFold>) {
  folds = folds_of(near)
  paper = folded(folds)
  expect paper.unfolded(0) == square
  for left in 0..=folds.size { expect paper.unfolded(left) == folded(folds[..left]).scraps }
}

// Each bend wraps round the layers between its two sides, so none of those may carry on past it.
test "no paper passes through a bend" (near: List<NearFold>) {
  scraps = folded(folds_of(near)).scraps
  var seams_at = Map<(Point, Point), List<Seam>>()
  for seam in seams {
    seams_at.get_or_insert(place_of(seam, scraps), []).push(seam)
  }

  for bend in seams {
    (one, other) = (scraps[bend.first], scraps[bend.second])
    (low, high) = (min(one.layer, other.layer), max(one.layer, other.layer))
    for seam in seams_at[place_of(bend, scraps)] {
      sides = [scraps[seam.first], scraps[seam.second]]
      expect sides.count(side => side.tile == one.tile and low < side.layer < high) != 1
    }
  }
}
