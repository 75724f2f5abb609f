import ./helpers { NearFold, fold_at, folds_of }
import ./paper

fn paths(scraps: [Scrap]) -> List<Text> { facets(scraps).map(facet => facet.path()) }

// Twice a polygon's area, by the shoelace formula.
fn doubled_area(corners: [Point]) -> Int {
  var total = 0
  for at, from in corners {
    to = corners[(at + 1) % corners.size]
    total += from.x * to.y - to.x * from.y
  }

  total
}

test "the square is one facet, and a folded corner is another" {
  expect paths(sheet.square) == ["M0 -16L16 0L0 16L-16 0Z"]
  expect paths(paper.folded([fold_at(:over, 0, 4, :up)]).scraps)
    == ["M0 -16L16 0L8 8L-8 8L-16 0Z", "M0 0L8 8L-8 8Z"]
}

test "the facets that are drawn have just the paper of their layers" (near: List<NearFold>) {
  scraps = paper.folded(folds_of(near)).scraps
  for facet in facets(scraps) {
    expect doubled_area(facet.corners) == 2 * scraps.count(scrap => scrap.layer == facet.layer)
  }

  expect facets(scraps).sum(facet => doubled_area(facet.corners)) == 2 * 512
}

test "paper that's folded over shows its back, and hides what it covers" {
  over = Figure(paper.folded([fold_at(:over, 0, 0, :up)]).scraps, :moss, :poppy)
  expect over.patches.map(patch => patch.color) == [Dye.poppy.back_color(-2)]
  behind = Figure(paper.folded([fold_at(:behind, 0, 0, :up)]).scraps, :moss, :poppy)
  expect behind.patches.map(patch => patch.color) == [Dye.moss.face_color(-3)]
  expect behind.eyes == Eyes { middle: Point { x: 0, y: -13 }, spread: 3 }
}
