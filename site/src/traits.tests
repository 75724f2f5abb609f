import ./fold { Fold }
import ./grid { Heading, Point }
import ./helpers { NearFold, fold_at, folds_of }
import ./paper

fn traits_of(folds: [Fold]) -> Traits { measure(paper.folded(folds).scraps) }
fn scores(traits: Traits) -> List<Int> { Talent.all.map(talent => traits.score(talent)) }

test "a flat square floats, but can't hop or catch" {
  expect traits_of([]) == Traits { rear_tenths: 10, footprint: 512, nooks: 0, lean: 0 }
  expect scores(traits_of([])) == [0, 100, 0]
}

test "a doubled sheet has more spring and less float" {
  half = traits_of([fold_at(:over, 0, 0, :up)])
  expect half == Traits { rear_tenths: 20, footprint: 256, nooks: 0, lean: 0 }
  expect scores(half) == [9, 88, 0]
}

test "only the layers at the back add spring" {
  // Each of these doubles 64 tiles. The second does it in a back half that covers 304.
  expect traits_of([fold_at(:over, 0, -4, :down)]).rear_tenths == 10
  expect traits_of([fold_at(:over, 0, 4, :up)]).rear_tenths == 10 * (304 + 64) / 304
}

test "a pleat leaves a nook on each side" {
  // The pleat turns the square into a triangle 32 wide and 16 high, with a tail 16 wide and 8 long.
  // The band round those is the triangle and a trapezoid that narrows from 32 to 16.
  pleated = traits_of([fold_at(:over, 0, 0, :up), fold_at(:flap, 0, -2, :down)])
  expect pleated.footprint == 256 + 64
  expect pleated.nooks == (32 + 16) / 2 * 8 - 64
  expect pleated.score(:catch) == 85
}

test "a creature leans toward its heavier side" {
  // The middle of this triangle is 8 from its long edge, and three quarters of it are on that side.
  expect traits_of([fold_at(:over, 0, 0, :right)]).lean == -50
  expect traits_of([fold_at(:over, 0, 0, :left)]).lean == 50
}

test "a mirror image has the same talents, and leans the other way" (near: List<NearFold>) {
  folds = folds_of(near).filter(it => it.style != :flap)
  traits = traits_of(folds)
  expect traits.nooks >= 0
  expect traits_of(folds.map(it => it.mirrored())) == Traits { ..traits, lean: -traits.lean }
}

test "the same spring takes a small creature further" {
  small = Traits { rear_tenths: 30, footprint: 125, nooks: 0, lean: 0 }
  expect (small.score(:hop), Traits { ..small, footprint: 250 }.score(:hop)) == (50, 20)
}

// This counts tiles one by one, and knows nothing of Outline's sums.
fn counted(scraps: [Scrap]) -> Traits {
  centers = scraps.map(scrap => center_of(scrap.tile.corners()))
  corners = scraps.flat_map(scrap => scrap.tile.corners())
  band = Heading.all.map(way => corners.map(it => 6 * (it.x * way.dx + it.y * way.dy)).sorted())

  // The band can cut a tile in two, so this has a point in each half of a cell's four tiles.
  halves = [(4, 1), (4, -1), (-4, 1), (-4, -1), (1, 4), (-1, 4), (1, -4), (-1, -4)]
  var in_band = 0
  for x in -79..80 by 2 {
    for y in -79..80 by 2 {
      in_band += halves.count(
        ((dx, dy)) => Heading.all.all(
          way => (6 * x + dx) * way.dx + (6 * y + dy) * way.dy > band[Int(way)][0]
        )
      )
    }
  }

  middle_x = (band[Int(Heading.right)][0] - band[Int(Heading.left)][0]) / 2
  middle_y = (band[Int(Heading.down)][0] - band[Int(Heading.up)][0]) / 2
  rear = centers.filter(it => it.1 > middle_y)
  excess = centers.count(it => it.0 > middle_x) - centers.count(it => it.0 < middle_x)
  Traits {
    rear_tenths: 10 * rear.size / Set.of(rear).size,
    footprint: Set.of(centers).size,
    nooks: in_band.ceil_div(2) - Set.of(centers).size,
    lean: 100 * excess / 512,
  }
}

// In sixths of a unit.
fn center_of(corners: [Point]) -> (Int, Int) {
  (2 * corners.sum(it => it.x), 2 * corners.sum(it => it.y))
}

test "a shape measures the same when its tiles are counted one by one" (near: List<NearFold>) {
  scraps = paper.folded(folds_of(near)).scraps
  expect measure(scraps) == counted(scraps)
}
