// Works out which layers come up when just the top flap is lifted.
import ./grid { Line, Point, Tile }
import ./sheet { Scrap, Seam, scrap_count, seams }

// Lifting the layer `held` lifts the layer `dragged` too.
data Tie { held: Int, dragged: Int }

// The flap is the top layer beside the line's anchor, with everything that's joined to it or that
// lies on top of it. Only paper behind the line counts.
pub fn layers(scraps: [Scrap], line: Line) -> List<Int> {
  require scraps.size == scrap_count

  // Paper behind the line comes up together with whatever it's joined to.
  claim every seam in seams {
    if scraps[seam.first].tile.is_behind(line) {
      result.has(scraps[seam.first].layer) == result.has(scraps[seam.second].layer)
    }
  }

  pinched = scraps
      .filter(scrap => scrap.tile.is_behind(line))
      .min_by(scrap => (squared_distance(scrap.tile.tip, line.anchor()), -scrap.layer))
    else return []
  ties = ties_by_seams(scraps, line) + ties_by_stacking(scraps, line)
  var held: List<Int> = [pinched.layer]
  while ties.first_where(tie => held.has(tie.held) and not held.has(tie.dragged)) is some(tie) {
    held.push(tie.dragged)
  }

  held
}

fn squared_distance(from: Point, to: Point) -> Int {
  (from.x - to.x).pow(2) + (from.y - to.y).pow(2)
}

fn ties_by_seams(scraps: [Scrap], line: Line) -> List<Tie> {
  require scraps.size == scrap_count
  claim every seam in seams { is_tied(seam, result, scraps, line) }

  var ties = List<Tie>()
  for seam in seams {
    (first, second) = (scraps[seam.first], scraps[seam.second])
    if first.layer != second.layer and first.tile.is_behind(line) {
      ties.push(Tie { held: first.layer, dragged: second.layer })
      ties.push(Tie { held: second.layer, dragged: first.layer })
    }
  }

  ties
}

spec fn is_tied(seam: Seam, ties: [Tie], scraps: [Scrap], line: Line) -> Bool {
  (first, second) = (scraps[seam.first], scraps[seam.second])
  if first.layer != second.layer and first.tile.is_behind(line) {
    ties.has(Tie { held: first.layer, dragged: second.layer })
      and ties.has(Tie { held: second.layer, dragged: first.layer })
  }
}

fn ties_by_stacking(scraps: [Scrap], line: Line) -> List<Tie> {
  var ties = List<Tie>()
  var layer_below = Map<Tile, Int>()
  for scrap in scraps.filter(it => it.tile.is_behind(line)).sorted_by(it => it.layer) {
    if layer_below.get(scrap.tile) is some(below) {
      ties.push(Tie { held: below, dragged: scrap.layer })
    }

    layer_below[scrap.tile] = scrap.layer
  }

  ties
}
