// Works out which layers come up when just the top flap is lifted.
import ./grid { Line, Point, Tile }
import ./sheet { Scrap, Seam, scrap_count, seams }

part proofs/flap

// Lifting the layer `held` lifts the layer `dragged` too.
data Tie { held: Int, dragged: Int }

// The flap is the top layer beside the line's anchor, with everything that's joined to it or that
// lies on top of it. Only paper behind the line counts.
pub fn layers(scraps: [Scrap], line: Line) -> List<Int> {
  require scraps.size == scrap_count

  // There's a flap whenever there's paper behind the line, and it starts with the pinched layer.
  claim if scraps.any(scrap => scrap.tile.is_behind(line)) {
    any scrap in scraps {
      is_pinched(scrap, scraps, line) and result.first() == scrap.layer
    }
  }

  // It never passes through paper that lies on it.
  claim every lower in scraps {
    every upper in scraps {
      if lies_on(upper, lower, line) and result.has(lower.layer) { result.has(upper.layer) }
    }
  }

  // No other layer comes up unless one before it drags it along.
  claim every later in 1..result.size {
    any earlier in 0..later { drags(result[earlier], result[later], scraps, line) }
  }

  // Paper behind the line comes up together with whatever it's joined to.
  claim every seam in seams {
    if scraps[seam.first].tile.is_behind(line) {
      result.has(scraps[seam.first].layer) == result.has(scraps[seam.second].layer)
    }
  }

  pinched = pinch(scraps, line) else return []
  ties = ties_by_seams(scraps, line) + ties_by_stacking(scraps, line)
  held = follow(ties, pinched.layer)
  prove every lower in scraps {
    every upper in scraps {
      if lies_on(upper, lower, line) and held.has(lower.layer) { held.has(upper.layer) }
    }
  } by {
    stack_comes_up(held, ties, scraps, line, lower, upper)
  }

  held
}

fn pinch(scraps: [Scrap], line: Line) -> Scrap? {
  claim if result is some(pinched) {
    scraps.has(pinched) and is_pinched(pinched, scraps, line)
  } else {
    not scraps.any(scrap => scrap.tile.is_behind(line))
  }

  scraps
    .filter(scrap => scrap.tile.is_behind(line))
    .min_by(scrap => (squared_distance(scrap.tile.tip, line.anchor()), -scrap.layer))
}

// The layer `start`, and then all that the ties lead to from it.
fn follow(ties: [Tie], start: Int) -> List<Int> {
  claim result.first() == start
  claim every tie in ties {
    if result.has(tie.held) { result.has(tie.dragged) }
  }

  claim every later in 1..result.size {
    any earlier in 0..later {
      ties.has(Tie { held: result[earlier], dragged: result[later] })
    }
  }

  var held: List<Int> = [start]
  while ties.first_where(tie => held.has(tie.held) and not held.has(tie.dragged)) is some(tie) {
    held.push(tie.dragged)
  }

  held
}

// Of the paper behind the line, none is nearer to the anchor, or as near and higher up.
pub spec fn is_pinched(scrap: Scrap, scraps: [Scrap], line: Line) -> Bool {
  scrap.tile.is_behind(line) and every other in scraps {
    if other.tile.is_behind(line) {
      remoteness(scrap, line) < remoteness(other, line)
        or (remoteness(scrap, line) == remoteness(other, line) and scrap.layer >= other.layer)
    }
  }
}

spec fn remoteness(scrap: Scrap, line: Line) -> Int {
  (x, y) = (scrap.tile.tip.x - 2 * line.column, scrap.tile.tip.y - 2 * line.row)
  x * x + y * y
}

pub spec fn lies_on(upper: Scrap, lower: Scrap, line: Line) -> Bool {
  upper.tile == lower.tile and upper.layer >= lower.layer and upper.tile.is_behind(line)
}

// Somewhere behind the line, the layer `dragged` is joined to the layer `held` or lies on it.
pub spec fn drags(held: Int, dragged: Int, scraps: [Scrap], line: Line) -> Bool {
  require scraps.size == scrap_count

  (any seam in seams {
    (first, second) = (scraps[seam.first], scraps[seam.second])
    first.tile.is_behind(line)
      and ((first.layer, second.layer) == (held, dragged)
        or (second.layer, first.layer) == (held, dragged))
  })
    or any lower in scraps {
      lower.layer == held
        and any upper in scraps { upper.layer == dragged and lies_on(upper, lower, line) }
    }
}

fn squared_distance(from: Point, to: Point) -> Int {
  (from.x - to.x).pow(2) + (from.y - to.y).pow(2)
}

fn ties_by_seams(scraps: [Scrap], line: Line) -> List<Tie> {
  require scraps.size == scrap_count
  claim every seam in seams { is_tied(seam, result, scraps, line) }
  claim every tie in result { drags(tie.held, tie.dragged, scraps, line) }

  var ties = List<Tie>()
  for seam in seams {
    (first, second) = (scraps[seam.first], scraps[seam.second])
    if first.layer != second.layer and first.tile.is_behind(line) {
      ties.push(Tie { held: first.layer, dragged: second.layer })
      ties.push(Tie { held: second.layer, dragged: first.layer })
    }
  }

  ties
}

// Each scrap is tied to the next one above it.
fn ties_by_stacking(scraps: [Scrap], line: Line) -> List<Tie> {
  require scraps.size == scrap_count
  claim every tie in result { drags(tie.held, tie.dragged, scraps, line) }
  claim every scrap in scraps {
    if scrap.tile.is_behind(line) { is_tied_down(scrap, result, scraps) }
  }

  var ties = List<Tie>()
  var layer_below = Map<Tile, Int>()
  rising = scraps.filter(it => it.tile.is_behind(line)).sorted_by(it => it.layer)
  prove every scrap in rising { scraps.has(scrap) and scrap.tile.is_behind(line) }
  prove every scrap in scraps {
    if scrap.tile.is_behind(line) { rising.has(scrap) }
  }

  for at, scrap in rising {
    invariant has_tops_of(layer_below, rising[..at])
    invariant every tie in ties { drags(tie.held, tie.dragged, scraps, line) }
    invariant every done in rising[..at] { is_tied_down(done, ties, scraps) }

    if layer_below.get(scrap.tile) is some(below) {
      ties.push(Tie { held: below, dragged: scrap.layer })
    }

    proof next_is_tied_down(scrap, rising[..at], layer_below, ties, scraps)
    layer_below[scrap.tile] = scrap.layer
  }

  ties
}
