part of flap

spec fn is_tied(seam: Seam, ties: [Tie], scraps: [Scrap], line: Line) -> Bool {
  (first, second) = (scraps[seam.first], scraps[seam.second])
  if first.layer != second.layer and first.tile.is_behind(line) {
    ties.has(Tie { held: first.layer, dragged: second.layer })
      and ties.has(Tie { held: second.layer, dragged: first.layer })
  }
}

// Whatever `upper` lies on, it's tied to a lower scrap that's that one or lies on it too.
spec fn is_tied_down(upper: Scrap, ties: [Tie], scraps: [Scrap]) -> Bool {
  every lower in scraps {
    if lower.tile == upper.tile and lower.layer < upper.layer {
      any next in scraps {
        next.tile == upper.tile
          and lower.layer <= next.layer < upper.layer
          and ties.has(Tie { held: next.layer, dragged: upper.layer })
      }
    }
  }
}

// The map has the highest layer that these scraps reach on each tile.
spec fn has_tops_of(tops: Map<Tile, Int>, scraps: [Scrap]) -> Bool {
  (every tile, layer in tops { scraps.has(Scrap { tile, layer }) })
    and every scrap in scraps { tops.get(scrap.tile) is some(top) and top >= scrap.layer }
}

// If all that's under a scrap is done, it's enough to tie it to the top of that.
proof fn next_is_tied_down(
  next: Scrap,
  done: [Scrap],
  tops: Map<Tile, Int>,
  ties: [Tie],
  scraps: [Scrap],
) {
  require has_tops_of(tops, done)
  require every scrap in done { scraps.has(scrap) and scrap.layer <= next.layer }
  require every scrap in done { is_tied_down(scrap, ties, scraps) }
  require every lower in scraps {
    if lower.tile == next.tile and lower.layer < next.layer { done.has(lower) }
  }

  require if tops.get(next.tile) is some(top) { ties.has(Tie { held: top, dragged: next.layer }) }
  claim is_tied_down(next, ties, scraps)
}

// The ties lead up through a stack one layer at a time, so all that's above a held layer is held.
proof fn stack_comes_up(
  held: [Int],
  ties: [Tie],
  scraps: [Scrap],
  line: Line,
  lower: Scrap,
  upper: Scrap,
) {
  require every scrap in scraps {
    if scrap.tile.is_behind(line) { is_tied_down(scrap, ties, scraps) }
  }

  require scraps.has(lower) and scraps.has(upper)
  require every tie in ties {
    if held.has(tie.held) { held.has(tie.dragged) }
  }

  require lies_on(upper, lower, line) and held.has(lower.layer)
  decreases upper.layer - lower.layer
  claim held.has(upper.layer)

  prove every next in scraps {
    if lies_on(next, lower, line) and next.layer < upper.layer { held.has(next.layer) }
  } by {
    stack_comes_up(held, ties, scraps, line, lower, next)
  }
}
