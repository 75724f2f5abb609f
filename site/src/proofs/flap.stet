part of flap

// The ties lead up through a stack one layer at a time, so all that's above a held layer is held.
proof fn stack_comes_up(
  held: [Int],
  ties: [Tie],
  scraps: [Scrap],
  line: Line,
  lower: Scrap,
  upper: Scrap,
) {
  require every scrap in scraps {
    if scrap.tile.is_behind(line) { is_tied_down(scrap, ties, scraps) }
  }

  require scraps.has(lower) and scraps.has(upper)
  require every tie in ties {
    if held.has(tie.held) { held.has(tie.dragged) }
  }

  require lies_on(upper, lower, line) and held.has(lower.layer)
  decreases upper.layer - lower.layer
  claim held.has(upper.layer)

  prove every next in scraps {
    if lies_on(next, lower, line) and next.layer < upper.layer { held.has(next.layer) }
  } by {
    stack_comes_up(held, ties, scraps, line, lower, next)
  }
}
