part of paper

// The paper is in one piece, so a fold that parts no seam has lifted all of it or none.
proof fn parts_nothing_only_from_one_side(is_lifted: [Bool], scraps: [Scrap], line: Line) {
  require is_whole(scraps) and can_lift(is_lifted, scraps, line)
  require is_lifted.has(true) == scraps.any(scrap => scrap.tile.is_behind(line))
  claim is_all_on_one_side(scraps, line) == parted_by(is_lifted).is_empty()

  one_side_is_all_or_none(scraps, line)
  if parted_by(is_lifted).is_empty() { sheet.is_one_piece(is_lifted) }
}

proof fn one_side_is_all_or_none(scraps: [Scrap], line: Line) {
  require every scrap in scraps { scrap.tile.is_on_grid() }
  claim is_all_on_one_side(scraps, line)
    == (scraps.all(scrap => scrap.tile.is_behind(line))
      or not scraps.any(scrap => scrap.tile.is_behind(line)))

  prove every scrap in scraps {
    scrap.tile.is_behind(line)
        == (every corner in scrap.tile.corners() { line.side_of(corner) <= 0 })
      and scrap.tile.is_behind(line)
        != every corner in scrap.tile.corners() { line.side_of(corner) >= 0 }
  } by {
    grid.tile_is_on_one_side(scrap.tile, line)
  }
}
