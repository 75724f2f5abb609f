part of paper

// The paper is in one piece, so a fold that parts no seam has lifted all of it or none.
proof fn parts_nothing_only_from_one_side(is_lifted: [Bool], scraps: [Scrap], line: Line) {
  require is_whole(scraps) and can_lift(is_lifted, scraps, line)
  require is_lifted.has(true) == scraps.any(scrap => scrap.tile.is_behind(line))
  claim is_all_on_one_side(scraps, line) == parted_by(is_lifted).is_empty()

  one_side_is_all_or_none(scraps, line)
  if parted_by(is_lifted).is_empty() { sheet.is_one_piece(is_lifted) }
}

proof fn one_side_is_all_or_none(scraps: [Scrap], line: Line) {
  require every scrap in scraps { scrap.tile.is_on_grid() }
  claim is_all_on_one_side(scraps, line)
    == (scraps.all(scrap => scrap.tile.is_behind(line))
      or not scraps.any(scrap => scrap.tile.is_behind(line)))

  prove every scrap in scraps {
    scrap.tile.is_behind(line)
        == (every corner in scrap.tile.corners() { line.side_of(corner) <= 0 })
      and scrap.tile.is_behind(line)
        != every corner in scrap.tile.corners() { line.side_of(corner) >= 0 }
  } by {
    grid.tile_is_on_one_side(scrap.tile, line)
  }
}

// One more step keeps the bends that there were, and bends its own creases as its fold says.
proof fn bends_stay(
  steps: [Step],
  stages: [List<Scrap>],
  step: Step,
  before: List<Scrap>,
  after: List<Scrap>,
  is_lifted: [Bool],
) {
  require are_bent_as_made(steps, stages, before)
  require stages.size == steps.size + 1 and stages[steps.size] == before
  require before.size == scrap_count and after.size == scrap_count and is_lifted.size == scrap_count
  require if step.outcome == :made {
    step.creases == parted_by(is_lifted)
      and (every seam in seams { bends_only_if_parted(seam, before, after, is_lifted) })
      and every i, scrap in before {
        not step.fold.is_beyond(scrap.layer, step.surface)
          and step.fold.carries(scrap, after[i], is_lifted[i], step.surface)
      }
  } else {
    step.creases.is_empty() and after == before
  }

  claim are_bent_as_made(steps + [step], stages + [after], after)

  if step.outcome != :made { return }
  prove every seam in seams {
    fold.keeps_bend(seam, before, after)
      and (is_lifted[seam.first] == is_lifted[seam.second]
        or is_bent_by(step.fold, seam, before, after))
  } by {
    fold.bends_as_it_folds(step.fold, seam, before, after, is_lifted, step.surface)
  }
}
