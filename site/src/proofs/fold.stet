part of fold

// A seam whose two sides move together keeps its shape. If only one side is lifted, then the seam
// lies on the fold's line, and acts as a hinge.
proof fn seam_survives(
  fold: Fold,
  seam: Seam,
  before: [Scrap],
  after: [Scrap],
  is_lifted: [Bool],
  surface: Int,
) {
  require can_lift(is_lifted, before, fold.line) and after.size == scrap_count
  require seams.has(seam) and is_joined(seam, before)
  require every i in [seam.first, seam.second] {
    before[i].tile.is_on_grid()
      and not fold.is_beyond(before[i].layer, surface)
      and fold.carries(before[i], after[i], is_lifted[i], surface)
  }

  claim is_joined(seam, after) and bends_only_if_parted(seam, before, after, is_lifted)

  if is_lifted[seam.first] != is_lifted[seam.second] {
    lifted = if is_lifted[seam.first] { seam.first } else { seam.second }
    resting = if is_lifted[seam.first] { seam.second } else { seam.first }
    grid.hinge_closes(
      before[lifted].tile,
      after[lifted].tile,
      before[resting].tile,
      seam.edge,
      fold.line,
    )
  }
}
