import ./helpers { NearFold, fold_at, folds_of }

fn last_move(folds: [Fold]) -> Move {
  move_at(paper.folded(folds), folds.size - 1) else panic("it's skipped")
}

test "a skipped step has no move" {
  whole = paper.folded([fold_at(:over, 0, 0, :up), fold_at(:over, 0, 2, :up)])
  expect move_at(whole, 0) is not none and move_at(whole, 1) is none
}

test "the layers are those that are creased, and not those that only come along" {
  // The tip is folded in first, and lies wholly on the paper that's then lifted.
  move = last_move([fold_at(:over, 0, 7, :up), fold_at(:over, 0, 0, :up)])
  expect move.layers() == 1 and move.moving().size == 256
}

test "the layers are counted where there are most, and not added up along the line" {
  corners = [fold_at(:over, -5, 0, :right), fold_at(:over, 5, 0, :left)]
  expect last_move(corners + [fold_at(:over, 0, 0, :up)]).layers() == 2
}

test "the distance leaves out paper that lies farther off but stays" {
  // The flap reaches up to -8, and the paper under it to -16.
  first = fold_at(:over, 0, 2, :up)
  expect last_move([first, fold_at(:flap, 0, -1, :down)]).distance() == Length.of_units(6)
  expect last_move([first, fold_at(:over, 0, -1, :down)]).distance() == Length.of_units(14)
}

test "the distance from a slanting line is at right angles to it" {
  expect last_move([fold_at(:over, 0, 0, :up_left)]).distance().millimeters(:medium) == 75
}

// This folds as a pair of hands would. It lifts just the paper that's picked out, turns it over as
// one stack, and lays it on top of the rest, or underneath for a fold behind.
fn followed(move: Move) -> List<Scrap> {
  layers = move.scraps.map(scrap => scrap.layer).sorted()
  hinge = if move.fold.style == :behind { 2 * layers[0] - 1 } else { 2 * layers[511] + 1 }
  List.filled_by(512, i => {
    scrap = move.scraps[i]
    if not move.is_moving[i] { return scrap }
    Scrap { tile: scrap.tile.reflected(move.fold.line), layer: hinge - scrap.layer }
  })
}

test "following the moves leads from the square to the creature" (near: List<NearFold>) {
  whole = paper.folded(folds_of(near))
  var in_hand = sheet.square
  for at in 0..whole.steps.size {
    move = move_at(whole, at) else continue
    expect move.scraps == in_hand and move.is_moving == move.fold.lifts(in_hand)
    in_hand = followed(move)
  }

  expect in_hand == whole.scraps
}
