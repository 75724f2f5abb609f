test "the scraps cover the square once" {
  // A tile has an area of 1, and the square's diagonals are 32 long.
  expect square.size == 32 * 32 / 2
  expect square.all(scrap => scrap.tile.is_on_grid() and scrap.tile.corners().all(is_in_square))
  expect Set.of(square.map(scrap => scrap.tile.corners().map(p => (p.x, p.y)).sorted())).size == 512
}

test "there's a seam wherever two scraps meet" {
  // Each scrap has three edges, and 16 edges run along each side of the square.
  expect seams.size == (3 * 512 - 4 * 16) / 2
  expect Set.of(seams.map(seam => (seam.first, seam.second))).size == seams.size
  for seam in seams {
    expect square[seam.first].tile.ends_of(seam.edge) == square[seam.second].tile.ends_of(seam.edge)
  }
}
