// The square that every creature starts as. It lies on the table like a diamond, with the corner
// that becomes the head pointing up.
import ./grid { Edge, Point, Tile }

part proofs/sheet

// How far each corner of the square is from its middle.
pub const radius = 16

pub const scrap_count = 512

// One tile's worth of paper, and where it lies now. A higher layer is nearer to the viewer.
pub data Scrap { tile: Tile, layer: Int }

// A fold turns a layer over and changes its number from even to odd, or back again.
pub fn is_face_up(layer: Int) -> Bool { layer % 2 == 0 }

pub type ScrapIndex = Int where 0 <= it < scrap_count

// Where two scraps of the square meet. A crease can only run along seams.
pub data Seam { first: ScrapIndex, second: ScrapIndex, edge: Edge }

// Where the ends of a seam lie on the table.
pub fn place_of(seam: Seam, scraps: [Scrap]) -> (Point, Point) {
  require scraps.size == scrap_count

  scraps[seam.first].tile.ends_of(seam.edge)
}

// All of the scraps are there, each at its full size, and no two have merged into one.
pub spec fn is_whole(scraps: [Scrap]) -> Bool {
  scraps.size == scrap_count
    and (every scrap in scraps { scrap.tile.is_on_grid() })
    and every later in 0..scraps.size {
      every earlier in 0..later { scraps[earlier] != scraps[later] }
    }
}

pub spec fn is_bent(seam: Seam, scraps: [Scrap]) -> Bool {
  require scraps.size == scrap_count

  scraps[seam.first].layer != scraps[seam.second].layer
}

// At this bend, the side that's underneath faces up and the other faces down, so their faces meet.
pub spec fn has_face_inside(seam: Seam, scraps: [Scrap]) -> Bool {
  require scraps.size == scrap_count

  (first, second) = (scraps[seam.first].layer, scraps[seam.second].layer)
  if first < second { is_face_up(first) } else { is_face_up(second) }
}

// The two scraps still meet along the seam. If it's bent, one lies on the other.
pub spec fn is_joined(seam: Seam, scraps: [Scrap]) -> Bool {
  require scraps.size == scrap_count

  (first, second) = (scraps[seam.first].tile, scraps[seam.second].tile)
  first.ends_of(seam.edge) == second.ends_of(seam.edge)
    and (first == second) == is_bent(seam, scraps)
}

pub const square: List<Scrap> = cut_square()
pub const seams: List<Seam> = find_seams()

// The build checks these facts about the square, and the proofs about folding start from them.
const is_sound: Bool = square.size == scrap_count
  and square.all(scrap => scrap.tile.is_on_grid() and scrap.layer == 0)
  and has_no_repeats(square)
  and seams.all(is_flat_in_square)

pub proof fn square_is_sound() { claim is_sound }

// Tiles have an area of 1, and don't overlap. So if this many lie in the square, they cover it.
const is_covered: Bool =
  square.size == 2 * radius * radius and square.all(scrap => scrap.tile.corners().all(is_in_square))

pub proof fn scraps_cover_the_square() { claim is_covered }

// Two scraps that share an edge have one seam there, so no tear or layer can be overlooked.
const has_every_seam: Bool = lists_each_shared_edge_once()

pub proof fn no_seam_is_missing() { claim has_every_seam }

// The paper is in one piece, so any way of dividing it in two parts some seam.
pub proof fn is_one_piece(is_taken: [Bool]) {
  require is_taken.size == scrap_count
  require every seam in seams { is_taken[seam.first] == is_taken[seam.second] }
  claim every i in 0..scrap_count { is_taken[i] == is_taken[0] }

  prove every i in 0..scrap_count { is_taken[i] == is_taken[0] } by { goes_with_first(is_taken, i) }
}

fn lists_each_shared_edge_once() -> Bool {
  var shared = List<Seam>()
  for second in 0..scrap_count {
    for edge in Edge.all {
      for first in 0..second {
        if square[first].tile.ends_of(edge) == square[second].tile.ends_of(edge) {
          shared.push(Seam { first, second, edge })
        }
      }
    }
  }

  shared == seams
}

fn has_no_repeats(scraps: [Scrap]) -> Bool {
  for later in 0..scraps.size {
    if scraps[..later].has(scraps[later]) { return false }
  }

  true
}

fn is_flat_in_square(seam: Seam) -> Bool {
  square[seam.first].tile.ends_of(seam.edge) == square[seam.second].tile.ends_of(seam.edge)
    and seam.first != seam.second
}

fn cut_square() -> List<Scrap> {
  var scraps = List<Scrap>()
  for y in 1 - radius..radius by 2 {
    for x in 1 - radius..radius by 2 {
      for tile in tiles_around(Point { x, y }) {
        if tile.corners().all(is_in_square) { scraps.push(Scrap { tile, layer: 0 }) }
      }
    }
  }

  scraps
}

fn is_in_square(point: Point) -> Bool { point.x.abs() + point.y.abs() <= radius }

fn tiles_around(tip: Point) -> List<Tile> {
  corners =
    [(-1, -1), (1, -1), (1, 1), (-1, 1)].map(((x, y)) => Point { x: tip.x + x, y: tip.y + y })
  blacks = corners.filter(corner => (corner.x + corner.y) % 4 == 0)
  whites = corners.filter(corner => (corner.x + corner.y) % 4 != 0)
  blacks.flat_map(black => whites.map(white => Tile { black, white, tip }))
}

fn find_seams() -> List<Seam> {
  var found = List<Seam>()
  var first_with = Map<(Point, Point), Int>()
  for second, scrap in square {
    for edge in Edge.all {
      first = first_with.get_or_insert(scrap.tile.ends_of(edge), second)
      if first != second { found.push(Seam { first, second, edge }) }
    }
  }

  found
}
