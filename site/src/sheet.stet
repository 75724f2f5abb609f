// The square that every creature starts as. It lies on the table like a diamond, with the corner
// that becomes the head pointing up.
import ./grid { Edge, Point, Tile }

// How far each corner of the square is from its middle.
pub const radius = 16

pub const scrap_count = 512

// One tile's worth of paper, and where it lies now. A higher layer is nearer to the viewer.
pub data Scrap { tile: Tile, layer: Int }

// A fold turns a layer over and changes its number from even to odd, or back again.
pub fn is_face_up(layer: Int) -> Bool { layer % 2 == 0 }

pub type ScrapIndex = Int where 0 <= it < scrap_count

// Where two scraps of the square meet. A crease can only run along seams.
pub data Seam { first: ScrapIndex, second: ScrapIndex, edge: Edge }

pub const square: List<Scrap> = cut_square()
pub const seams: List<Seam> = find_seams()

fn cut_square() -> List<Scrap> {
  var scraps = List<Scrap>()
  for y in 1 - radius..radius by 2 {
    for x in 1 - radius..radius by 2 {
      for tile in tiles_around(Point { x, y }) {
        if tile.corners().all(is_in_square) { scraps.push(Scrap { tile, layer: 0 }) }
      }
    }
  }

  scraps
}

fn is_in_square(point: Point) -> Bool { point.x.abs() + point.y.abs() <= radius }

fn tiles_around(tip: Point) -> List<Tile> {
  corners =
    [(-1, -1), (1, -1), (1, 1), (-1, 1)].map(((x, y)) => Point { x: tip.x + x, y: tip.y + y })
  blacks = corners.filter(corner => (corner.x + corner.y) % 4 == 0)
  whites = corners.filter(corner => (corner.x + corner.y) % 4 != 0)
  blacks.flat_map(black => whites.map(white => Tile { black, white, tip }))
}

fn find_seams() -> List<Seam> {
  var found = List<Seam>()
  var first_with = Map<(Point, Point), Int>()
  for second, scrap in square {
    for edge in Edge.all {
      first = first_with.get_or_insert(scrap.tile.ends_of(edge), second)
      if first != second { found.push(Seam { first, second, edge }) }
    }
  }

  found
}
