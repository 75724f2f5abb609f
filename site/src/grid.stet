// The grid that all folding happens on.
//
// The table is ruled into cells, and each cell is cut by its diagonals into four tiles. A fold runs
// along a ruled line or a diagonal, so it always lays one tile exactly on another. Nothing is ever
// rounded, which is what lets the paper's rules be proved.
import json { Json }

// The table is thousands of times as wide as the paper. Its limit just keeps sums from overflowing.
pub type Coordinate = Int where -1_000_000 <= it <= 1_000_000

// A cell is two units wide, so that its center has whole coordinates too. y points down.
pub data Point { x: Coordinate, y: Coordinate }

// How far from the middle of the table a fold can be placed, in cells.
pub const reach = 8

pub type Offset = Int where -reach <= it <= reach

pub table Heading | dx: Int | dy: Int | words: Str {
  up              | 0       | -1      | "up"
  up_right        | 1       | -1      | "up and right"
  right           | 1       | 0       | "right"
  down_right      | 1       | 1       | "down and right"
  down            | 0       | 1       | "down"
  down_left       | -1      | 1       | "down and left"
  left            | -1      | 0       | "left"
  up_left         | -1      | -1      | "up and left"
}

pub Heading is Json

pub fn Heading.is_diagonal(self) -> Bool { @dx != 0 and @dy != 0 }

// The heading that's this many eighths of a turn further clockwise.
pub fn Heading.turned(self, eighths: Int) -> Heading {
  Heading.all[(Int(self) + eighths).floor_mod(8)]
}

pub fn Heading.mirrored(self) -> Heading { Heading.up.turned(-Int(self)) }

// A line through the corner of a cell. Paper that's folded on it travels in the direction `toward`,
// which is at right angles to it.
pub data Line { column: Offset, row: Offset, toward: Heading }
pub Line is Json

pub fn Line.anchor(self) -> Point { Point { x: 2 * @column, y: 2 * @row } }

// The same line, with left and right swapped.
pub fn Line.mirrored(self) -> Line {
  Line { column: -@column, row: @row, toward: @toward.mirrored() }
}

// This is negative on the side that a fold lifts, and zero on the line.
pub fn Line.side_of(self, point: Point) -> Int {
  claim result == (point.x - 2 * @column) * @toward.dx + (point.y - 2 * @row) * @toward.dy

  (x, y) = (point.x - 2 * @column, point.y - 2 * @row)
  match @toward {
    :up => -y
    :up_right => x - y
    :right => x
    :down_right => x + y
    :down => y
    :down_left => y - x
    :left => -x
    :up_left => -x - y
  }
}

// Two points mirror each other if the line cuts the way between them in half, at right angles.
pub spec fn Line.mirrors(self, from: Point, to: Point) -> Bool {
  @side_of(from) + @side_of(to) == 0
    and (to.x - from.x) * @toward.dy == (to.y - from.y) * @toward.dx
}

pub fn Line.reflect(self, point: Point) -> Point {
  claim @mirrors(point, result)

  (x, y) = (2 * @column, 2 * @row)
  match @toward {
    :up | :down => Point { x: point.x, y: 2 * y - point.y }
    :left | :right => Point { x: 2 * x - point.x, y: point.y }
    :up_right | :down_left => Point { x: x + point.y - y, y: y + point.x - x }
    :down_right | :up_left => Point { x: x + y - point.y, y: x + y - point.x }
  }
}

// A quarter of a cell. `tip` is the cell's center, and the other two are corners of the cell. Those
// alternate like the squares of a chessboard, and a fold keeps their colors, so tiles that touch
// agree on the names of the points that they share.
pub data Tile { black: Point, white: Point, tip: Point }

pub type Edge = base | black_side | white_side

pub fn Tile.corners(self) -> List<Point> { [@black, @white, @tip] }

pub fn Tile.ends_of(self, edge: Edge) -> (Point, Point) {
  match edge {
    :base => (@black, @white)
    :black_side => (@black, @tip)
    :white_side => (@white, @tip)
  }
}

pub spec fn Tile.is_mirror_of(self, other: Tile, line: Line) -> Bool {
  line.mirrors(other.black, @black)
    and line.mirrors(other.white, @white)
    and line.mirrors(other.tip, @tip)
}

pub fn Tile.reflected(self, line: Line) -> Tile {
  claim result.is_mirror_of(self, line)

  Tile { black: line.reflect(@black), white: line.reflect(@white), tip: line.reflect(@tip) }
}

// Whether the tile is on the side of the line that a fold lifts.
pub fn Tile.is_behind(self, line: Line) -> Bool {
  line.side_of(@black) < 0 or line.side_of(@white) < 0 or line.side_of(@tip) < 0
}

// Whether this really is a quarter of a cell, and so has the same size as every other.
pub fn Tile.is_on_grid(self) -> Bool {
  is_center = @tip.x.floor_mod(2) == 1 and @tip.y.floor_mod(2) == 1
  is_center
    and is_corner_of(@black, @tip)
    and is_corner_of(@white, @tip)
    and (@black.x == @white.x) != (@black.y == @white.y)
    and (@black.x + @black.y).floor_mod(4) == 0
}

fn is_corner_of(corner: Point, center: Point) -> Bool {
  (corner.x - center.x).abs() == 1 and (corner.y - center.y).abs() == 1
}

// A place has just one name, so comparing two tiles or two edges compares where they are.
pub proof fn places_have_one_name(one: Tile, other: Tile, edge: Edge, others_edge: Edge) {
  require one.is_on_grid() and other.is_on_grid()
  claim if every corner in one.corners() { other.corners().has(corner) } { one == other }
  claim other.ends_of(others_edge) != (one.ends_of(edge).1, one.ends_of(edge).0)
  claim if other.ends_of(others_edge) == one.ends_of(edge) { edge == others_edge }
}

// A line never cuts through a tile, so each is wholly on one side.
pub proof fn tile_is_on_one_side(tile: Tile, line: Line) {
  require tile.is_on_grid()
  claim tile.is_behind(line) == every corner in tile.corners() { line.side_of(corner) <= 0 }
  claim not tile.is_behind(line) == every corner in tile.corners() { line.side_of(corner) >= 0 }
}

// A mirror image of a tile is a tile too, so a fold can't stretch or shrink the paper.
pub proof fn mirror_stays_on_grid(tile: Tile, image: Tile, line: Line) {
  require tile.is_on_grid() and image.is_mirror_of(tile, line)
  claim image.is_on_grid()
}

// If two tiles meet across a line, then folding on it lays one exactly on the other.
pub proof fn hinge_closes(lifted: Tile, image: Tile, resting: Tile, edge: Edge, line: Line) {
  require lifted.is_on_grid()
    and resting.is_on_grid()
    and lifted.ends_of(edge) == resting.ends_of(edge)
  require lifted.is_behind(line)
    and not resting.is_behind(line)
    and image.is_mirror_of(lifted, line)
  claim image == resting
}
