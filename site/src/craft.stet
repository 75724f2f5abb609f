// What someone with real paper needs to know to make each fold.
import ./fold { Fold, is_bent_by }
import ./grid { Edge, Line, Point, Tile }
import ./paper { Paper }
import ./ruler { Length }
import ./sheet { Scrap, Seam, place_of, scrap_count }

// A fold that's made, and the paper as it lies just before. `is_moving` has an entry for each
// scrap.
pub data Move { fold: Fold, scraps: List<Scrap>, is_moving: List<Bool>, creases: List<Seam> }
  where scraps.size == scrap_count and is_moving.size == scrap_count

// Step `at` of the paper, counting from 0, or none if it's skipped.
pub fn move_at(whole: Paper, at: Size) -> Move? {
  require at < whole.steps.size
  claim (result is none) == whole.steps[at].creases.is_empty()

  // It shows the paper as the steps before it leave it. Swinging just the paper that it picks out
  // over its line, and laying it against the rest, leaves the paper as the next step finds it.
  claim if result is some(move) {
    move.fold == whole.steps[at].fold
      and move.creases == whole.steps[at].creases
      and move.scraps == whole.unfolded(at)
      and every i, scrap in whole.unfolded(at + 1) {
        move.fold.carries(move.scraps[i], scrap, move.is_moving[i], whole.steps[at].surface)
      }
  }

  // Each crease that it makes is bent that same way in the finished paper, and so on the square.
  claim if result is some(move) {
    every seam in move.creases { is_bent_by(move.fold, seam, move.scraps, whole.scraps) }
  }

  // Passing over a skipped step loses nothing.
  claim if result is none and whole.unfolded(at) returns before {
    if whole.unfolded(at + 1) returns after { after == before }
  }

  step = whole.steps[at]
  if step.outcome != :made { return none }
  Move {
    fold: step.fold,
    scraps: whole.unfolded(at),
    is_moving: whole.unfolded(at + 1).map(scrap => step.has_moved(scrap.layer)),
    creases: step.creases,
  }
}

pub fn Move.moving(self) -> List<Scrap> { @part(true) }
pub fn Move.staying(self) -> List<Scrap> { @part(false) }

fn Move.part(self, is_moving: Bool) -> List<Scrap> {
  claim every i, scrap in @scraps { @is_moving[i] != is_moving or result.has(scrap) }
  claim every kept in result {
    any i, scrap in @scraps { @is_moving[i] == is_moving and scrap == kept }
  }

  var found = List<Scrap>()
  for i, scrap in @scraps {
    if @is_moving[i] == is_moving { found.push(scrap) }
  }

  found
}

// Whether any paper stays flat under that which moves.
pub fn Move.leaves_paper_under(self) -> Bool {
  lifted = Set.of(@moving().map(scrap => scrap.tile))
  @staying().any(scrap => lifted.has(scrap.tile))
}

// The edges where the paper that stays comes to an end, out of sight under that which moves.
pub fn Move.hidden_edges(self) -> List<(Point, Point)> {
  resting = Set.of(@staying().map(scrap => scrap.tile))
  lifted = @moving().map(scrap => scrap.tile)
  overhanging = Set.of(edges_of(lifted.filter(tile => not resting.has(tile))))
  edges_of(lifted.filter(tile => resting.has(tile))).filter(edge => overhanging.has(edge))
}

fn edges_of(tiles: [Tile]) -> List<(Point, Point)> {
  tiles.flat_map(tile => Edge.all.map(edge => tile.ends_of(edge)))
}

// Where the fold creases paper. A place is listed once for each layer that's creased there.
pub fn Move.places(self) -> List<(Point, Point)> { @creases.map(seam => place_of(seam, @scraps)) }

// The most layers that it creases at any one place.
pub fn Move.layers(self) -> Int {
  claim every seam in @creases { @layers_at(seam) <= result }
  claim any seam in @creases { @layers_at(seam) == result }

  places = @places()
  places.map(place => places.count(other => other == place)).max() else panic("it has no crease")
}

spec fn Move.layers_at(self, seam: Seam) -> Int {
  @creases.count(other => place_of(other, @scraps) == place_of(seam, @scraps))
}

// Of the paper that moves, the points that are farthest from the line.
pub fn Move.tips(self) -> List<Point> {
  claim not result.is_empty()
  claim every tip in result {
    (any i, scrap in @scraps { @is_moving[i] and scrap.tile.corners().has(tip) })
      and every i, scrap in @scraps {
        if @is_moving[i] {
          every corner in scrap.tile.corners() {
            @fold.line.side_of(tip) <= @fold.line.side_of(corner)
          }
        }
      }
  }

  corners = @moving().flat_map(scrap => scrap.tile.corners())
  farthest = corners.map(corner => @fold.line.side_of(corner)).min() else panic("nothing moves")
  corners.filter(corner => @fold.line.side_of(corner) == farthest)
}

// How far the paper that moves reaches from the line.
pub fn Move.distance(self) -> Length { distance_from(@fold.line, @tips()[0]) }

fn distance_from(line: Line, point: Point) -> Length {
  // `side_of` is the distance times the length of the heading.
  spec squared_heading = line.toward.dx * line.toward.dx + line.toward.dy * line.toward.dy
  claim result.doubled_square * squared_heading == 2 * line.side_of(point) * line.side_of(point)

  side = line.side_of(point)
  if line.toward.is_diagonal() {
    Length { doubled_square: side * side }
  } else {
    Length.of_units(side)
  }
}
