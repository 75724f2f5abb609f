// A creature that the player is folding by hand.
import json { Json }
import ./creature { max_genes }
import ./fold { Fold }
import ./grid { Heading, Line, reach }
import ./paper { Outcome }
import ./vector { Vector }

// A drag that's shorter than this is taken for a slip of the hand.
const shortest_drag = 1.5

// Each move is one fold, or a fold and its twin, so that Undo takes back both.
pub type Draft { moves: List<List<Fold>> = [] } where moves.sum(move => move.size) <= max_genes
pub Draft is Json

pub fn Draft.new() -> Draft { Draft {} }
pub fn Draft.folds(self) -> List<Fold> { @moves.flat_map(move => move) }
pub fn Draft.is_full(self) -> Bool { @folds().size >= max_genes }
pub fn Draft.undo(edit self) { _ = @moves.pop() }

// Only an inherited fold is ever skipped, so one that can't be made here is left off the list. The
// twin is made if it can be, and if there's room for it.
pub fn Draft.add(edit self, next: Fold, with_twin: Bool) -> Outcome {
  require not @is_full()

  var sheet = paper.folded(@folds())
  outcome = sheet.fold(next).outcome
  if outcome != :made { return outcome }

  wants_twin = with_twin and next.line.toward.dx != 0 and sheet.steps.size < max_genes
  has_twin = wants_twin and sheet.fold(next.mirrored()).outcome == :made
  @moves.push(if has_twin { [next, next.mirrored()] } else { [next] })
  :made
}

// Paper can be folded out beyond the part of the table where a fold can be placed.
pub type Aim = along(Line) | out_of_reach

// The line that comes nearest to folding the paper at `from` onto `to`.
pub fn aim_between(from: Vector, to: Vector) -> Aim? {
  if from.distance_to(to) < shortest_drag { return none }
  toward = Heading.up.turned(((to - from).bearing() / 45.0).round().to_int_clamped())

  // A cell is two units wide.
  middle = from.toward(to, 0.5) / 2.0
  level = (middle.x * F64(toward.dx) + middle.y * F64(toward.dy)).round().to_int_clamped()
  nearest = lines_at(level, toward)
    .min_by(line => middle.distance_to(Vector { x: F64(line.column), y: F64(line.row) }))
  if nearest is some(line) { Aim.along(line) } else { Aim.out_of_reach }
}

// The one line that lies this far along the heading, with each anchor that it can have.
fn lines_at(level: Int, toward: Heading) -> List<Line> {
  var found = List<Line>()
  for row in -reach..=reach {
    for column in -reach..=reach {
      if column * toward.dx + row * toward.dy == level { found.push(Line { column, row, toward }) }
    }
  }

  found
}
