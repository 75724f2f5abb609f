// The paper partway through its folding, as shapes to draw.
import math { pi }
import ./figure
import ./fold { Fold }
import ./grid { Line }
import ./lens { place }
import ./paper { Paper, Step }
import ./sheet { Scrap, Seam }
import ./svg
import ./vector { Vector }

// The creases that one step has left on a piece.
pub data Crease { key step: Int, path: Text }

pub data Piece { key layer: Int, path: Text, creases: List<Crease> }

// `moved` has the pieces that the latest step swung over. Both lists go from the bottom up.
pub data Stage { resting: List<Piece>, moved: List<Piece> }

// The paper with only its first steps folded. The creases of the others still show.
pub fn Stage.new(whole: Paper, steps_left: Size) -> Stage {
  scraps = whole.unfolded(steps_left)
  latest: read Step? = whole.steps[..steps_left].last()
  var found = Stage { resting: [], moved: [] }
  for facet in figure.facets(scraps) {
    piece = Piece {
      layer: facet.layer,
      path: facet.path(),
      creases: creases_on(facet.layer, whole, scraps),
    }

    if latest?.has_moved(facet.layer) == true {
      found.moved.push(piece)
    } else {
      found.resting.push(piece)
    }
  }

  found
}

// Every crease, where it lies on the opened square.
pub fn crease_pattern(whole: Paper) -> List<Crease> { creases_on(0, whole, whole.unfolded(0)) }

fn creases_on(layer: Int, whole: Paper, scraps: [Scrap]) -> List<Crease> {
  var found = List<Crease>()
  for step, made in whole.steps {
    touching =
      made.creases.filter(it => scraps[it.first].layer == layer or scraps[it.second].layer == layer)
    if not touching.is_empty() {
      found.push(Crease { step, path: path_along(touching, scraps) })
    }
  }

  found
}

fn path_along(creases: [Seam], scraps: [Scrap]) -> Text {
  ends = creases.map(seam => sheet.place_of(seam, scraps))
  ends.map(((from, to)) => svg.through([from, to])).join("")
}

// A square part of the table.
pub data Frame { left: Int, top: Int, side: Int }

pub fn Frame.view_box(self) -> Text { "{@left} {@top} {@side} {@side}" }

// A frame that has room for the paper at every stage.
pub fn frame(whole: Paper) -> Frame {
  stages = List.filled_by(whole.steps.size + 1, left => figure.facets(whole.unfolded(left)))
  all = figure.outline_of(stages.flat_map(it => it))
  side = max(all.width(), all.height()) + 4
  Frame {
    left: (all.left() + all.right() - side) / 2,
    top: (all.top() + all.bottom() - side) / 2,
    side,
  }
}

// A fold's line, drawn well past the paper at both ends.
pub fn guide(line: Line) -> Text {
  (anchor, across) = (line.anchor(), line.toward.turned(2))
  "M{anchor.x - 60 * across.dx} {anchor.y - 60 * across.dy}l{120 * across.dx} {120 * across.dy}"
}

// How to draw the moved pieces of a stage while their fold is only partly closed. `is_reversed`
// means that they're still the way up that they were before it, and `tilt` runs from 0 to 1.
pub data Swing { transform: Text, is_reversed: Bool, tilt: F64 }

// `progress` is 0 when the fold is open, and 1 when it's closed.
pub fn Swing.new(making: Fold, progress: F64) -> Swing {
  normal = Vector.unit(making.line.toward)
  angle = pi * (1.0 - progress * progress * (3.0 - 2.0 * progress))

  // The table is seen from a slant, so that paper which stands on its edge can still be seen.
  slant = Vector { x: 0.3, y: -0.2 } * if making.style == :behind { -1.0 } else { 1.0 }

  // A point moves by `shift` for each unit that it lies from the line.
  shift = normal * (angle.cos() - 1.0) + slant * angle.sin()
  offset = normal.dot(place(making.line.anchor()))
  matrix = [
    1.0 + shift.x * normal.x, shift.y * normal.x,
    shift.x * normal.y, 1.0 + shift.y * normal.y,
    -shift.x * offset, -shift.y * offset,
  ]
  Swing {
    transform: "matrix({matrix.map(it => "{it.round_to(4)}").join(" ")})",
    is_reversed: normal.dot(shift) < -1.0,
    tilt: angle.sin(),
  }
}
