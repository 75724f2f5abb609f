// Lays out the picture of one fold, or of the finished creature.
import ./craft { Move }
import ./cutout { Bend }
import ./figure { Facet, Figure }
import ./grid { Heading, Point }
import ./lens { Lens, place }
import ./runs { Run, Span }
import ./vector { Vector }

// Two pictures fit across a page, and four down it with their captions.
pub const size = Vector { x: 90.0, y: 54.0 }

const margin = 2.0

// The room that a measurement's label takes.
pub const label_size = Vector { x: 11.5, y: 4.0 }

// A flap that would hide the edges of the paper under it, by lying exactly on them, is drawn this
// far askew for each unit from the line.
const flap_skew = 0.17

// An arrow bows out by this much of the distance from the tip to the line.
const bow = 0.4

// A fold is hard to follow if its tip is nearer to the line than this, or its line is shorter.
const least_reach = 7.0
const least_line = 4.5

// A close-up makes it this large.
const enlarged = 11.0

pub const close_up_radius = 22.0
pub const close_up_middle = Vector { x: 67.0, y: 27.0 }

// One layer of paper, or the part of it that moves or stays.
pub data Leaf { key layer: Int, corners: List<Vector> }

fn leaf_of(facet: Facet) -> Leaf {
  Leaf { layer: facet.layer, corners: facet.corners.map(place) }
}

// All of these are on the table, and the leaves go from the bottom up. `tip` is as far from the
// line as any paper that moves, and `foot` is the nearest point of the line to it. The arrow goes
// from the tip, by way of `crest`, to `landing`.
pub data Diagram {
  staying: List<Leaf>,
  moving: List<Leaf>,
  leaves_paper_under: Bool,
  hidden: List<Run>,
  lines: List<Run>,
  bend: Bend,
  toward: Heading,
  tip: Vector,
  foot: Vector,
  crest: Vector,
  landing: Vector,
}

pub fn Diagram.new(move: Move) -> Diagram {
  line = move.fold.line
  lines = lines_along(move.places())
  hinge = middle_of(longest(lines))
  tip = move.tips().min_by(it => place(it).distance_to(hinge)) else panic("nothing moves")
  landing = place(line.reflect(tip))
  foot = place(tip).toward(landing, 0.5)

  // The arrow bows away from the middle of the paper, where it has least to hide.
  shape = figure.outline_of(figure.facets(move.scraps))
  center =
    Vector { x: F64(shape.left() + shape.right()), y: F64(shape.top() + shape.bottom()) } / 2.0
  sideways = Vector.unit(line.toward.turned(2))
  outward = if sideways.dot(foot - center) < 0.0 { sideways * -1.0 } else { sideways }

  // The skew runs along the line, so it changes neither the hinge nor any distance from it.
  leaves_paper_under = move.leaves_paper_under()
  hidden = lines_along(move.hidden_edges())
  skew = outward * if leaves_paper_under and hidden.is_empty() { flap_skew } else { 0.0 }
  way = Vector.unit(line.toward)
  depth = foot.distance_to(landing)
  Diagram {
    staying: figure.facets(move.staying()).map(leaf_of),
    moving: figure.facets(move.moving()).map(facet => Leaf {
      layer: facet.layer,
      corners: facet.corners.map(it => place(it) + skew * way.dot(foot - place(it))),
    }),
    leaves_paper_under,
    hidden,
    lines,
    bend: if move.fold.style == :behind { :mountain } else { :valley },
    toward: line.toward,
    tip: place(tip) + skew * depth,
    foot: foot + skew * depth,
    crest: foot + (skew + outward * bow) * depth,
    landing,
  }
}

fn lines_along(edges: [(Point, Point)]) -> List<Run> {
  runs.joined(Set.of(edges.map(ends => Span(ends))).keys())
}

fn longest(lines: [Run]) -> Run {
  lines.max_by(it => it.spans.size) else panic("it has no crease")
}

fn middle_of(line: Run) -> Vector { place(line.from()).toward(place(line.to()), 0.5) }

// The tip may overhang the end of the fold's line. Then this is that end, which a hairline joins to
// the foot of the measure.
pub fn Diagram.overhung_end(self) -> Vector? {
  ends = @lines.map(line => (place(line.from()), place(line.to())))
  if ends.any(((from, to)) => (from - @foot).dot(to - @foot) < 0.001) { return none }
  ends.flat_map(((from, to)) => [from, to]).min_by(end => end.distance_to(@foot))
}

// A round window on part of the paper, to the right of the whole. The arrow and the measure are
// drawn in it if `has_arrow`.
pub data CloseUp { lens: Lens, has_arrow: Bool }

pub data Layout { whole: Lens, close_up: CloseUp? }

// Each diagram is as large as it can be, so the scale grows as the paper is folded smaller. A fold
// that's still too small gets a close-up.
pub fn Diagram.layout(self) -> Layout {
  places = (@staying + @moving).flat_map(leaf => leaf.corners) + [@foot, @crest, @landing]
  alone = fit(places, size, @toward)
  (reach, line) = (@tip.distance_to(@foot), longest(@lines))
  if reach * alone.scale >= least_reach and line.length() * alone.scale >= least_line {
    return Layout { whole: alone, close_up: none }
  }

  // The whole keeps its arrow if it's only the line that's too small.
  room = Vector { x: close_up_middle.x - close_up_radius - 1.0, y: size.y }
  has_arrow = reach * fit(places, room, @toward).scale < least_reach
  window = Lens {
    focus: if has_arrow { @foot.toward(@tip, 0.2) } else { middle_of(line) },
    middle: close_up_middle,
    scale: enlarged / if has_arrow { reach } else { line.length() },
  }

  // A ring on the whole shows where the window is.
  ring = Vector { x: 1.0, y: 1.0 } * close_up_radius / window.scale
  ringed = places + [window.focus - ring, window.focus + ring]
  Layout {
    whole: fit(ringed, room, if has_arrow { none } else { @toward }),
    close_up: CloseUp { lens: window, has_arrow },
  }
}

// The lens that the arrow and the measure are drawn by.
pub fn Layout.arrow_lens(self) -> Lens {
  if @close_up is some(window) and window.has_arrow { window.lens } else { @whole }
}

// Given a fold's heading, this leaves room for a label beyond its tip.
fn fit(places: [Vector], room: Vector, toward: Heading?) -> Lens {
  label = toward.map(label_along) else Vector {}
  left = Vector {
    x: room.x - label.x.abs() - 2.0 * margin,
    y: room.y - label.y.abs() - 2.0 * margin,
  }

  Lens.fitting(places, (room + label) / 2.0, left)
}

fn label_along(heading: Heading) -> Vector {
  Vector { x: label_size.x * F64(heading.dx), y: label_size.y * F64(heading.dy) }
}

// These are in the picture. A measure is a line with a tick across each end, and a label.
pub data Measure { from: Vector, to: Vector, label: Vector }

// The label is on the line if there's room for it, and otherwise beyond the tip.
pub fn Diagram.measure(self, by: Lens) -> Measure {
  (from, to) = (by.show(@foot), by.show(@tip))
  if from.distance_to(to) >= 2.0 * label_size.x {
    return Measure { from, to, label: from.toward(to, 0.4) }
  }

  Measure { from, to, label: to - label_along(@toward) / 2.0 - Vector.unit(@toward) }
}

// An arrow's shaft is a curve that's pulled toward `pull`, and its head points along `bearing`.
pub data Arrow { from: Vector, pull: Vector, to: Vector, bearing: F64 }

pub fn Diagram.arrow(self, by: Lens) -> Arrow {
  (from, to) = (by.show(@tip), by.show(@landing))
  pull = from.toward(to, 0.5).toward(by.show(@crest), 2.0)
  Arrow { from, pull, to, bearing: (to - pull).bearing() }
}

// The finished creature, with its width measured below it and its height on the right.
pub data Finish { leaves: List<Leaf>, lens: Lens, width: Measure, height: Measure }

pub fn Finish.new(facets: [Facet], shape: Figure) -> Finish {
  leaves = facets.map(leaf_of)

  // The eyes may stick out past the paper.
  (eyes, reach) = (place(shape.eyes.middle), F64(shape.eyes.spread) + 2.0)
  box = [
    Vector { x: F64(shape.outline.left()), y: F64(shape.outline.top()) },
    Vector { x: F64(shape.outline.right()), y: F64(shape.outline.bottom()) },
  ]
  face = [eyes - Vector { x: reach, y: 2.0 }, eyes + Vector { x: reach, y: 3.0 }]
  gap = 3.0
  taken = label_size + Vector { x: gap + 1.0, y: gap + 1.0 }
  room = size - taken - Vector { x: 2.0 * margin, y: 2.0 * margin }
  by = Lens.fitting([box[0], box[1], face[0], face[1]], (size - taken) / 2.0, room)
  (near, far) = (by.show(box[0]), by.show(box[1]))
  right = max(far.x, by.show(face[1]).x) + gap
  below = max(far.y, by.show(face[1]).y) + gap
  middle = near.toward(far, 0.5)
  Finish {
    leaves,
    lens: by,
    width: Measure {
      from: Vector { x: near.x, y: below },
      to: Vector { x: far.x, y: below },
      label: Vector { x: middle.x, y: below + 1.0 + label_size.y / 2.0 },
    },
    height: Measure {
      from: Vector { x: right, y: near.y },
      to: Vector { x: right, y: far.y },
      label: Vector { x: right + 1.0 + label_size.x / 2.0, y: middle.y },
    },
  }
}
