// The marks on the square that's cut out: its mountains and valleys, and the steps' numbers.
import ./grid { Point }
import ./paper { Paper }
import ./runs { Run, Span }
import ./sheet {
  Scrap, Seam, has_face_inside, is_bent, is_face_up, place_of, scrap_count, seams, square,
}

// A crease with at least this many spans has room for a number, without losing its dashes.
const roomy = 4

// These are as seen from the paper's face.
pub type Bend = valley | mountain

// In a valley the two faces meet, so the lower side of it lies face up.
fn bend_at(seam: Seam, scraps: [Scrap]) -> Bend {
  require scraps.size == scrap_count

  lower = min(scraps[seam.first].layer, scraps[seam.second].layer)
  if is_face_up(lower) { :valley } else { :mountain }
}

// The creases of one step that are bent one way. Steps count from 0.
pub data Mark { step: Size, bend: Bend, creases: List<Seam> }

// Each step has two marks, which may be empty.
pub fn marks(whole: Paper) -> List<Mark> {
  // Every crease is in exactly one mark, and nothing is marked where the paper is flat.
  claim every seam in seams {
    result.count(mark => mark.creases.has(seam)) == if is_bent(seam, whole.scraps) { 1 } else { 0 }
  }

  claim every mark in result {
    every seam in mark.creases { mark.creases.count_of(seam) == seams.count_of(seam) }
  }

  // It's marked with the step that made it, and just as the finished paper is bent there.
  claim every mark in result {
    mark.step < whole.steps.size and every seam in mark.creases {
      seams.has(seam)
        and whole.steps[mark.step].creases.has(seam)
        and (mark.bend == :valley) == has_face_inside(seam, whole.scraps)
    }
  }

  var found = List<Mark>()
  for step in 0..whole.steps.size {
    invariant every seam in seams {
      found.count(mark => mark.creases.has(seam))
        == whole.steps[..step].count(done => done.creases.has(seam))
    }

    found.push(mark_for(whole, step, :valley))
    found.push(mark_for(whole, step, :mountain))
  }

  found
}

fn mark_for(whole: Paper, step: Size, bend: Bend) -> Mark {
  require step < whole.steps.size

  creases = seams.filter(
    seam => whole.steps[step].creases.has(seam) and bend_at(seam, whole.scraps) == bend
  )
  Mark { step, bend, creases }
}

// The lines to draw, where they lie on the opened square.
pub fn Mark.lines(self) -> List<Run> {
  claim is_permutation(
    result.flat_map(run => run.spans),
    @creases.map(seam => Span(place_of(seam, square))),
  )
  claim every run in result { runs.is_straight(run.spans) }

  runs.joined(@creases.map(seam => Span(place_of(seam, square))))
}

// `at` is on the printed square, which is turned so that its top corner is at the upper left. Its
// sides are at -16 and 16.
pub data Label { step: Size, at: Point }

// A step is numbered on its longest crease, and on any other that has room. Of equals, the last is
// taken, which keeps a number out of the corner that's marked "top".
pub fn labels(all: [Mark]) -> List<Label> {
  var found = List<Label>()
  for step, its_marks in all.group_by(mark => mark.step) {
    lines = its_marks.flat_map(mark => mark.lines()).sorted_by(it => (it.spans.size, it.from().y))
    for at, line in lines {
      if line.spans.size >= roomy or at == lines.size - 1 {
        found.push(Label { step, at: printed_middle(line.spans[line.spans.size / 2]) })
      }
    }
  }

  found
}

// The middle of each seam is a whole point of its own on the printed square. So labels that are one
// unit wide never cover each other.
fn printed_middle(span: Span) -> Point {
  (x, y) = (span.from.x + span.to.x, span.from.y + span.to.y)
  Point { x: (x + y) / 2, y: (y - x) / 2 }
}
