// Joins the short edges of tiles into straight lines, so that dashes can run evenly along them.
import ./grid { Point }
import ./svg

// An edge of a tile. It points down, or to the right if it's level.
pub data Span { from: Point, to: Point }

pub fn Span.new(ends: (Point, Point)) -> Span {
  claim (result.from, result.to) == ends or (result.to, result.from) == ends

  (one, other) = ends
  if (one.y, one.x) < (other.y, other.x) {
    Span { from: one, to: other }
  } else {
    Span { from: other, to: one }
  }
}

fn Span.stride(self) -> (Int, Int) { (@to.x - @from.x, @to.y - @from.y) }

// Spans that are on one line come together in this order, each after the one that it continues.
fn Span.order(self) -> (Int, Int, Int, Int, Int) {
  (dx, dy) = @stride()
  (dx, dy, @from.x * dy - @from.y * dx, @from.y, @from.x)
}

fn Span.continues(self, earlier: Span) -> Bool {
  @from == earlier.to and @stride() == earlier.stride()
}

// Spans that lie end to end in a straight line.
pub data Run { spans: List<Span> } where spans.size > 0

pub fn Run.from(self) -> Point { @spans[0].from }
pub fn Run.to(self) -> Point { @spans[@spans.size - 1].to }
pub fn Run.length(self) -> F64 { F64(@to().x - @from().x).hypot(F64(@to().y - @from().y)) }
pub fn Run.path(self) -> Text { svg.through([@from(), @to()]) }

pub spec fn is_straight(spans: [Span]) -> Bool {
  every later in 1..spans.size {
    (one, next) = (spans[later - 1], spans[later])
    next.from == one.to
      and next.to.x - next.from.x == one.to.x - one.from.x
      and next.to.y - next.from.y == one.to.y - one.from.y
  }
}

pub fn joined(spans: [Span]) -> List<Run> {
  // Each span is in just one run, which has no gap or corner.
  claim is_permutation(result.flat_map(run => run.spans), spans)
  claim every run in result { is_straight(run.spans) }

  var found = List<Run>()
  var open = List<Span>()
  ordered = spans.sorted_by(it => it.order())
  for at, span in ordered {
    invariant found.flat_map(run => run.spans) + open == ordered[..at]

    if open.last() is some(latest) and not span.continues(latest) {
      found.push(Run { spans: open })
      open = []
    }

    open.push(span)
  }

  if not open.is_empty() { found.push(Run { spans: open }) }
  found
}
