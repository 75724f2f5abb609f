// The smallest octagon that holds some points, like a band stretched round them.
import ./grid { Heading, Point }

// How far the points reach along each heading, in the order of `Heading.all`.
pub type Outline { reaches: List<Int> }

pub fn Outline.around(points: [Point]) -> Outline {
  require not points.is_empty()

  Outline { reaches: Heading.all.map(heading => furthest(points, heading)) }
}

fn furthest(points: [Point], heading: Heading) -> Int {
  (dx, dy) = (heading.dx, heading.dy)
  points.map(point => point.x * dx + point.y * dy).max() else panic("there are no points")
}

fn Outline.reach(self, heading: Heading) -> Int { @reaches[Int(heading)] }

pub fn Outline.top(self) -> Int { -@reach(:up) }
pub fn Outline.bottom(self) -> Int { @reach(:down) }
pub fn Outline.left(self) -> Int { -@reach(:left) }
pub fn Outline.right(self) -> Int { @reach(:right) }
pub fn Outline.width(self) -> Int { @right() - @left() }
pub fn Outline.height(self) -> Int { @bottom() - @top() }

// The octagon is its box with a triangle cut from each corner. This is that triangle's short side.
fn Outline.cut(self, corner: Heading) -> Int {
  @reach(corner.turned(-1)) + @reach(corner.turned(1)) - @reach(corner)
}

pub fn Outline.area(self) -> Int {
  cuts = Heading.all.filter(heading => heading.is_diagonal()).map(corner => @cut(corner))
  @width() * @height() - cuts.sum(cut => cut * cut) / 2
}

// The corners go clockwise from the top, and one that two sides share is listed once.
pub fn Outline.corners(self) -> List<Point> {
  all = [
    Point { x: @right() - @cut(:up_right), y: @top() },
    Point { x: @right(), y: @top() + @cut(:up_right) },
    Point { x: @right(), y: @bottom() - @cut(:down_right) },
    Point { x: @right() - @cut(:down_right), y: @bottom() },
    Point { x: @left() + @cut(:down_left), y: @bottom() },
    Point { x: @left(), y: @bottom() - @cut(:down_left) },
    Point { x: @left(), y: @top() + @cut(:up_left) },
    Point { x: @left() + @cut(:up_left), y: @top() },
  ]
  var corners = List<Point>()
  for corner in all {
    if not corners.has(corner) { corners.push(corner) }
  }

  corners
}
