// Puts part of the table into a picture, whose units are about a millimeter on the printed page.
import ./grid { Point }
import ./runs { Run }
import ./svg { Place }
import ./vector { Vector }

pub fn place(point: Point) -> Vector { Vector { x: F64(point.x), y: F64(point.y) } }

// `focus` is on the table, and is shown at `middle` in the picture.
pub data Lens { focus: Vector, middle: Vector, scale: F64 }

// Shows the places as large as it can, in a box of the size `room` round `middle`.
pub fn Lens.fitting(places: [Vector], middle: Vector, room: Vector) -> Lens {
  (left, right) = extremes(places.map(it => it.x))
  (top, bottom) = extremes(places.map(it => it.y))
  Lens {
    focus: Vector { x: left + right, y: top + bottom } / 2.0,
    middle,
    scale: min(room.x / (right - left), room.y / (bottom - top)),
  }
}

fn extremes(values: [F64]) -> (F64, F64) {
  var low = values[0], high = values[0]
  for value in values { (low, high) = (min(low, value), max(high, value)) }
  (low, high)
}

pub fn Lens.show(self, at: Vector) -> Vector { @middle + (at - @focus) * @scale }

// The transform that does the same as `show`.
pub fn Lens.transform(self) -> Text {
  "translate({@show(Vector {}).spelled()}) scale({@scale.round_to(4)})"
}

pub fn Lens.polygon(self, corners: [Vector]) -> Text { svg.polygon(corners.map(it => @show(it))) }

pub fn Lens.line(self, run: Run) -> Text {
  svg.through([@show(place(run.from())), @show(place(run.to()))])
}
