import ./grid { Heading }

// A place or a movement on anything flat: the pond, the mat or a craft sheet. y points down.
pub data Vector { x: F64 = 0.0, y: F64 = 0.0 }
pub Vector is vector

// A bearing is in degrees, clockwise from straight up.
pub fn Vector.along(bearing: F64, length: F64) -> Vector {
  Vector { x: bearing.to_radians().sin(), y: -bearing.to_radians().cos() } * length
}

// One unit along a heading. A sine leaves a tiny error in it, which is all that picks the side for
// a diagram's arrow if the fold is on the paper's axis. So an exact one would flip some arrows.
pub fn Vector.unit(heading: Heading) -> Vector { Vector.along(45.0 * F64(Int(heading)), 1.0) }

pub fn Vector.bearing(self) -> F64 { @x.atan2(-@y).to_degrees() }
pub fn Vector.length(self) -> F64 { @x.hypot(@y) }
pub fn Vector.dot(self, other: Vector) -> F64 { @x * other.x + @y * other.y }
pub fn Vector.distance_to(self, other: Vector) -> F64 { (other - self).length() }

pub fn Vector.toward(self, other: Vector, fraction: F64) -> Vector {
  self + (other - self) * fraction
}
