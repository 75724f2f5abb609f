// A place or a movement in the pond, with y pointing down.
pub data Vector { x: F64 = 0.0, y: F64 = 0.0 }
pub Vector is vector

// A bearing is in degrees, clockwise from straight up.
pub fn Vector.along(bearing: F64, length: F64) -> Vector {
  Vector { x: bearing.to_radians().sin(), y: -bearing.to_radians().cos() } * length
}

pub fn Vector.bearing(self) -> F64 { @x.atan2(-@y).to_degrees() }
pub fn Vector.length(self) -> F64 { @x.hypot(@y) }
pub fn Vector.distance_to(self, other: Vector) -> F64 { (other - self).length() }

pub fn Vector.toward(self, other: Vector, fraction: F64) -> Vector {
  self + (other - self) * fraction
}
