// Measures the paper in millimeters, for each size that its square can be cut to.
import json { Json }
import ./sheet { radius }

// The length of the square's side.
pub table Side | centimeters: Int {
  small        | 12
  medium       | 15
  large        | 18
}

pub Side is Json

pub fn Side.millimeters(self) -> Int { 10 * @centimeters }

// A length on the table. One that runs at a slant isn't a whole number of units, but twice its
// square is. So it's kept as that, and only rounded once.
pub data Length { doubled_square: Size }

pub fn Length.of_units(units: Int) -> Length { Length { doubled_square: 2 * units * units } }

pub fn Length.millimeters(self, side: Side) -> Int {
  // The square's side, squared, is 512 units. So this is the exact length times 32, squared.
  spec exact = @doubled_square * side.millimeters() * side.millimeters()
  claim result >= 0 and exact < (32 * result + 16) * (32 * result + 16)
  claim result == 0 or (32 * result - 16) * (32 * result - 16) <= exact

  ((@doubled_square * side.millimeters() * side.millimeters()).isqrt() + radius) / (2 * radius)
}
