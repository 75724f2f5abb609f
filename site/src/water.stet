// The lie of the pond: its open water, its current, its lily pads and the stone for drying on.
import ./vector { Vector }

pub const width = 960.0
pub const height = 640.0

pub const middle = Vector { x: 490.0, y: 320.0 }

// Things float within an ellipse that has these radii, which keeps them clear of the bank.
const open_water = Vector { x: 385.0, y: 235.0 }

pub data Disc { at: Vector, radius: F64 }

pub fn Disc.has(self, point: Vector) -> Bool { @at.distance_to(point) <= @radius }

pub const stone = Disc { at: Vector { x: 128.0, y: 520.0 }, radius: 108.0 }

pub const lily_pads: List<Disc> = [
  Disc { at: Vector { x: 290.0, y: 150.0 }, radius: 56.0 },
  Disc { at: Vector { x: 720.0, y: 480.0 }, radius: 62.0 },
  Disc { at: Vector { x: 825.0, y: 225.0 }, radius: 46.0 },
]

pub fn is_on_pad(point: Vector) -> Bool { lily_pads.any(pad => pad.has(point)) }

// This is 0 in the middle, and 1 at the edge of the open water.
pub fn remoteness(point: Vector) -> F64 {
  ((point.x - middle.x) / open_water.x).hypot((point.y - middle.y) / open_water.y)
}

// The point itself if it's afloat, or else one that is, on the way from there to the middle.
pub fn afloat(point: Vector) -> Vector {
  var found = middle.toward(point, 1.0 / max(1.0, remoteness(point)))
  while found.distance_to(stone.at) < stone.radius + 25.0 { found = found.toward(middle, 0.005) }
  found
}

// The water circles slowly clockwise. This is how far it goes in a second.
pub fn current(point: Vector) -> Vector {
  stretch = open_water.x / open_water.y
  Vector { x: (middle.y - point.y) * stretch, y: (point.x - middle.x) / stretch } * 0.05
}

// Places that are spread evenly over a disc however many are used, like the seeds of a sunflower.
pub fn scattered(number: Int, out_of: Int, radius: F64) -> Vector {
  Vector.along(137.5 * F64(number), radius * ((F64(number) + 0.5) / F64(out_of)).sqrt())
}
