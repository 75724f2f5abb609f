// Writes places and lines as SVG wants them.
import ./grid { Point }
import ./vector { Vector }

pub trait Place { spelled(self) -> Text }

pub Point is Place {
  fn spelled(self) -> Text { "{@x} {@y}" }
}

pub Vector is Place {
  fn spelled(self) -> Text { "{@x.round_to(2)} {@y.round_to(2)}" }
}

// A path of straight lines.
pub fn through<T: Place>(places: [T]) -> Text {
  var path = ""
  for at, place in places {
    path.add("{if at == 0 { "M" } else { "L" }}{place.spelled()}")
  }

  path
}

pub fn polygon<T: Place>(corners: [T]) -> Text { "{through(corners)}Z" }
