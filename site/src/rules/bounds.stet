// An upright box, on the oil or in the picture.
import ./vector { Vector }

// These are its top left and bottom right corners.
pub data Bounds { low: Vector, high: Vector }

// The smallest that holds all of the places.
pub fn Bounds.around(places: [Vector]) -> Bounds {
  require not places.is_empty()

  var low = places[0], high = places[0]
  for place in places {
    low = Vector { x: min(low.x, place.x), y: min(low.y, place.y) }
    high = Vector { x: max(high.x, place.x), y: max(high.y, place.y) }
  }

  Bounds { low, high }
}

pub fn Bounds.size(self) -> Vector { @high - @low }

pub fn Bounds.middle(self) -> Vector { @low.toward(@high, 0.5) }

pub fn Bounds.overlaps(self, other: Bounds) -> Bool {
  @low.x < other.high.x
    and other.low.x < @high.x
    and @low.y < other.high.y
    and other.low.y < @high.y
}

test "each side goes as far as the furthest place" {
  bounds = Bounds.around([Vector { x: 1.0 }, Vector { x: -3.0, y: 8.0 }, Vector { y: -2.0 }])
  expect bounds == Bounds { low: Vector { x: -3.0, y: -2.0 }, high: Vector { x: 1.0, y: 8.0 } }
  expect bounds.size() == Vector { x: 4.0, y: 10.0 }
  expect bounds.middle() == Vector { x: -1.0, y: 3.0 }
}
