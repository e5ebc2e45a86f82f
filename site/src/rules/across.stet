// How far a gap is across, which is the diameter of the biggest circle that fits inside it.
import math { pi }
import ./bounds { Bounds }
import ./vector { Vector }

// A circle that fits with less than this many millimeters to spare may be missed.
const slack = 0.1

// Walls head the same way round a gap, and the other way round an island in it.
pub data Wall { from: Vector, to: Vector }

// A square where the circle's center might be. `reach` is from its middle to its corners, and
// `depth` is from its middle to the nearest wall, which is negative outside the gap. Only the walls
// that are `near` can be the nearest to any part of it.
data Square { middle: Vector, reach: F64, depth: F64, near: List<Wall> }

// In whole millimeters, rounded down. Returns none if that's under `least`.
pub fn across(walls: [Wall], least: Size) -> Int? {
  // It's never too much, since a circle of that size does fit.
  claim if result is some(diameter) {
    diameter >= least and any center: Vector { fits(walls, center, diameter) }
  }

  (center, diameter) = try find_circle(walls, least)
  if not fits(walls, center, diameter) { panic("the circle that was found doesn't fit") }
  diameter
}

fn fits(walls: [Wall], center: Vector, diameter: Int) -> Bool {
  is_inside(walls, center) and walls.all(wall => 2.0 * wall.distance_to(center) >= F64(diameter))
}

// No place in a square is deeper than its middle by more than its reach. So this quarters each
// square until it can't hold the center of a circle that's a millimeter wider than the best so far.
fn find_circle(walls: [Wall], least: Size) -> (Vector, Int)? {
  var best: (Vector, Int)? = none, squares = List<Square>()
  squares.push(try square_around(walls))
  var wanted: Int = least
  while squares.pop() is some(square) {
    diameter = (2.0 * square.depth).floor().to_int_clamped()
    if diameter >= wanted {
      best = (square.middle, diameter)
      wanted = diameter + 1
    }

    if 2.0 * (square.depth + square.reach) >= F64(wanted) + slack {
      for corner in 0..4 { squares.push(square.quarter(corner, walls)) }
    }
  }

  best
}

fn square_around(walls: [Wall]) -> Square? {
  bounds = Bounds.around([(try walls.first()).from] + walls.map(wall => wall.to))
  (middle, size) = (bounds.middle(), bounds.size())
  reach = max(size.x, size.y) * 0.5.sqrt()
  Square(middle, reach, distance_to(walls, middle), is_inside(walls, middle), walls)
}

fn Square.quarter(self, corner: Int, walls: [Wall]) -> Square {
  reach = @reach / 2.0
  middle = @middle + Vector.polar(reach, (F64(corner) + 0.5) * pi / 2.0)
  distance = distance_to(@near, middle)

  // If the clear ground round each of the two middles overlaps well, no wall is between them.
  is_same_side = distance + @depth.abs() > 1.1 * reach
  is_in = if is_same_side { @depth > 0.0 } else { is_inside(walls, middle) }
  Square(middle, reach, distance, is_in, @near)
}

fn Square.new(middle: Vector, reach: F64, distance: F64, is_in: Bool, walls: [Wall]) -> Square {
  near = walls.filter(wall => wall.distance_to(middle) <= distance + 2.0 * reach)
  Square { middle, reach, depth: if is_in { distance } else { -distance }, near }
}

// Seen from inside, the walls go round a full turn, and from anywhere else, they go round none.
// Unlike a ray, this can't slip between two walls whose ends differ by rounding.
fn is_inside(walls: [Wall], place: Vector) -> Bool {
  turned = walls.sum(wall => {
    (from, to) = (wall.from - place, wall.to - place)
    from.cross(to).atan2(from.dot(to))
  })

  turned.abs() > pi
}

fn distance_to(walls: [Wall], place: Vector) -> F64 {
  var nearest = F64.infinity()
  for wall in walls { nearest = min(nearest, wall.distance_to(place)) }

  nearest
}

fn Wall.distance_to(self, place: Vector) -> F64 { place.distance_to(place.nearest_on(@from, @to)) }
