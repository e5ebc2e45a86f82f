import math { tau }
import ./helpers { at }

fn walls_round(corners: [Vector]) -> List<Wall> {
  List.filled_by(corners.size, i => Wall { from: corners[i], to: corners[(i + 1) % corners.size] })
}

fn walls_through(corners: [(Int, Int)]) -> List<Wall> {
  walls_round(corners.map(((x, y)) => at(x, y)))
}

// Whether the walls measure what they should, if the biggest circle has this diameter.
fn measures(walls: [Wall], diameter: F64) -> Bool {
  found = across(walls, 4) else 3
  (found == 3 or F64(found) <= diameter + 1e-9) and diameter < F64(found) + 1.1
}

test "a triangle is as far across as four times its area over its perimeter" (
  xs: [i8; 3],
  ys: [i8; 3],
) {
  scale = each(0.13, 1.0)
  corners = List.filled_by(3, i => at(xs[i], ys[i]) * scale)
  (a, b, c) = (corners[0], corners[1], corners[2])
  area = (b - a).cross(c - a).abs() / 2.0
  perimeter = a.distance_to(b) + b.distance_to(c) + c.distance_to(a)
  expect measures(walls_round(corners), if area == 0.0 { 0.0 } else { 4.0 * area / perimeter })
}

test "a slot is as far across as it's wide, at any angle, on each side of the limits" (turn: u8) {
  (width, expected) = each((3.99, none), (4.11, some(4)), (7.99, some(7)), (8.11, some(8)))
  angle = tau * F64(turn) / 256.0
  (along, aside) = (Vector.polar(30.0, angle), Vector.polar(width, angle + tau / 4.0))
  expect across(walls_round([Vector {}, along, along + aside, aside]), 4) == expected
}

test "the room in a horseshoe's mouth doesn't count" {
  walls = walls_through([(0, 0), (60, 0), (60, 5), (5, 5), (5, 55), (60, 55), (60, 60), (0, 60)])

  // The biggest circle is in a corner, and is 5.86 mm across.
  expect across(walls, 4) == 5 and across(walls, 6) is none
}

test "nor does the room on an island" {
  shore = walls_through([(0, 0), (60, 0), (60, 60), (0, 60)])
  island = walls_through([(5, 5), (5, 55), (55, 55), (55, 5)])
  expect across(shore + island, 4) == 5
}

test "a small room is found at the end of a long, narrow passage" {
  walls = walls_through([(0, 0), (200, 0), (200, 9), (190, 9), (190, 2), (0, 2)])
  expect measures(walls, 9.0)
}

test "no walls leave no room" { expect across([], 4) is none }
