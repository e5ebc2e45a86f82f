fn segment(from_x: F64, from_y: F64, to_x: F64, to_y: F64) -> Segment {
  Segment {
    from: Point.nearest(Vector { x: from_x, y: from_y }),
    to: Point.nearest(Vector { x: to_x, y: to_y }),
  }
}

const level = segment(0.0, 0.0, 8.0, 0.0)

test "segments cross only if each passes through the other" {
  expect level.crosses(segment(2.0, -1.0, 2.0, 3.0))
  expect not level.crosses(segment(9.0, -1.0, 9.0, 3.0))
  expect not level.crosses(segment(2.0, 0.0, 2.0, 3.0))
  expect not level.crosses(segment(2.0, 0.0, 12.0, 0.0))
}

test "a segment touches its ends and what's between them" {
  expect level.touches(level.to) and level.touches(Point { x: 5, y: 0 })
  expect not level.touches(Point { x: 5, y: 1 }) and not level.touches(Point { x: -1, y: 0 })
}

test "distance is measured to the nearest part of a segment" {
  expect level.distance_to(Vector { x: 4.0, y: 2.0 }) == 2.0
  expect level.distance_to(Vector { x: 11.0, y: 4.0 }) == 5.0
}

test "the nearest place is on the segment, and none along it is nearer" (a: Segment, point: Point) {
  (from, to, place) = (a.from.place(), a.to.place(), point.place())
  nearest = a.nearest_to(place)
  expect (from.distance_to(nearest) + nearest.distance_to(to)).is_near(a.length(), 1e-9)
  for step in 0..=100 {
    expect a.distance_to(place) <= place.distance_to(from.toward(to, F64(step) / 100.0)) + 1e-9
  }
}

test "crossing segments agree on where they meet" (a: Segment, b: Segment) {
  if a.crosses(b) {
    expect a.place_at(a.meeting(b)).distance_to(b.place_at(b.meeting(a))) < 1e-9
  }
}

test "meetings can be ordered even across the whole grid" {
  diagonal = segment(-250.0, -250.0, 250.0, 250.0)
  near = diagonal.meeting(segment(-250.0, 249.0, 249.0, -250.0))
  far = diagonal.meeting(segment(-250.0, 250.0, 250.0, -250.0))
  expect near.is_less_than(far) and not far.is_less_than(near) and not far.is_less_than(far)
}
