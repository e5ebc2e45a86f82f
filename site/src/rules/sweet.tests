import ./helpers { at, ladder_and_stray }

test "a sweet's figures are those of the piece that was lifted" {
  sweet = lift(ladder_and_stray(), at(50, 3)) else panic("the ladder is there")
  expect Kind.all.map(kind => sweet.count(kind)) == [1, 2, 1]
  expect sweet.syrup() == 2400 and sweet.joints.size == 10
  expect sweet.percent_lifted() == 80 and sweet.pieces_left == 1
  expect sweet.grip.distance_to(at(50, 0)) < 1e-9
}

test "what stays in the oil holds no syrup" {
  sweet = lift(ladder_and_stray(), at(50, 80)) else panic("the stray is there")
  expect sweet.openings.is_empty() and sweet.syrup() == 0 and sweet.joints.is_empty()
  expect sweet.percent_lifted() == 20 and sweet.left_behind.size == 7
}

test "open oil lifts nothing" { expect lift(ladder_and_stray(), at(50, 60)) is none }
