import ./helpers { Move, Peg, at, ladder_and_stray, pipe, scribble }
import ./pan { soft_time }

test "a sweet's figures are those of the piece that was lifted" {
  sweet = lift(ladder_and_stray(), at(50, 3)) else panic("the ladder is there")
  expect Kind.all.map(kind => sweet.count(kind)) == [1, 2, 1]
  expect sweet.syrup() == 2400 and sweet.joints.size == 10
  expect sweet.percent_lifted() == 80 and sweet.pieces_left == 1
  expect sweet.grip.distance_to(at(50, 0)) < 1e-9
}

test "what stays in the oil holds no syrup" {
  sweet = lift(ladder_and_stray(), at(50, 80)) else panic("the stray is there")
  expect sweet.openings.is_empty() and sweet.syrup() == 0 and sweet.joints.is_empty()
  expect sweet.percent_lifted() == 20 and sweet.left_behind.size == 7
}

test "open oil lifts nothing" { expect lift(ladder_and_stray(), at(50, 60)) is none }

test "a sweet counts the late crossings over and under it, and none between other pieces" {
  // Each strand sets before the next lands. Two posts cross the long bar, and one the short bar.
  var pan = Pan()
  for corners in [
    [(-40, 0), (80, 0)],
    [(-40, 40), (20, 40)],
    [(0, -20), (0, 90)],
    [(60, -20), (60, 20)],
    [(-100, -90), (-100, 90)],
  ] {
    pipe(edit pan, corners)
    pan.fry(soft_time)
  }

  spots = [at(-30, 0), at(-30, 40), at(0, 80), at(60, -19), at(-100, 0)]
  expect spots.map(spot => lift(pan, spot)?.late_crossings else -1) == [2, 1, 2, 1, 0]
  expect spots.all(spot => lift(pan, spot)?.pieces_left == 4)
}

test "the batter that glows is the batter that's lifted" (moves: List<Move>, x: Peg, y: Peg) {
  (pan, spot) = (scribble(moves), at(20 * x + 3, 20 * y - 5))
  expect batter_at(pan, spot) == (lift(pan, spot)?.stretches else [])
}
