import ./helpers { Peg, Scrawl, at, ladder_and_stray, pipe, scribble }
import ./pan { soft_time }

test "a sweet's figures are those of the piece that was lifted" {
  sweet = lift(ladder_and_stray(), at(50, 3)) else panic("the ladder is there")
  expect Kind.all.map(kind => sweet.count(kind)) == [1, 2, 1]
  expect sweet.syrup() == 2400 and sweet.joints.size == 12
  expect sweet.percent_lifted() == 80 and sweet.pieces_left == 1
  expect sweet.grip.distance_to(at(50, 0)) < 1e-9
}

test "what stays in the oil holds no syrup" {
  sweet = lift(ladder_and_stray(), at(50, 80)) else panic("the stray is there")
  expect sweet.openings.is_empty() and sweet.syrup() == 0 and sweet.joints.is_empty()
  expect sweet.percent_lifted() == 20 and sweet.left_behind.size == 8
}

test "open oil lifts nothing" { expect lift(ladder_and_stray(), at(50, 60)) is none }

test "a sweet counts the late crossings over and under it, and none between other pieces" {
  // Each strand sets before the next lands. Two posts cross the long bar, and one the short bar.
  var pan = Pan()
  for corners in [
    [(-40, 0), (80, 0)],
    [(-40, 40), (20, 40)],
    [(0, -20), (0, 90)],
    [(60, -20), (60, 20)],
    [(-100, -90), (-100, 90)],
  ] {
    pipe(edit pan, corners)
    pan.fry(soft_time)
  }

  spots = [at(-30, 0), at(-30, 40), at(0, 80), at(60, -19), at(-100, 0)]
  expect spots.map(spot => lift(pan, spot)?.late_crossings else -1) == [2, 1, 2, 1, 0]
  expect spots.all(spot => lift(pan, spot)?.pieces_left == 4)
}

test "the batter that glows is the batter that's lifted" (scrawls: List<Scrawl>, x: Peg, y: Peg) {
  (pan, spot) = (scribble(scrawls), at(20 * x + 3, 20 * y - 5))
  expect batter_at(pan, spot) == (lift(pan, spot)?.stretches else [])
}

// One strand round these corners, the first of which is (0, 0). Its ends cross there.
fn outline(corners: [(Int, Int)]) -> Pan {
  var pan = Pan()
  pipe(edit pan, [(-5, 0)] + corners[1..] + [(0, -5)])
  pan
}

fn box(width: Int, height: Int) -> Pan {
  outline([(0, 0), (width, 0), (width, height), (0, height)])
}

fn triangle(width: Int, height: Int) -> Pan { outline([(0, 0), (width, 0), (0, height)]) }

fn kinds_and_syrup(pan: Pan) -> (List<Kind>, Int) {
  sweet = lift(pan, at(0, 0)) else panic("the outline is there")
  (sweet.openings.map(opening => opening.kind()), sweet.syrup())
}

test "an opening is judged by how far it is across, and then by its area" {
  expect kinds_and_syrup(box(3, 30)) == ([], 0)
  expect kinds_and_syrup(box(5, 30)) == ([:pinhole], 0)
  expect kinds_and_syrup(box(7, 100)) == ([:pinhole], 0)
  expect kinds_and_syrup(triangle(9, 12)) == ([:pinhole], 0)
  expect kinds_and_syrup(triangle(15, 20)) == ([:pocket], 600)
  expect kinds_and_syrup(box(9, 9)) == ([:pocket], 324)
  expect kinds_and_syrup(box(20, 30)) == ([:pocket], 2400)
  expect kinds_and_syrup(box(20, 31)) == ([:window], 0)
}

test "a loose tail down an opening's middle doesn't narrow it" {
  width = each(10, 20)
  var pan = box(width, 30)
  pipe(edit pan, [(width / 2, -5), (width / 2, 28)])
  expect pan.joints.size == 2 and kinds_and_syrup(pan) == ([:pocket], 4 * 30 * width)
}

test "a piece that's taken out leaves the others as if it had never been piped" {
  var pan = Pan(), without = Pan()
  pipe(edit pan, [(-50, 0), (0, 0), (50, 0)])
  pipe(edit pan, [(40, -10), (40, 10)])
  for (pause, corners) in [
    (5000, [(-20, -30), (-20, 30)]),
    (1000, [(-30, 20), (30, 20)]),
    (5000, [(0, 10), (0, 30)]),
  ] {
    pan.fry(pause)
    without.fry(pause)
    pipe(edit pan, corners)
    pipe(edit without, corners)
  }

  expect pan.joints.size == 2 and pan.loose_crossings.size == 2
  expect left_after_lift(pan, at(50, 0)) == without
  expect without.joints.size == 1 and without.loose_crossings.size == 1
  expect left_after_lift(pan, at(100, 100)) == pan
}

// Where each of the crossings is, and when its upper stretch landed.
fn described(pan: Pan, crossings: [Crossing]) -> List<(Vector, Int)> {
  crossings.map(crossing => (pan.place_of(crossing), pan.stretches[crossing.over].laid_at))
}

test "every other piece comes out just as it would have" (scrawls: List<Scrawl>, x: Peg, y: Peg) {
  pan = scribble(scrawls)
  first = lift(pan, at(20 * x, 20 * y)) else return
  left = left_after_lift(pan, at(20 * x, 20 * y))
  expect left.stretches == first.left_behind and left.now == pan.now
  expect left.joints.size == pan.joints.size - first.joints.size
  for index, stretch in left.stretches {
    was_at = pan.stretches.find(stretch) else panic("it was in the pan")
    (before, after) = (Piece(pan, was_at), Piece(left, index))
    expect after.stretches(left) == before.stretches(pan)
    expect described(left, left.joints.filter(joint => after.has_both(joint)))
      == described(pan, pan.joints.filter(joint => before.has_both(joint)))
  }
}
