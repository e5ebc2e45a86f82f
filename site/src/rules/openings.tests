import ./geometry
import ./helpers { Scrawl, pipe, scribble }
import ./pan { soft_time }

fn areas(pan: Pan, gripped: Int = 0) -> List<Int> {
  closed_gaps(pan, Piece(pan, gripped)).map(gap => gap.area).sorted()
}

// A loop that's 30 by 20, with a tail at each end.
const loop_corners: List<(Int, Int)> = [(-5, 0), (30, 0), (30, 20), (0, 20), (0, -5)]

fn one_loop() -> Pan {
  var pan = Pan()
  pipe(edit pan, loop_corners)
  pan
}

test "a loop is one opening, whichever way it's piped" {
  var backward = Pan()
  pipe(edit backward, loop_corners.reversed())
  expect areas(one_loop()) == [600] and areas(backward) == [600]
}

test "a loop that doesn't cross itself is open" {
  var pan = Pan()
  pipe(edit pan, [(0, 0), (30, 0), (30, 20), (0, 20), (0, 1)])
  expect areas(pan).is_empty()
}

test "a loop that crosses itself too late is open" {
  var pan = Pan()
  pipe(edit pan, loop_corners[..4])
  pan.fry(soft_time)
  expect pan.extend_strand(geometry.Point.nearest(helpers.at(0, -5)), pan.stretches[0].batter)
  expect pan.loose_crossings.size == 1 and areas(pan).is_empty()
}

test "a bar across a loop makes two openings, and not three" {
  var pan = one_loop()
  pipe(edit pan, [(10, -5), (10, 25)])
  expect areas(pan) == [200, 400]
}

test "a bar that didn't join is left behind, and divides nothing" {
  var pan = one_loop()
  pan.fry(soft_time)
  pipe(edit pan, [(10, -5), (10, 25)])
  expect areas(pan) == [600] and areas(pan, gripped: 4).is_empty()
}

test "a tail that lies loose across a loop doesn't divide it" {
  var pan = Pan()
  pipe(edit pan, loop_corners + [(10, -5)])
  pan.fry(soft_time)
  expect pan.extend_strand(geometry.Point.nearest(helpers.at(10, 25)), pan.stretches[0].batter)
  expect areas(pan) == [600]
}

test "a loop inside another is taken out of its area" {
  var pan = one_loop()
  pipe(edit pan, [(-5, 5), (20, 5), (20, 15), (10, 15), (10, 2)])
  expect areas(pan) == [100, 500]
}

test "each place is in the opening that surrounds it, and no other" {
  var pan = one_loop()
  pipe(edit pan, [(-5, 5), (20, 5), (20, 15), (10, 15), (10, 2)])
  openings = openings_in(pan, Piece(pan, 0))
  for (x, y, expected) in [(15, 10, 100), (5, 10, 500), (25, 15, 500), (-2, 2, 0), (35, 10, 0)] {
    expect openings.filter(it => it.contains(helpers.at(x, y))).sum(it => it.area) == expected
  }
}

test "size alone decides what holds syrup" {
  sizes = [(4, 13), (7, 600), (7, 601), (8, 50), (8, 600), (8, 601)]
  kinds = sizes.map(((across, area)) => Opening { area, across, outlines: [] }.kind())
  expect kinds == [:pinhole, :pinhole, :pinhole, :pocket, :pocket, :window]
}

test "while all is soft, the count follows Euler's formula" (scrawls: List<Scrawl>) {
  pan = scribble(scrawls, pause: 0)
  if pan.stretches.is_empty() { return }
  piece = Piece(pan, 0)
  joints = pan.joints.count(joint => piece.has_both(joint))
  strands = piece.stretches(pan).count(stretch => not stretch.continues)
  expect areas(pan).size == joints - strands + 1
}

test "outlines enclose the area that's reported" (scrawls: List<Scrawl>) {
  pan = scribble(scrawls)
  if pan.stretches.is_empty() { return }
  for gap in closed_gaps(pan, Piece(pan, 0)) {
    var area = 0.0
    for outline in gap.outlines {
      for i, a in outline {
        b = outline[(i + 1) % outline.size]
        area += (a.x - b.x) * (a.y + b.y) / 2.0
      }
    }

    expect gap.area >= 0 and area.is_near(F64(gap.area), 0.501)
  }
}
