import ./helpers { at, pipe }
import ./openings { openings_in }
import ./pan { Batter, oil_radius, soft_time }
import ./piece { Piece }

fn piped(corners: [(Int, Int)]) -> Pan {
  var pan = Pan()
  pipe(edit pan, corners)
  pan
}

fn closed(take pan: Pan) -> Pan {
  _ = close_ring(edit pan)
  pan
}

fn areas(pan: Pan) -> List<Int> {
  openings_in(pan, Piece(pan, pan.stretches.size - 1)).map(opening => opening.area)
}

test "a strand that gets just 60 mm away and ends just 25 mm off closes, and no looser one does" {
  (span, gap, closes) = each((60.0, 25.0, true), (60.0, 25.1, false), (59.9, 25.0, false))
  var pan = Pan()
  expect pan.begin_strand(Point.nearest(Vector {}), Point.nearest(Vector { x: span }), Batter {})
  for corner in [Vector { x: 40.0, y: 40.0 }, Vector { y: gap }] {
    pan.fry(500)
    expect pan.extend_strand(Point.nearest(corner), Batter {})
  }

  after = closed(pan)
  expect if closes { after.joints.size == 1 and areas(after).size == 1 } else { after == pan }
}

test "a ring whose ends point straight at each other closes with one joint" {
  pan = closed(piped([(0, 0), (40, 0), (40, 80), (-40, 80), (-40, 0), (each(-25, -12, -3, -1), 0)]))
  expect pan.joints.size == 1 and areas(pan) is [6350..=6450]
}

test "a ring closes until its start sets, and after that gets no batter" {
  var pan = piped([(0, 0), (70, 0), (70, 70), (-10, 10)])
  pan.fry(soft_time - 1)
  expect closed(pan).joints.size == 1
  pan.fry(1)
  expect closed(pan) == pan
}

test "a ring whose first batter has set is joined a little further along" {
  var pan = piped([(0, 0), (8, 0)])
  pan.fry(100)
  for (x, y) in [(70, 0), (70, 70), (-10, 10)] {
    expect pan.extend_strand(Point.nearest(at(x, y)), Batter {})
  }

  pan.fry(soft_time - 100)
  expect closed(pan).joints.map(joint => joint.under) == [1]
  expect closed(pan).loose_crossings.is_empty()
}

test "a ring that has closed isn't closed again" {
  pan = closed(piped([(0, 0), (70, 0), (70, 70), (-10, 10)]))
  expect pan.joints.size == 1 and closed(pan) == pan
}

test "a flick goes round the tip of another strand, and joins one that bars its way" {
  (tip, joints) = each(((-3, 5), 1), ((50, 10), 2))
  var pan = piped([(-60, 4), tip])
  pipe(edit pan, [(0, 0), (70, 0), (70, 70), (-8, 70), (-8, 20)])
  expect closed(pan).joints.size == joints and areas(closed(pan)).max() is some(4500..=5500)
}

// Whatever a ring's shape, it keeps its batter, and gets a short run more that joins its start.
fn expect_to_close(pan: Pan) {
  after = closed(pan)
  (tip, first) = (pan.stretches.size, latest_strand_at(pan))
  flick = after.stretches[tip..]
  expect after.stretches[..tip] == pan.stretches and after.joints[..pan.joints.size] == pan.joints
  expect flick.all(it => it.continues and it.segment.to.place().length() < oil_radius)
  expect flick.sum(it => it.segment.length()) <= 40.0
  expect after.joints.any(joint => joint.under >= first and joint.over >= tip)
  expect not is_ring(after.stretches[first..])
}

type Offset = Int where -25 <= it <= 25

test "a ring closes wherever it ends and whichever way it's going" (
  x: Offset,
  y: Offset,
  back_x: Offset,
  back_y: Offset,
  bend: Offset,
) {
  // The second start is as near the rim as batter can land.
  left = each(0, -147)
  var pan = piped([(left, 0), (left + 3, bend), (left + 70, 40), (left + 70, 70)])
  for place in [at(left + x + back_x, y + back_y), at(left + x, y)] {
    _ = pan.extend_strand(Point.nearest(in_the_oil(place)), Batter {})
  }

  if is_ring(pan.stretches) { expect_to_close(pan) } else { expect closed(pan) == pan }
}

test "a ring closes from the widest gap, even if it was heading away" {
  end = Vector.polar(24.95, 0.4 * F64(each(0..16)))
  var pan = piped([(0, 0), (0, 1), (70, 1), (70, 70)])
  for place in [end + Vector.polar(8.0, 0.8 * F64(each(0..8))), end] {
    expect pan.extend_strand(Point.nearest(place), Batter {})
  }

  if is_ring(pan.stretches) { expect_to_close(pan) } else { expect closed(pan) == pan }
}
