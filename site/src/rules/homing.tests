import ./geometry { Point }
import ./helpers { Scrawl, at, pipe, scribble }
import ./pan { Batter, soft_time }
import ./vector { Vector }

fn ends_in_ring(pan: Pan) -> Bool { is_ring(pan.stretches[latest_strand_at(pan)..]) }

fn makes_ring(corners: [(Int, Int)]) -> Bool {
  var pan = Pan()
  pipe(edit pan, corners)
  ends_in_ring(pan)
}

test "a ring gets at least 60 mm away, and ends within 25 mm" {
  (span, gap, expected) = each((60.0, 25.0, true), (60.0, 25.1, false), (59.9, 25.0, false))
  var pan = Pan()
  expect pan.begin_strand(Point.nearest(Vector {}), Point.nearest(Vector { x: span }), Batter {})
  for corner in [Vector { x: 40.0, y: 40.0 }, Vector { y: gap }] {
    expect pan.extend_strand(Point.nearest(corner), Batter {})
  }

  expect ends_in_ring(pan) == expected
}

test "both distances are straight" {
  expect makes_ring([(0, 0), (36, 48), (20, 15)]) and not makes_ring([(0, 0), (42, 42), (15, 19)])
  expect not makes_ring([(0, 0), (70, 0), (18, 18)])
}

test "a strand that has crossed its first 60 mm isn't a ring, but one that crossed further on is" {
  (x, expected) = each((5, false), (59, false), (61, true))
  expect makes_ring([(0, 0), (90, 0), (90, 30), (x, 30), (x, -10), (0, -10)]) == expected
}

test "the first 60 mm is measured along the strand" {
  (y, expected) = each((19, false), (21, true))
  expect makes_ring([(0, 0), (40, 0), (40, 80), (70, y), (10, y)]) == expected
}

test "a knot that was tied before the strand got away doesn't count as crossing" {
  expect makes_ring([(0, 0), (10, 0), (5, 5), (5, -70), (-40, -40), (-10, 0)])
  expect makes_ring([(0, 0), (10, 0), (5, 5), (5, -5), (70, -40), (10, -20)])
}

test "a crossing counts though it came too late to join" {
  var pan = Pan()
  pipe(edit pan, [(0, 0), (90, 0), (10, 10)])
  pan.fry(soft_time)
  expect ends_in_ring(pan) and pan.extend_strand(Point.nearest(Vector { y: -10.0 }), Batter {})
  expect pan.joints.is_empty() and not ends_in_ring(pan)
}

test "only the latest strand is looked at" {
  var pan = Pan()
  expect not ends_in_ring(pan)
  pipe(edit pan, [(0, 0), (70, 0), (70, 40)])
  pipe(edit pan, [(70, 45), (0, 45), (0, 10)])
  expect not ends_in_ring(pan)
  pipe(edit pan, [(10, -10), (10, 70), (20, -10)])
  expect ends_in_ring(pan)
}

test "a late ring is closed by hand only by a joint within 60 mm, between its way out and home" {
  // The way home crosses the third stretch, which is the one that gets away, at this distance.
  (x, expected) = each((55, false), (65, true))
  var pan = Pan()
  pipe(edit pan, [(-5, -60), (-5, 60)])
  pipe(edit pan, [(0, 0), (0, 30), (10, 0)])
  pan.fry(soft_time)
  for (to_x, to_y) in [(90, 0), (x + 30, 40), (x - 15, -20), (10, -10)] {
    expect pan.extend_strand(Point.nearest(at(to_x, to_y)), Batter {})
  }

  expect ends_in_ring(pan) and pan.joints.size == 1
  expect is_too_late(pan, latest_strand_at(pan)) == expected
}

// README.md's words, with every place on the strand known by how far along it is.
fn is_ring_by_the_rule(strand: [Stretch]) -> Bool {
  beginning = strand.first()?.segment.from.place() else return false
  starts = List.filled_by(strand.size, i => strand[..i].sum(it => it.segment.length()))
  var got_away: F64? = none
  for i, stretch in strand {
    for step in 0..=100 {
      share = F64(step) / 100.0
      place = stretch.segment.from.place().toward(stretch.segment.to.place(), share)
      if got_away is none and place.distance_to(beginning) >= 60.0 {
        got_away = starts[i] + share * stretch.segment.length()
      }
    }
  }

  away = got_away else return false
  for j, later in strand {
    for i, earlier in strand[..j] {
      if not later.segment.crosses(earlier.segment) { continue }
      place = earlier.segment.place_at(earlier.segment.meeting(later.segment))
      if starts[i] + earlier.segment.from.place().distance_to(place) <= 60.0
          and starts[j] + later.segment.from.place().distance_to(place) >= away {
        return false
      }
    }
  }

  strand[strand.size - 1].segment.to.place().distance_to(beginning) <= 25.0
}

test "any scribble is a ring just when the rule's words say so" (scrawls: List<Scrawl>) {
  pan = scribble([Scrawl.begin(0, 1, 2, 1)] + scrawls)
  strand = pan.stretches[latest_strand_at(pan)..]
  for size in 0..=strand.size {
    expect is_ring(strand[..size]) == is_ring_by_the_rule(strand[..size])
  }
}
