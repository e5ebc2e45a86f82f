import ./helpers { Scrawl, at, pipe, scribble }

fn cross_after(milliseconds: Size) -> Pan {
  var pan = Pan()
  pan.fry(700)
  pipe(edit pan, [(-10, 0), (30, 0)])
  pan.fry(milliseconds)
  pipe(edit pan, [(5, -10), (5, 20)])
  pan
}

test "strands that cross while soft join there" {
  pan = cross_after(4999)
  expect pan.joints == [Crossing { under: 0, over: 1 }] and pan.loose_crossings.is_empty()
  expect pan.place_of(pan.joints[0]).distance_to(at(5, 0)) < 1e-9
}

test "a strand only lies on one that has set" {
  pan = cross_after(5000)
  expect pan.joints.is_empty() and pan.loose_crossings == [Crossing { under: 0, over: 1 }]
}

test "strands that lie side by side don't join" {
  var pan = Pan()
  pipe(edit pan, [(0, 0), (40, 0)])
  pipe(edit pan, [(0, 1), (40, 1)])
  expect pan.joints.is_empty()
}

test "a strand that passes through another's corner joins it once" {
  var pan = Pan()
  pipe(edit pan, [(-10, 0), (0, 0), (10, 0)])
  pipe(edit pan, [(0, -10), (0, 0), (0, 10)])
  expect pan.joints.size == 1
}

test "three strands through one point cross at three different places" {
  var pan = Pan()
  pipe(edit pan, [(-10, 0), (10, 0)])
  pipe(edit pan, [(0, -10), (0, 10)])
  pipe(edit pan, [(-10, -10), (10, 10)])
  expect Set.of(pan.joints.map(joint => "{pan.place_of(joint).x},{pan.place_of(joint).y}")).size
    == 3
}

test "batter lands where it's aimed, or a step aside if that's on other batter" {
  var pan = Pan()
  pipe(edit pan, [(-10, 0), (10, 0)])
  pipe(edit pan, [(0, -20), (0, -10), (0, 0)])
  expect pan.stretches[1].segment.to == Point { x: 0, y: -320 }
  expect pan.stretches[2].segment.to == Point { x: 0, y: 1 }
}

test "strands that are piped on the very same line are all laid" {
  var pan = Pan()
  for _ in 0..4 { pipe(edit pan, [(0, 0), (10, 10)]) }
  expect Set.of(pan.stretches.map(stretch => stretch.segment.from)).size == 4
}

test "an empty pan has no strand to extend" {
  var pan = Pan()
  expect not pan.extend_strand(Point { x: 1, y: 1 }, Batter {})
}

test "a stretch never ends on another, except where a strand goes on" (scrawls: List<Scrawl>) {
  stretches = scribble(scrawls).stretches
  for i, stretch in stretches {
    for j, other in stretches {
      if j == i { continue }
      expect other.segment.touches(stretch.segment.to) == (j == i + 1 and other.continues)
      expect other.segment.touches(stretch.segment.from) == (j == i - 1 and stretch.continues)
    }
  }
}
