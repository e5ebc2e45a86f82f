import ../rules/geometry { Point }
import ../rules/helpers { Scrawl, at, pipe, scribble }
import ../rules/piece { Piece }

fn length_of(lines: [List<Vector>]) -> F64 {
  lines.sum(line => List.filled_by(line.size - 1, i => line[i].distance_to(line[i + 1])).sum())
}

fn passes(lines: [List<Vector>], place: Vector) -> Bool {
  lines.any(
    line => List
      .filled_by(line.size - 1, i => place.nearest_on(line[i], line[i + 1]))
      .any(nearest => nearest.distance_to(place) < 1e-6)
  )
}

fn on_grid(lines: [List<Vector>]) -> List<List<Vector>> {
  lines.map(line => line.map(place => Point.nearest(place).place()))
}

test "the upper strand melts for 5 mm on each side of a joint, round a corner too" {
  var pan = Pan()
  pipe(edit pan, [(-20, 0), (20, 0)])
  pipe(edit pan, [(0, -20), (0, 2), (10, 2)])
  pipe(edit pan, [(10, 4), (10, 20)])
  runs = runs_of(pan, pan.stretches)
  expect runs.map(run => on_grid(run.melted)) == [[], [[at(0, -5), at(0, 2), at(3, 2)]], []]
  expect on_grid(runs[1].bare) == [[at(0, -20), at(0, -5)], [at(3, 2), at(10, 2)]]
}

test "a strand that doubles back at once has an edge against itself" {
  var pan = Pan()
  pipe(edit pan, [(0, 0), (20, 0), (21, 2), (0, 3)])
  expect runs_of(pan, pan.stretches).map(run => run.points.size) == [3, 2]
}

test "batter melts at each joint and nowhere else, whether it's lifted or left" (
  scrawls: List<Scrawl>,
) {
  pan = scribble(scrawls)
  if pan.stretches.is_empty() { return }
  piece = Piece(pan, 0)
  for (stretches, is_lifted) in [(piece.stretches(pan), true), (piece.left_behind(pan), false)] {
    runs = runs_of(pan, stretches)
    (melted, bare) = (runs.flat_map(run => run.melted), runs.flat_map(run => run.bare))
    joints = pan.joints.filter(it => piece.has_both(it) == is_lifted).map(it => pan.place_of(it))
    expect joints.all(joint => passes(melted, joint))
    for place in melted.flat_map(line => line) {
      expect joints.any(joint => joint.distance_to(place) < 5.001)
    }

    expect length_of(melted) < 10.0 * F64(joints.size) + 0.001
    expect length_of(melted + bare).is_near(stretches.sum(it => it.segment.length()), 0.001)
  }
}
