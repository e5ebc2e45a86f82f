import ./helpers { at, pipe }
import ./pan { Batter, Pan }

const row = Stroke { path: through([(0, 0), (100, 0)]), fall: :line, height: 10.0 }

fn covered_by(corners: [(Int, Int)], fall: Fall, asked: Fall = :line) -> Int {
  var pan = Pan(), pattern = Pattern([Stroke { ..row, fall: asked }])
  pipe(edit pan, corners, batter: Batter { fall })
  pattern.cover(pan.stretches)
  pattern.percent_covered()
}

test "marks are evenly spaced, even round a corner" {
  bent = Stroke { ..row, path: through([(0, 0), (15, 0), (15, 20)]) }
  expect bent.places(10.0).map(place => (place.x.round(), place.y.round()))
    == [(0.0, 0.0), (10.0, 0.0), (15.0, 5.0), (15.0, 15.0)]
}

test "batter covers the marks that it's near" {
  expect covered_by([(0, 10), (100, 10)], :line) == 100
  expect covered_by([(0, 12), (100, 12)], :line) == 0
  expect covered_by([(0, 0), (35, 0)], :line) == 50
}

test "a mark is covered from 11 mm away by a line, 18 by waves and 22 by loops, and no further" {
  (fall, away) = each((Fall.line, 11), (Fall.waves, 18), (Fall.loops, 22))
  expect covered_by([(-28, away), (100, away)], fall, asked: fall) == 100
  expect covered_by([(-28, away + 1), (100, away + 1)], fall, asked: fall) == 0
}

test "batter that fell the wrong way covers nothing" {
  expect covered_by([(0, 0), (100, 0)], :waves) == 0
}

test "a spiral starts and ends where it's told to" {
  path = spiral(10.0, 40.0, 0.0, 1.25)
  expect path[0] == at(10, 0) and path[path.size - 1].distance_to(at(0, 40)) < 1e-9
}
