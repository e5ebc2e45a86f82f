import ./helpers { at, pipe }
import ./pan { Batter, Pan }

const row = Stroke { path: through([(0, 0), (100, 0)]), fall: :line, height: 10.0 }

fn covered_by(corners: [(Int, Int)], fall: Fall) -> Int {
  var pan = Pan(), pattern = Pattern([row])
  pipe(edit pan, corners, batter: Batter { fall })
  pattern.cover(pan.stretches)
  pattern.percent_covered()
}

test "marks are evenly spaced, even round a corner" {
  bent = Stroke { ..row, path: through([(0, 0), (15, 0), (15, 20)]) }
  expect bent.places(10.0).map(place => (place.x.round(), place.y.round()))
    == [(0.0, 0.0), (10.0, 0.0), (15.0, 5.0), (15.0, 15.0)]
}

test "batter covers the marks that it's near" {
  expect covered_by([(0, 10), (100, 10)], :line) == 100
  expect covered_by([(0, 12), (100, 12)], :line) == 0
  expect covered_by([(0, 0), (35, 0)], :line) == 50
}

test "batter that fell the wrong way covers nothing" {
  expect covered_by([(0, 0), (100, 0)], :waves) == 0
}

test "a spiral starts and ends where it's told to" {
  path = spiral(10.0, 40.0, 0.0, 1.25)
  expect path[0] == at(10, 0) and path[path.size - 1].distance_to(at(0, 40)) < 1e-9
}
