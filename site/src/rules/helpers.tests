// Ways to put batter in a pan, for the rules' tests.
import ./cook { piped, spot_to_lift }
import ./geometry { Point }
import ./openings { Opening }
import ./pan { Batter, Pan, soft_time }
import ./pattern { Stroke }
import ./sweet { Sweet, lift }
import ./vector { Vector }

pub fn at(x: Int, y: Int) -> Vector { Vector { x: F64(x), y: F64(y) } }

// A ring that begins in the middle of its top side. Each test adds the place where it ends.
pub const square: List<(Int, Int)> = [(0, -40), (40, -40), (40, 40), (-40, 40), (-40, -40)]

// Lays one strand through these corners, which are in millimeters.
pub fn pipe(edit pan: Pan, corners: [(Int, Int)], batter: Batter = Batter {}) {
  points = corners.map(((x, y)) => Point.nearest(at(x, y)))
  expect pan.begin_strand(points[0], points[1], batter)
  for point in points[2..] { expect pan.extend_strand(point, batter) }
}

// With so few places to go, a scribble keeps doubling back and landing on its own corners.
pub type Peg = Int where 0 <= it <= 4

// One step of a scribble.
pub type Scrawl =
  | begin(from_x: Peg, from_y: Peg, to_x: Peg, to_y: Peg)
  | extend(to_x: Peg, to_y: Peg)
  | pause

// Two pauses are enough for batter to set.
pub fn scribble(scrawls: [Scrawl], pause: Size = soft_time / 2) -> Pan {
  var pan = Pan()
  for scrawl in scrawls {
    match scrawl {
      :begin(from_x, from_y, x, y) =>
        _ = pan.begin_strand(peg(from_x, from_y), peg(x, y), Batter {})
      :extend(x, y) => _ = pan.extend_strand(peg(x, y), Batter {})
      :pause => pan.fry(pause)
    }
  }

  pan
}

fn peg(x: Peg, y: Peg) -> Point { Point.nearest(at(x * 20, y * 20)) }

// A ladder of 560 mm, and a stray 140 mm. The ladder has a gap that's filled, and openings of 100,
// 200, 400 and 800 square millimeters, of which the first is 5 mm across.
pub fn ladder_and_stray() -> Pan {
  var pan = Pan()
  for y in [0, 20] { pipe(edit pan, [(-10, y), (90, y)]) }
  for x in [-5, 0, 2, 12, 32, 72] { pipe(edit pan, [(x, -20), (x, 40)]) }
  pipe(edit pan, [(-10, 80), (130, 80)])
  pan
}

pub fn ladder() -> Sweet {
  lift(ladder_and_stray(), at(50, 0)) else panic("the ladder is there")
}

pub fn cooked(strokes: [Stroke], seconds: Size) -> Sweet {
  stove = piped(strokes, seconds)
  expect stove.snaps.is_empty()
  spot = spot_to_lift(stove) else panic("the cook piped nothing")
  lift(stove.pan, spot) else panic("the cook missed")
}

// A sweet that has only openings: these, and some that are too small.
pub fn with_openings(areas: [Int], too_small: [Int] = []) -> Sweet {
  openings = areas.map(area => Opening { area, across: 8, outlines: [] })
    + too_small.map(area => Opening { area, across: 7, outlines: [] })
  Sweet { ..ladder(), openings }
}
