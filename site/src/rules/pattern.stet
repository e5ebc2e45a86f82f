// The strokes that make a shape, for an order or a wish, and how much of them some batter covers.
import math { tau }
import ./pan { Fall, Stretch }
import ./vector { Vector }

// In millimeters.
const mark_spacing = 10.0

// A path for the spout, with how its batter should fall and a height that suits it.
pub data Stroke { path: List<Vector>, fall: Fall, height: F64 }

// A low spout puts a line just where it's aimed.
pub fn line(path: List<Vector>) -> Stroke { Stroke { path, fall: :line, height: 12.0 } }

pub fn waves(path: List<Vector>, height: F64) -> Stroke { Stroke { path, fall: :waves, height } }

pub fn loops(path: List<Vector>, height: F64) -> Stroke { Stroke { path, fall: :loops, height } }

pub fn through(corners: [(Int, Int)]) -> List<Vector> {
  corners.map(((x, y)) => Vector { x: F64(x), y: F64(y) })
}

// Goes clockwise round the middle of the pan. Angles are in turns from the right.
pub fn spiral(from_radius: F64, to_radius: F64, from_turn: F64, to_turn: F64) -> List<Vector> {
  steps = (48.0 * (to_turn - from_turn)).ceil().to_int_clamped(1, 1000)
  List.filled_by(steps + 1, i => {
    share = F64(i) / F64(steps)
    turn = from_turn + (to_turn - from_turn) * share
    Vector.polar(from_radius + (to_radius - from_radius) * share, tau * turn)
  })
}

// A circle whose two ends cross at the top.
pub fn crossed_circle(radius: F64) -> List<Vector> {
  end = Vector { x: 26.0, y: -radius - 24.0 }
  [Vector { ..end, x: -end.x }] + spiral(radius, radius, -0.17, 0.67) + [end]
}

// Places along the path that are `spacing` apart, starting with its first.
pub fn Stroke.places(self, spacing: F64) -> List<Vector> {
  var places = List<Vector>(), along = 0.0
  for i in 1..@path.size {
    length = @path[i - 1].distance_to(@path[i])
    while along < length {
      places.push(@path[i - 1].toward(@path[i], along / length))
      along += spacing
    }

    along -= length
  }

  places
}

// How far from a mark batter can land and still cover it. Loops and waves swing wide of the spout.
pub table leeway(fall: Fall) -> F64 {
  :loops => 22.0
  :waves => 18.0
  :line  => 11.0
}

pub data Mark { place: Vector, fall: Fall, is_covered: Bool = false }
pub data Pattern { marks: List<Mark> }

pub fn Pattern.new(strokes: [Stroke]) -> Pattern {
  Pattern {
    marks: strokes.flat_map(stroke => stroke.places(mark_spacing)
      .map(place => Mark { place, fall: stroke.fall })),
  }
}

// Only batter that fell in the right way covers a mark.
pub fn Pattern.cover(edit self, stretches: [Stretch]) {
  claim @marks.size == old @marks.size
  claim every i, mark in old @marks {
    identical(@marks[i], Mark {
      ..mark,
      is_covered: mark.is_covered or is_covered_by(mark, stretches),
    })
  }

  for edit mark in @marks {
    mark.is_covered = mark.is_covered or stretches.any(stretch => {
      stretch.batter.fall == mark.fall
        and stretch.segment.distance_to(mark.place) <= leeway(mark.fall)
    })
  }
}

pub spec fn is_covered_by(mark: Mark, stretches: [Stretch]) -> Bool {
  any stretch in stretches {
    stretch.batter.fall == mark.fall
      and stretch.segment.distance_to(mark.place) <= leeway(mark.fall)
  }
}

// This rounds down, so that 69.9% doesn't pass for 70.
pub fn Pattern.percent_covered(self) -> Int {
  spec covered = @marks.count(mark => mark.is_covered)
  claim if @marks.is_empty() {
    result == 0
  } else {
    result * @marks.size <= 100 * covered < (result + 1) * @marks.size
  }

  if @marks.is_empty() { 0 } else { 100 * @marks.count(mark => mark.is_covered) / @marks.size }
}
