// Batter lies on a fine grid of whole numbers, so that whether two bits of it cross never depends
// on rounding.
import ./vector { Vector }

const steps_per_mm = 32.0
const grid_edge = 8000

pub type Coordinate = Int where -grid_edge <= it <= grid_edge
pub data Point { x: Coordinate, y: Coordinate }
pub data Segment { from: Point, to: Point }

// How far along a segment something is.
pub data Fraction { part: Int, whole: Int }

pub fn Point.nearest(place: Vector) -> Point {
  Point { x: nearest_step(place.x), y: nearest_step(place.y) }
}

fn nearest_step(mm: F64) -> Coordinate {
  (mm * steps_per_mm).round().to_int_clamped(-grid_edge, grid_edge)
}

pub fn Point.place(self) -> Vector { Vector { x: F64(@x), y: F64(@y) } / steps_per_mm }

// Returns none if that would leave the grid.
pub fn Point.moved(self, x: Int, y: Int) -> Point? {
  Point { x: try Coordinate.of(@x + x), y: try Coordinate.of(@y + y) }
}

// This is positive to the left of the segment's line, negative to its right, and zero on it. Left
// is the side that the y axis is on, for a segment along the x axis.
pub fn Segment.side_of(self, point: Point) -> Int {
  (@to.x - @from.x) * (point.y - @from.y) - (@to.y - @from.y) * (point.x - @from.x)
}

// Whether each passes from one side of the other to its far side. Touching doesn't count.
pub fn Segment.crosses(self, other: Segment) -> Bool {
  claim result == lines_meet_inside_both(self, other)

  @separates(other.from, other.to) and other.separates(@from, @to)
}

fn Segment.separates(self, a: Point, b: Point) -> Bool {
  (side_a, side_b) = (@side_of(a), @side_of(b))
  (side_a < 0 and side_b > 0) or (side_a > 0 and side_b < 0)
}

// The textbook definition. Cramer's rule solves a.from + t * (a's run) = b.from + u * (b's run),
// and both t and u have to be strictly between 0 and 1.
spec fn lines_meet_inside_both(a: Segment, b: Segment) -> Bool {
  (a_x, a_y) = (a.to.x - a.from.x, a.to.y - a.from.y)
  (b_x, b_y) = (b.to.x - b.from.x, b.to.y - b.from.y)
  (gap_x, gap_y) = (b.from.x - a.from.x, b.from.y - a.from.y)
  whole = a_x * b_y - a_y * b_x
  (t, u) = (gap_x * b_y - gap_y * b_x, gap_x * a_y - gap_y * a_x)
  (0 < t < whole and 0 < u < whole) or (whole < t < 0 and whole < u < 0)
}

// Whether the point is on the segment, which includes its ends.
pub fn Segment.touches(self, point: Point) -> Bool {
  min(@from.x, @to.x) <= point.x <= max(@from.x, @to.x)
    and min(@from.y, @to.y) <= point.y <= max(@from.y, @to.y)
    and @side_of(point) == 0
}

// How far along this segment it meets `other`, which has to cross it.
pub fn Segment.meeting(self, other: Segment) -> Fraction {
  (before, after) = (other.side_of(@from).abs(), other.side_of(@to).abs())
  Fraction { part: before, whole: before + after }
}

pub fn Segment.place_at(self, fraction: Fraction) -> Vector {
  @from.place().toward(@to.place(), F64(fraction.part) / F64(fraction.whole))
}

pub fn Segment.length(self) -> F64 { @from.place().distance_to(@to.place()) }

pub fn Segment.distance_to(self, place: Vector) -> F64 { place.distance_to(@nearest_to(place)) }

pub fn Segment.nearest_to(self, place: Vector) -> Vector {
  start = @from.place()
  run = @to.place() - start
  share = if @from == @to { 0.0 } else { (place - start).dot(run) / run.dot(run) }
  start + run * share.clamp(0.0, 1.0)
}

pub fn Fraction.is_less_than(self, other: Fraction) -> Bool {
  @part * other.whole < other.part * @whole
}
