// Batter lies on a fine grid of whole numbers, so that whether two bits of it cross never depends
// on rounding.
import ./vector { Vector }

const steps_per_mm = 32
const grid_edge = 8000

pub type Coordinate = Int where -grid_edge <= it <= grid_edge
pub data Point { x: Coordinate, y: Coordinate }
pub data Segment { from: Point, to: Point }

// How far along a segment something is. The grid's size limits the whole, so that two fractions can
// be compared without overflow.
pub data Fraction { part: Int, whole: Int }
  where 0 <= part <= whole and 0 < whole <= 16 * grid_edge * grid_edge

pub fn Point.nearest(place: Vector) -> Point {
  Point { x: nearest_step(place.x), y: nearest_step(place.y) }
}

fn nearest_step(mm: F64) -> Coordinate {
  (mm * F64(steps_per_mm)).round().to_int_clamped(-grid_edge, grid_edge)
}

pub fn Point.place(self) -> Vector { Vector { x: F64(@x), y: F64(@y) } / F64(steps_per_mm) }

// These two are exact, and both are true at just that distance.
pub fn Point.is_within(self, mm: u8, other: Point) -> Bool {
  @steps_squared_to(other) <= (Int(mm) * steps_per_mm).pow(2)
}

pub fn Point.is_at_least(self, mm: u8, other: Point) -> Bool {
  @steps_squared_to(other) >= (Int(mm) * steps_per_mm).pow(2)
}

fn Point.steps_squared_to(self, other: Point) -> Int {
  (other.x - @x) * (other.x - @x) + (other.y - @y) * (other.y - @y)
}

// Returns none if that would leave the grid.
pub fn Point.moved(self, x: Int, y: Int) -> Point? {
  Point { x: try Coordinate.of(@x + x), y: try Coordinate.of(@y + y) }
}

// This is positive to the left of the segment's line, negative to its right, and zero on it. Left
// is the side that the y axis is on, for a segment along the x axis.
pub fn Segment.side_of(self, point: Point) -> Int {
  (@to.x - @from.x) * (point.y - @from.y) - (@to.y - @from.y) * (point.x - @from.x)
}

// Whether each passes from one side of the other to its far side. Touching doesn't count.
pub fn Segment.crosses(self, other: Segment) -> Bool {
  claim result == lines_meet_inside_both(self, other)

  @separates(other.from, other.to) and other.separates(@from, @to)
}

fn Segment.separates(self, a: Point, b: Point) -> Bool {
  (side_a, side_b) = (@side_of(a), @side_of(b))
  (side_a < 0 and side_b > 0) or (side_a > 0 and side_b < 0)
}

// The textbook definition. Cramer's rule solves a.from + t * (a's run) = b.from + u * (b's run),
// and both t and u have to be strictly between 0 and 1.
spec fn lines_meet_inside_both(a: Segment, b: Segment) -> Bool {
  (a_x, a_y) = (a.to.x - a.from.x, a.to.y - a.from.y)
  (b_x, b_y) = (b.to.x - b.from.x, b.to.y - b.from.y)
  (gap_x, gap_y) = (b.from.x - a.from.x, b.from.y - a.from.y)
  whole = a_x * b_y - a_y * b_x
  (t, u) = (gap_x * b_y - gap_y * b_x, gap_x * a_y - gap_y * a_x)
  (0 < t < whole and 0 < u < whole) or (whole < t < 0 and whole < u < 0)
}

// Whether the point is on the segment, which includes its ends.
pub fn Segment.touches(self, point: Point) -> Bool {
  claim result == lies_on(self, point)

  proof opposite_ways(@from.x - point.x, @from.y - point.y, @to.x - point.x, @to.y - point.y)
  min(@from.x, @to.x) <= point.x <= max(@from.x, @to.x)
    and min(@from.y, @to.y) <= point.y <= max(@from.y, @to.y)
    and @side_of(point) == 0
}

// The textbook definition. The point is on the line, and sees the ends in opposite directions.
spec fn lies_on(segment: Segment, point: Point) -> Bool {
  (back_x, back_y) = (segment.from.x - point.x, segment.from.y - point.y)
  (ahead_x, ahead_y) = (segment.to.x - point.x, segment.to.y - point.y)
  back_x * ahead_y == back_y * ahead_x and back_x * ahead_x + back_y * ahead_y <= 0
}

// Parallel vectors that point opposite ways do so along each axis.
proof fn opposite_ways(a_x: Int, a_y: Int, b_x: Int, b_y: Int) {
  claim if a_x * b_y == a_y * b_x and a_x * b_x + a_y * b_y <= 0 {
    a_x * b_x <= 0 and a_y * b_y <= 0
  }
}

// How far along this segment it meets `other`, which has to cross it.
pub fn Segment.meeting(self, other: Segment) -> Fraction {
  require @crosses(other)
  claim never panics
  claim 0 < result.part < result.whole and is_on_line(self, result, other)

  (before, after) = (other.side_of(@from).abs(), other.side_of(@to).abs())
  Fraction { part: before, whole: before + after }
}

// Whether the place that's this far along the segment is on the other's line. Lengths are scaled by
// the fraction's whole, to keep them exact.
spec fn is_on_line(segment: Segment, along: Fraction, other: Segment) -> Bool {
  x = along.whole * (segment.from.x - other.from.x) + along.part * (segment.to.x - segment.from.x)
  y = along.whole * (segment.from.y - other.from.y) + along.part * (segment.to.y - segment.from.y)
  x * (other.to.y - other.from.y) == y * (other.to.x - other.from.x)
}

// Neither has an end on the other, apart from the corner that they share if one continues the
// other.
pub spec fn keeps_off(later: Segment, earlier: Segment, continues: Bool) -> Bool {
  not later.touches(earlier.from)
    and not earlier.touches(later.to)
    and (continues or not (later.touches(earlier.to) or earlier.touches(later.from)))
}

// Whether `a` and `b` both cross this segment, and at the same place.
pub spec fn Segment.meets_both_at_once(self, a: Segment, b: Segment) -> Bool {
  @crosses(a) and @crosses(b) and @meeting(a).is_level_with(@meeting(b))
}

pub spec fn Fraction.is_level_with(self, other: Fraction) -> Bool {
  @part * other.whole == other.part * @whole
}

pub fn Segment.place_at(self, fraction: Fraction) -> Vector {
  @from.place().toward(@to.place(), F64(fraction.part) / F64(fraction.whole))
}

pub fn Segment.run(self) -> Vector { @to.place() - @from.place() }

pub fn Segment.length(self) -> F64 { @from.place().distance_to(@to.place()) }

pub fn Segment.distance_to(self, place: Vector) -> F64 { place.distance_to(@nearest_to(place)) }

pub fn Segment.nearest_to(self, place: Vector) -> Vector {
  place.nearest_on(@from.place(), @to.place())
}

pub fn Fraction.is_less_than(self, other: Fraction) -> Bool {
  @part * other.whole < other.part * @whole
}

// A sort needs this of its comparison.
pub proof fn fractions_are_ordered() {
  claim every a: Fraction {
    every b: Fraction {
      every c: Fraction {
        if a.is_less_than(c) { a.is_less_than(b) or b.is_less_than(c) }
      }
    }
  }
}

pub spec fn are_all_different(fractions: [Fraction]) -> Bool {
  every j in 0..fractions.size {
    every i in 0..j { not fractions[i].is_level_with(fractions[j]) }
  }
}

pub fn has_tie(take fractions: List<Fraction>) -> Bool {
  claim result == not are_all_different(old fractions)

  proof fractions_are_ordered()
  fractions.sort_with((a, b) => a.is_less_than(b))
  proof permutation_all_pairs(fractions, old fractions, (a, b) => not a.is_level_with(b))
  prove are_all_different(fractions) == are_all_different(old fractions)
  for i in 1..fractions.size {
    invariant every k in 0..i {
      every j in 0..k { fractions[j].is_less_than(fractions[k]) }
    }

    prove not fractions[i].is_less_than(fractions[i - 1])
    if not fractions[i - 1].is_less_than(fractions[i]) { return true }
  }

  false
}
