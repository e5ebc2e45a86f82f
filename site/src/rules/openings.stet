// The closed openings in a piece, and which of them hold syrup.
import ./groups { Link, list_groups }
import ./pan { Pan }
import ./piece { Piece }
import ./vector { Vector }
import ./web { Web, left_of, right_of }

// The sizes of opening that hold syrup, in square millimeters.
pub const smallest_pocket = 50
pub const largest_pocket = 600

// A pinhole fries shut, and syrup runs out of a window.
pub type Kind = pinhole | pocket | window

// The area is in square millimeters, measured to the middle of the batter. There's more than one
// outline if loose batter lies across the opening.
pub data Opening { area: Int, outlines: List<List<Vector>> }

pub fn Opening.kind(self) -> Kind {
  claim (result == :pocket) == (50 <= @area <= 600)
  claim (result == :pinhole) == (@area < 50)

  if @area < smallest_pocket {
    :pinhole
  } else if @area <= largest_pocket {
    :pocket
  } else {
    :window
  }
}

// A ray from inside the opening leaves it one more time than it enters.
pub fn Opening.contains(self, place: Vector) -> Bool {
  var is_inside = false
  for outline in @outlines {
    for i, a in outline {
      b = outline[(i + 1) % outline.size]
      (low, high) = if a.y < b.y { (a, b) } else { (b, a) }
      if low.y <= place.y < high.y and (high - low).cross(place - low) > 0.0 {
        is_inside = not is_inside
      }
    }
  }

  is_inside
}

// An opening is a gap that's walled in by joined rings of the piece's batter.
pub fn openings_in(pan: Pan, piece: Piece) -> List<Opening> {
  proved require piece.is_whole(pan)

  web = Web(pan, piece)
  next = web.next_sides()

  // Two sides face the same gap if one follows the other, or if there's only loose batter between.
  along = List.filled_by(next.size, side => Link { a: side, b: next[side] })
  across = web.loose_spans().map(span => Link { a: left_of(span), b: right_of(span) })
  var gaps = list_groups(next.size, along + across)

  // The walk goes round the outside the other way, so that's the one gap whose area isn't positive.
  outside = gaps.min_by(sides => area_within(web, sides)) else return []
  gaps.filter(sides => sides != outside).map(sides => Opening {
    area: area_within(web, sides).round().to_int_clamped(),
    outlines: outlines_of(web, next, sides),
  })
}

// This is the shoelace formula. The two sides of a loose span cancel out.
fn area_within(web: Web, sides: [Int]) -> F64 {
  sides.sum(side => {
    (from, to) = web.ends_of(side)
    from.cross(to) / 2.0
  })
}

fn outlines_of(web: Web, next: [Int], sides: [Int]) -> List<List<Vector>> {
  var outlines = List<List<Vector>>(), walked = Set<Int>()
  for start in sides {
    var outline = List<Vector>(), side = start
    while not walked.has(side) {
      walked.add(side)
      outline.push(web.ends_of(side).0)
      side = next[side]
    }

    if not outline.is_empty() { outlines.push(outline) }
  }

  outlines
}
