// The closed openings in a piece, and which of them hold syrup.
import ./across { Wall, across }
import ./groups { Link, breaks_no_link, is_rising, list_groups }
import ./pan { Pan }
import ./piece { Piece }
import ./vector { Vector }
import ./web { Web, left_of, right_of }

// Batter fills a gap that's less than this many millimeters across.
pub const narrowest_opening = 4

// An opening holds syrup from this many millimeters across, up to this many square millimeters.
pub const narrowest_pocket = 8
pub const largest_pocket = 600

// A pinhole fries shut, however long it is, and syrup runs out of a window.
pub type Kind = pinhole | pocket | window

// The area is in square millimeters, measured to the middle of the batter. There's more than one
// outline if loose batter lies across the gap, and that batter isn't among its walls.
pub data Gap { area: Int, outlines: List<List<Vector>>, walls: List<Wall> }

// A gap that shows. `across` is in whole millimeters, rounded down. A circle that's 8 mm across
// covers 50 square millimeters by itself.
pub data Opening { area: Int, across: Int, outlines: List<List<Vector>> }
  where across >= 4 and (across < 8 or area >= 50)

pub fn Opening.kind(self) -> Kind {
  claim (result == :pocket) == (@across >= 8 and @area <= 600)
  claim (result == :pinhole) == (@across < 8)

  if @across < narrowest_pocket {
    :pinhole
  } else if @area <= largest_pocket {
    :pocket
  } else {
    :window
  }
}

// A ray from inside the opening leaves it one more time than it enters.
pub fn Opening.contains(self, place: Vector) -> Bool {
  var is_inside = false
  for outline in @outlines {
    for i, a in outline {
      b = outline[(i + 1) % outline.size]
      (low, high) = if a.y < b.y { (a, b) } else { (b, a) }
      if low.y <= place.y < high.y and (high - low).cross(place - low) > 0.0 {
        is_inside = not is_inside
      }
    }
  }

  is_inside
}

pub fn openings_in(pan: Pan, piece: Piece) -> List<Opening> {
  proved require piece.is_whole(pan)

  // Each closed gap that's 4 mm or more across is an opening, just once, and no other is.
  claim identical(result, closed_gaps(pan, piece).filter_map(gap => gap.opening()))

  closed_gaps(pan, piece).filter_map(gap => gap.opening())
}

fn Gap.opening(self) -> Opening? {
  claim result?.across == across(@walls, 4)
  claim if result is some(opening) { opening.area == @area }

  Opening { area: @area, across: try across(@walls, narrowest_opening), outlines: @outlines }
}

// The gaps that are walled in by joined cycles of the piece's batter, however small.
pub fn closed_gaps(pan: Pan, piece: Piece) -> List<Gap> {
  proved require piece.is_whole(pan)

  // Every gap but one is listed, just once, with its area.
  spec all_areas = areas_of(Web(pan, piece))
  claim result.size == max(all_areas.size - 1, 0)
  claim if all_areas.size > 0 {
    any outside in 0..all_areas.size {
      every i, gap in result {
        gap.area == rounded(all_areas[if i < outside { i } else { i + 1 }])
      }
    }
  }

  web = Web(pan, piece)
  (corners, next, loose) = (web.corners(), web.next_sides(), web.loose_spans())
  gaps = gaps_in(web, next, loose)
  var is_loose = List.filled(web.spans.size, false)
  for span in loose { is_loose[span] = true }

  areas = gaps.map(sides => area_within(corners, next, sides))

  // The walk goes round the outside the other way, so that's the one gap whose area isn't positive.
  outside = List.filled_by(gaps.size, gap => gap).min_by(gap => areas[gap]) else return []
  List.filled_by(gaps.size - 1, i => {
    gap = if i < outside { i } else { i + 1 }
    Gap {
      area: rounded(areas[gap]),
      outlines: outlines_of(corners, next, gaps[gap]),
      walls: gaps[gap]
        .filter(side => not is_loose[side / 2])
        .map(side => Wall { from: corners[side], to: corners[next[side]] }),
    }
  })
}

spec fn areas_of(web: Web) -> [F64] {
  (corners, next) = (web.corners(), web.next_sides())
  gaps_in(web, next, web.loose_spans()).map(sides => area_within(corners, next, sides))
}

fn rounded(area: F64) -> Int { area.round().to_int_clamped() }

// Lists the sides that face each gap, given the side that follows each.
fn gaps_in(web: Web, next: [Int], loose: [Int]) -> List<List<Int>> {
  proved require next.size == 2 * web.spans.size and every side in next { 0 <= side < next.size }
  proved require every span in loose { 0 <= span < web.spans.size }
  proved require every span in 0..web.spans.size { loose.has(span) == web.is_loose(span) }

  // Every side is listed once, along with just those that face the same gap.
  claim every side in 0..next.size {
    any sides in result { sides.has(side) }
  }

  claim every sides in result { not sides.is_empty() and is_rising(sides) }
  claim every i, sides in result {
    every j, others in result {
      every a in sides {
        every b in others { face_one_gap(web, next, a, b) == (i == j) }
      }
    }
  }

  along = List.filled_by(next.size, side => Link { a: side, b: next[side] })
  over = loose.map(span => Link { a: left_of(span), b: right_of(span) })
  prove every colors: List<Int> {
    if colors.size == next.size {
      changes_only_at_cycles(web, next, colors) == breaks_no_link(colors, along + over)
    }
  } by {
    prove breaks_no_link(colors, over) == every span in 0..web.spans.size {
      if web.is_loose(span) { colors[2 * span] == colors[2 * span + 1] }
    }
  }

  list_groups(next.size, along + over)
}

// Two sides face one gap if they get the same color however the gaps are painted.
spec fn face_one_gap(web: Web, next: [Int], a: Int, b: Int) -> Bool {
  0 <= a < next.size and 0 <= b < next.size and every colors: List<Int> {
    if colors.size == next.size and changes_only_at_cycles(web, next, colors) {
      colors[a] == colors[b]
    }
  }
}

// A side has the color of the one that follows it, and a loose span has one color on both sides.
spec fn changes_only_at_cycles(web: Web, next: [Int], colors: [Int]) -> Bool {
  (every side, after in next { colors.get(side) == colors.get(after) })
    and every span in 0..web.spans.size {
      if web.is_loose(span) { colors.get(2 * span) == colors.get(2 * span + 1) }
    }
}

// This is the shoelace formula. The two sides of a loose span cancel out.
fn area_within(corners: [Vector], next: [Int], sides: [Int]) -> F64 {
  sides.sum(side => corners[side].cross(corners[next[side]]) / 2.0)
}

fn outlines_of(corners: [Vector], next: [Int], sides: [Int]) -> List<List<Vector>> {
  var outlines = List<List<Vector>>(), walked = Set<Int>()
  for start in sides {
    var outline = List<Vector>(), side = start
    while not walked.has(side) {
      walked.add(side)
      outline.push(corners[side])
      side = next[side]
    }

    if not outline.is_empty() { outlines.push(outline) }
  }

  outlines
}
