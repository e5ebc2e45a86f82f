// The pan's three notices: Snap!, Too late to join, and Too late to close.
import browser
import math { tau }
import ../bands { Band }
import ../rules/bounds { Bounds }
import ../rules/pan { Pan }
import ../rules/stove { Stove }
import ../rules/vector { Vector }
import ./camera { Pen, draw_label, label_size, seen_at, stroke_circle, stroke_line }
import ./cone { cone_bounds, raw_batter }

// How long each is shown for, in milliseconds.
const snap_time = 800
const late_crossing_time = 800
const late_ring_time = 2000

// How far below a late crossing its words go.
const label_drop = Vector { y: 16.0 }

pub fn draw_snaps(pen: Pen, stove: Stove) {
  for snap in stove.snaps {
    age = F64(stove.pan.now - snap.at) / F64(snap_time)
    if age >= 1.0 { continue }
    center = seen_at(snap.place)
    pen.global_alpha = 1.0 - age * age
    for i in 0..8 {
      spark = Vector.polar(1.0, tau * F64(i) / 8.0)
      stroke_line(
        pen,
        [center + spark * (4.0 + 10.0 * age), center + spark * (8.0 + 10.0 * age)],
        raw_batter,
        1.0,
      )
    }

    draw_label(pen, "Snap!", center - Vector { y: 20.0 + 8.0 * age }, Band.too_fast.color)
    pen.global_alpha = 1.0
  }
}

// Says so when the thread has just landed on batter that's too set to join.
pub fn draw_late_crossing(pen: Pen, pan: Pan) {
  spot = late_crossing_spot(pan, pan.now) else return
  point_out(pen, spot, "Too late to join", spot + label_drop)
}

// Where the latest such crossing is in the picture, if its notice has shown since this time.
fn late_crossing_spot(pan: Pan, since: Int) -> Vector? {
  crossing = try pan.loose_crossings.last()
  if since - pan.stretches[crossing.over].laid_at >= late_crossing_time { return none }
  seen_at(pan.place_of(crossing))
}

// Says that a ring stayed open because its start had set. `tip` is where the cone or the tongs are
// in the picture, and `labels` where other words are.
pub fn draw_late_ring(pen: Pen, stove: Stove, tip: Vector, take labels: List<Vector>) {
  ring = stove.late_ring else return
  if stove.pan.now - ring.at >= late_ring_time { return }
  if late_crossing_spot(stove.pan, ring.at) is some(spot) { labels.push(spot + label_drop) }
  (start, words) = (seen_at(ring.beginning), "Too late to close")
  point_out(pen, start, words, place_beside(start, label_size(pen, words), tip, labels))
}

// Circles a spot in the picture, and writes about it at the place.
fn point_out(pen: Pen, spot: Vector, words: Str, place: Vector) {
  stroke_circle(pen, spot, 5.0, "white", 0.8)
  draw_label(pen, words, place, "white")
}

// The words go just below the start, or else on the nearest line that's clear of the cone and of
// the other labels, which are about as big.
fn place_beside(start: Vector, size: Vector, tip: Vector, labels: [Vector]) -> Vector {
  taken = [cone_bounds(tip)] + labels.map(label => label_bounds(label, size))
  var places = List<Vector>()
  for further in 0..100 by 2 {
    places.push(start + Vector { y: 8.0 + size.y + F64(further) })
    places.push(start - Vector { y: 9.0 + F64(further) })
  }

  clear = places.first_where(place => {
    bounds = label_bounds(place, size)
    0.0 <= bounds.low.y
      and bounds.high.y <= camera.height
      and not taken.any(other => other.overlaps(bounds))
  })

  clear else places[0]
}

fn label_bounds(place: Vector, size: Vector) -> Bounds {
  x = camera.label_middle(place.x, size)
  Bounds {
    low: Vector { x: x - size.x / 2.0, y: place.y - size.y },
    high: Vector { x: x + size.x / 2.0, y: place.y + 0.3 * size.y },
  }
}
