// Tells the player that a ring stayed open because its start had set.
import browser
import ../rules/bounds { Bounds }
import ../rules/stove { Stove }
import ../rules/vector { Vector }
import ./camera { Pen, draw_label, label_size, seen_at, stroke_circle }
import ./cone { late_crossing_label }

const words = "Too late to close"

// In milliseconds.
const shown_for = 2000

// `tip` is where the cone or the tongs are in the picture, and `labels` where other words are.
pub fn draw_late_ring(pen: Pen, stove: Stove, tip: Vector, take labels: List<Vector>) {
  ring = stove.late_ring else return
  if stove.pan.now - ring.at >= shown_for { return }
  if late_crossing_label(stove.pan, ring.at) is some(label) { labels.push(label) }
  start = seen_at(ring.beginning)
  stroke_circle(pen, start, 5.0, "white", 0.8)
  draw_label(pen, words, place_beside(start, label_size(pen, words), tip, labels), "white")
}

// The words go just below the start, or else on the nearest line that's clear of the cone and of
// the other labels, which are about as big.
fn place_beside(start: Vector, size: Vector, tip: Vector, labels: [Vector]) -> Vector {
  cone = Bounds { low: tip - Vector { x: 18.0, y: 58.0 }, high: tip + Vector { x: 42.0, y: 3.0 } }
  taken = [cone] + labels.map(label => label_bounds(label, size))
  var places = List<Vector>()
  for further in 0..100 by 2 {
    places.push(start + Vector { y: 8.0 + size.y + F64(further) })
    places.push(start - Vector { y: 9.0 + F64(further) })
  }

  clear = places.first_where(place => {
    bounds = label_bounds(place, size)
    0.0 <= bounds.low.y
      and bounds.high.y <= camera.height
      and not taken.any(other => other.overlaps(bounds))
  })

  clear else places[0]
}

fn label_bounds(place: Vector, size: Vector) -> Bounds {
  x = camera.label_middle(place.x, size)
  Bounds {
    low: Vector { x: x - size.x / 2.0, y: place.y - size.y },
    high: Vector { x: x + size.x / 2.0, y: place.y + 0.3 * size.y },
  }
}
