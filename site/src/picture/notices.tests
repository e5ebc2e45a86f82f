import test_tabs { BrowserTab, css, wait }
import ../hands { has_words, open_free_pan, pixel_of, pour }

type Offset = Int where -90 <= it <= 90
type Turn = Int where 0 <= it < 16
type Radius = Int where 0 <= it <= 147

// The words' size in a wide window, on a phone, and on the smallest pan.
const sizes: List<Vector> = [
  Vector { x: 72.0, y: 7.5 },
  Vector { x: 106.0, y: 11.3 },
  Vector { x: 146.0, y: 15.7 },
]

// The corners of the cloth and the nozzle, before the cone leans.
const outline: List<(Int, Int)> = [
  (0, 1), (-4, -8), (-14, -30), (-8, -53), (0, -55), (9, -52), (14, -30), (4, -8),
]

test "the words are near the start, in the picture, and clear of the cone however it leans" (
  radius: Radius,
  turn: Turn,
  x: Offset,
  y: Offset,
) {
  start = seen_at(Vector.polar(F64(radius), tau * F64(turn) / 16.0))
  tip = start + Vector { x: F64(x), y: F64(y) }
  for size in sizes {
    bounds = label_bounds(place_beside(start, size, tip, []), size)
    expect 0.0 <= bounds.low.x and bounds.high.x <= camera.width
    expect 0.0 <= bounds.low.y and bounds.high.y <= camera.height
    expect max(bounds.low.y - start.y, start.y - bounds.high.y) <= 80.0
    for lean in [0.0, 0.3, 0.6] {
      for (across, up) in outline {
        corner = Vector { x: F64(across), y: F64(up) }
        seen = tip + Vector.polar(corner.length(), corner.angle() + lean)
        expect not bounds.overlaps(Bounds { low: seen, high: seen })
      }
    }
  }
}

test "the words make way for another label" {
  (start, tip, size) = (camera.middle, camera.middle - Vector { y: 70.0 }, sizes[0])
  usual = place_beside(start, size, tip, [])
  expect usual == start + Vector { y: 15.5 }
  expect place_beside(start, size, tip, [usual]) == start - Vector { y: 9.0 }
}

// Whether the picture is white on each side of a circle of 5 mm round the place.
fn is_circled(tab: BrowserTab, place: (Int, Int)) -> Bool {
  (middle, radius) = (pixel_of(tab, place), (pixel_of(tab, (5, 0)) - pixel_of(tab, (0, 0))).x)
  List
    .filled_by(4, i => middle + Vector.polar(radius, tau * (F64(i) + 0.5) / 4.0))
    .all(pixel => tab.color_at(css("canvas"), pixel.x, pixel.y).b > 150)
}

test "a crossing that came too late is circled, and says so for a moment" with test_tabs {
  set_time_limit(2m)
  tab = open_free_pan()
  tab.type("Height", "10")
  pour(tab, [(-120, 0), (120, 0)], 400)
  wait(6s)
  pour(tab, [(0, -100), (0, 60)], 200)
  for (pause, expected) in [(300ms, true), (400ms, false)] {
    wait(pause)
    expect is_circled(tab, (0, 0)) == expected and has_words(tab, (0, 16)) == expected
  }
}
