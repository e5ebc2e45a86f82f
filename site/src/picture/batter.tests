import test_tabs { BrowserTab, css, wait }
import ../hands { advice, has_bead, lift_from, open_free_pan, pixel_of, point, pour }
import ./lifting { held_at }

with test_tabs

// Edges are under a millimeter wide, so this screen has fine pixels.
fn open_sharp_pan() -> BrowserTab {
  tab = open_free_pan()
  tab.resize(1280, 800, pixel_ratio: 2.0)
  tab
}

// How red the picture is at each step along a line. Batter is bright red, whether soft or set.
fn reds(tab: BrowserTab, from: (Int, Int), to: (Int, Int), steps: Int, above: F64) -> List<Int> {
  (start, end) = (pixel_of(tab, from, above), pixel_of(tab, to, above))
  var found = List<Int>()
  for i in 0..=steps {
    pixel = start.toward(end, F64(i) / F64(steps))
    found.push(tab.color_at(css("canvas"), pixel.x, pixel.y).r)
  }

  found
}

// Whether something dark lies between two places on the batter.
fn is_parted(tab: BrowserTab, from: (Int, Int), to: (Int, Int), above: F64 = 0.0) -> Bool {
  steps = 2 * max((to.0 - from.0).abs(), (to.1 - from.1).abs())
  along = reds(tab, from, to, steps, above)
  along.any(red => 4 * red < 3 * min(along[0], along[steps]))
}

// The first leg stops just short of the bar's center line, and the second just crosses it.
fn bar_and_two_legs() -> BrowserTab {
  tab = open_sharp_pan()
  for ends in [[(-100, -40), (100, -40)], [(-20, 80), (-20, -50)], [(40, 80), (40, -53)]] {
    pour(tab, ends, 250)
  }

  point(tab, (120, 60))
  wait(600ms)
  tab
}

test "a leg that only touches a bar shows a dark edge, and one that crosses it melts in" {
  set_time_limit(3m)
  tab = bar_and_two_legs()
  for pause in [0s, 11s] {
    wait(pause)
    expect is_parted(tab, (-25, -39), (-20, -37))
    expect not is_parted(tab, (35, -39), (38, -39)) and not is_parted(tab, (45, -39), (42, -39))
    expect has_bead(tab, (40, -40)) and not has_bead(tab, (-20, -37))
  }

  lift_from(tab, (80, -40))
  expect advice(tab).ends_with("1 loose piece stayed in the oil.")
}

// `sides` are a place on each of two bits of batter that touch without a joint. `along` is a length
// of the upper one that passes them.
data Touch {
  strands: List<List<(Int, Int)>>,
  sides: ((Int, Int), (Int, Int)),
  along: ((Int, Int), (Int, Int)),
}

// Every strand reaches a post at x = 60, so each of these comes out in one piece.
const touches: List<Touch> = [
  // Side by side.
  Touch {
    strands: [[(-80, 0), (100, 0)], [(-80, 3), (100, 3)]],
    sides: ((0, 0), (0, 3)),
    along: ((-15, 3), (15, 3)),
  },
  // At a shallow crossing, well away from its joint.
  Touch {
    strands: [[(-80, 0), (100, 0)], [(-80, 9), (100, -3)]],
    sides: ((10, 0), (10, 3)),
    along: ((-5, 4), (25, 2)),
  },
  // Over the tip of an earlier strand.
  Touch {
    strands: [[(110, 50), (0, 50), (0, -9)], [(-80, 0), (100, 0)]],
    sides: ((0, 5), (0, 0)),
    along: ((-15, 0), (15, 0)),
  },
  // Beside its own earlier length.
  Touch {
    strands: [[(-60, 0), (100, 0), (100, 50), (-90, 50), (-90, 3), (40, 3)]],
    sides: ((0, 0), (0, 3)),
    along: ((-15, 3), (15, 3)),
  },
]

fn shows_edge_and_no_seam(tab: BrowserTab, touch: Touch, above: F64 = 0.0) -> Bool {
  is_parted(tab, touch.sides.0, touch.sides.1, above)
    and not is_parted(tab, touch.along.0, touch.along.1, above)
}

test "however batter touches, an edge shows and no seam does: soft, set, and lifted or left" {
  set_time_limit(3m)
  touch = touches[each(0..touches.size)]
  is_lifted = each(true, false)
  tab = open_sharp_pan()
  tab.type("Height", "10")
  for strand in touch.strands + [[(60, -60), (60, 90)], [(-60, -90), (60, -90)]] {
    pour(tab, strand, 300)
  }

  // The tongs are out so that the cone isn't in the way.
  tab.press("l")
  point(tab, (130, -60))
  wait(if is_lifted { 100ms } else { 11s })
  expect shows_edge_and_no_seam(tab, touch)
  lift_from(tab, if is_lifted { (60, 70) } else { (0, -90) })
  expect advice(tab).ends_with(", and 1 loose piece stayed in the oil.")
  expect shows_edge_and_no_seam(tab, touch, above: if is_lifted { held_at } else { 0.0 })
}

test "beads that crowd together give way to the latest, and others all show" {
  crowd = List.filled_by(7, i => Vector { x: F64(i), y: 1.0 })
  apart: List<Vector> = [Vector { x: 20.0 }, Vector { x: 21.0 }]
  expect thin_out(crowd + apart) == crowd[6..] + apart and thin_out(crowd[..6]) == crowd[..6]
}
