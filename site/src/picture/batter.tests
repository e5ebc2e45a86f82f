import test_tabs { BrowserTab, css, wait }
import ../hands { advice, lift_from, open_free_pan, pixel_of, point, pour }

with test_tabs

// Edges are under a millimeter wide, so this screen has fine pixels.
fn open_sharp_pan() -> BrowserTab {
  tab = open_free_pan()
  tab.resize(1280, 800, pixel_ratio: 2.0)
  tab
}

// How red the picture is at each step along a line. Batter is bright red, whether soft or set.
fn reds(tab: BrowserTab, from: (Int, Int), to: (Int, Int), steps: Int, above: F64) -> List<Int> {
  (start, end) = (pixel_of(tab, from, above), pixel_of(tab, to, above))
  var found = List<Int>()
  for i in 0..=steps {
    pixel = start.toward(end, F64(i) / F64(steps))
    found.push(tab.color_at(css("canvas"), pixel.x, pixel.y).r)
  }

  found
}

// Whether something dark lies between two places on the batter.
fn is_parted(tab: BrowserTab, from: (Int, Int), to: (Int, Int), above: F64 = 0.0) -> Bool {
  steps = 2 * max((to.0 - from.0).abs(), (to.1 - from.1).abs())
  along = reds(tab, from, to, steps, above)
  along.any(red => 4 * red < 3 * min(along[0], along[steps]))
}

// The first leg stops just short of the bar's center line, and the second just crosses it.
fn bar_and_two_legs() -> BrowserTab {
  tab = open_sharp_pan()
  for ends in [[(-100, -40), (100, -40)], [(-20, 80), (-20, -50)], [(40, 80), (40, -53)]] {
    pour(tab, ends, 250)
  }

  point(tab, (120, 60))
  wait(600ms)
  tab
}

test "a leg that only touches a bar shows a dark edge, and one that crosses it melts in" {
  set_time_limit(3m)
  tab = bar_and_two_legs()
  for pause in [0s, 11s] {
    wait(pause)
    expect is_parted(tab, (-25, -39), (-20, -37))
    expect not is_parted(tab, (35, -39), (38, -39)) and not is_parted(tab, (45, -39), (42, -39))
  }

  lift_from(tab, (80, -40))
  expect advice(tab).ends_with("1 loose piece stayed in the oil.")
}
