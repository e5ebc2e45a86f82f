import test_tabs { BrowserTab, css, wait }
import ../hands {
  advice, color_at, has_bead, look_at, open_free_pan, open_order, point, pour, tap_oil,
}
import ./lifting { held_at }

with test_tabs

// The upper bar has set before the post crosses it at (0, -60), and the lower bar joins the post at
// (0, 60). All of it has set by the end, so it's one color.
fn two_bars_and_a_post() -> BrowserTab {
  tab = open_free_pan()
  tab.type("Height", "10")
  pour(tab, [(-120, -60), (120, -60)], 400)
  wait(5s)
  pour(tab, [(-120, 60), (120, 60)], 400)
  pour(tab, [(0, -130), (0, 130)], 400)
  point(tab, (120, 0))
  wait(6s)
  tab
}

// Whether the oil beside the upper bar, the lower bar and the post is lit.
fn glows(tab: BrowserTab) -> List<Bool> {
  wait(100ms)
  [(-40, -64), (-40, 56), (-4, 0)].map(place => color_at(tab, place).b > 100)
}

test "a joint has a bead, and a crossing that came too late has none" {
  set_time_limit(2m)
  tab = two_bars_and_a_post()
  expect has_bead(tab, (0, 60)) and not has_bead(tab, (0, -60))
  tab.press("l")
  point(tab, (60, 60))
  wait(100ms)
  expect has_bead(tab, (0, 60)) and not has_bead(tab, (0, -60))
  tap_oil(tab, (60, 60))
  wait(4s)
  expect has_bead(tab, (0, 60), above: held_at) and not has_bead(tab, (0, -60), above: held_at)
}

test "a bead is plain to see on a phone, at every stage of frying" {
  set_time_limit(2m)
  tab = open_free_pan()
  tab.resize(390, 844, pixel_ratio: 2.0)
  tab.type("Height", "10")
  pour(tab, [(-120, 0), (120, 0)], 400)
  pour(tab, [(0, -100), (0, 100)], 400)
  point(tab, (120, 0))
  for pause in [500ms, 3s, 2s, 6s] {
    wait(pause)
    expect [(0, 0), (1, 0), (0, 1)].all(place => has_bead(tab, place))
    expect not has_bead(tab, (4, 0)) and not has_bead(tab, (0, 4))
  }
}

test "the piece under the tongs glows, and that's the piece that rises" {
  set_time_limit(2m)
  tab = two_bars_and_a_post()
  expect glows(tab) == [false, false, false]
  tab.press("l")
  expect glows(tab) == [false, false, false]
  point(tab, (60, 60))
  expect glows(tab) == [false, true, true]
  point(tab, (60, -60))
  expect glows(tab) == [true, false, false]
  tab.pointer_down()
  tab.pointer_up()
  wait(4s)
  expect [(-40, -60), (-40, 60), (0, 0)].map(place => look_at(tab, place, above: held_at))
    == [:set_batter, :oil, :oil]
  expect advice(tab).ends_with("1 loose piece stayed in the oil. 1 crossing came too late to join.")
}

test "the tongs lift where they're let go, and not where they were pressed" {
  set_time_limit(2m)
  tab = two_bars_and_a_post()
  tab.press("l")
  point(tab, (60, -60))
  tab.pointer_down()
  point(tab, (60, 60))
  expect glows(tab) == [false, true, true]
  tab.pointer_up()
  wait(4s)
  expect [(-40, -60), (-40, 60), (0, 0)].map(place => look_at(tab, place, above: held_at))
    == [:oil, :set_batter, :set_batter]
}

test "batter lands under the pointer in a window that opens 700 pixels wide" {
  set_time_limit(2m)
  tab = open_free_pan()
  tab.resize(700, 700)
  tab.reload()
  pour(tab, [(-120, 40), (120, 40)], 300)
  expect look_at(tab, (20, 40)) == :soft_batter
}

test "the kite's second caption shows in front of the cone" {
  set_time_limit(2m)
  tab = open_order("Festival kite")
  tab.resize(390, 844, pixel_ratio: 2.0)
  wait(200ms)

  // The cone rests over the middle of the pan, and its cloth is behind all of these pixels.
  colors = List.filled_by(14, i => tab.color_at(css("canvas"), 197.0 + F64(i), 125.0))
  expect colors.any(color => color.r < 150 and color.b > 200)
  expect tab.color_at(css("canvas"), 202.0, 136.0).r > 200
}
