// Rings, as the player sees them.
import math { pi }
import test_tabs { BrowserTab, css, wait }
import ./hands {
  color_at, glide, has_words, idle, is_bead, lift_at_once, lift_from, open_order, point, pour,
  tap_oil, text_of,
}
import ./rules/helpers { square }
import ./rules/vector { Vector }

with test_tabs

// At this rate, a frame's travel at 250 mm/s is 10 mm.
const frame_rate = 25
const quick_square = square + [(10, -40)]

fn open_low(title: Str) -> BrowserTab {
  tab = open_order(title)
  tab.type("Height", "10")
  tab.set_frame_rate(frame_rate)
  tab
}

// Whether a bead shows on the square's top side, between these two places.
fn shows_bead(tab: BrowserTab, from: Int, to: Int) -> Bool {
  List.filled_by(to - from, i => color_at(tab, (from + i, -40))).any(is_bead)
}

test "a ring has its bead before the lift, and its opening is in the tally" {
  set_time_limit(2m)
  tab = open_low("Your own pan")
  pour(tab, quick_square, 250, frame_rate)
  point(tab, (100, 60))
  idle(tab, 1s)
  expect shows_bead(tab, 10, 20) and not shows_bead(tab, -20, 10)
  expect text_of(tab, "#batter-figure") == "18.7 s"
  lift_from(tab, (40, 0))
  expect text_of(tab, ".tally h2") == "1 closed opening" and text_of(tab, ".tally b") == "0 | 0 | 1"
}

test "taking the tongs or leaving the window closes a ring, as letting go does" {
  set_time_limit(2m)
  tab = open_low("Your own pan")
  point(tab, quick_square[0])
  tab.pointer_down()
  for i in 1..quick_square.size {
    glide(tab, quick_square[i - 1], quick_square[i], 250, frame_rate)
  }

  if each(true, false) {
    tab.press("l")
  } else {
    tab.hide()
    tab.show()
  }

  tab.pointer_up()
  tab.set_frame_rate(10)
  lift_from(tab, (40, 0))
  expect text_of(tab, ".tally b") == "0 | 0 | 1"
}

// It begins at the top, and goes round the pan's middle in sides of this many millimeters.
fn circle(radius: F64, sides: Int, side: F64) -> List<(Int, Int)> {
  List.filled_by(sides + 1, i => {
    place = Vector.polar(radius, F64(i) * side / radius - pi / 2.0)
    (place.x.round().to_int_clamped(), place.y.round().to_int_clamped())
  })
}

test "a plain circle earns three stars as a bangle" {
  set_time_limit(2m)
  tab = open_low("Bangle")

  // It goes 10 mm past where it began.
  pour(tab, circle(78.0, 50, 10.0), 250, frame_rate)
  tab.set_frame_rate(10)
  lift_from(tab, (78, 0))
  expect tab.count(css(".earned")) == 3 and text_of(tab, ".tally b") == "0 | 0 | 1"
}

test "a ring's opening counts at the stall" {
  set_time_limit(2m)
  tab = open_low("The stall")
  pour(tab, quick_square, 250, frame_rate)
  idle(tab, 6s)
  lift_at_once(tab, (40, 0))
  expect text_of(tab, ".report b").starts_with("Unwanted")
  expect text_of(tab, ".report span").contains("1 too wide, up to 6")
}

const slow_square = square + [(0, -40)]

// The notice is just below the start of a square that began with a rest.
fn is_told(tab: BrowserTab) -> Bool { has_words(tab, (0, -26)) }

test "a ring whose start has set says so for 2 seconds, on any card, even with the tongs out" {
  set_time_limit(3m)
  (card, has_tongs) = each(("Your own pan", false), ("Bangle", true), ("The stall", false))
  tab = open_low(card)
  point(tab, slow_square[0])
  tab.pointer_down()
  wait(5s)
  for i in 1..slow_square.size {
    glide(tab, slow_square[i - 1], slow_square[i], 250, frame_rate)
  }

  expect not is_told(tab)
  if has_tongs { tab.press("l") }
  tab.pointer_up()
  for (pause, expected) in [(100ms, true), (1400ms, true), (400ms, true), (200ms, false)] {
    wait(pause)
    expect is_told(tab) == expected
  }
}

test "a lift or a fresh pan ends that notice sooner" {
  set_time_limit(3m)
  (card, key) = each(("Your own pan", "l"), ("The stall", "l"), ("Your own pan", "r"))
  tab = open_low(card)
  pour(tab, [(-60, 100), (60, 100)], 250, frame_rate)
  pour(tab, slow_square, 250, frame_rate, rest: 5s)
  wait(100ms)
  expect is_told(tab)
  tab.press(key)
  if key == "l" { tap_oil(tab, (0, 100)) }
  wait(100ms)
  expect not is_told(tab)
}
