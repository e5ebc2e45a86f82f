// Presses that come just after a lift at the stall.
import math { tau }
import random
import test_tabs { BrowserTab, wait }
import ./hands {
  advice, glide, idle, on_twist, open_stall, pipe_twist, point, pour, press_for, tap_oil, text_of,
  touch,
}
import ./rules/vector { Vector }

with test_tabs

fn cone(tab: BrowserTab) -> Text { text_of(tab, "#batter-figure") }

fn is_pan_empty(tab: BrowserTab) -> Bool { tab.is_disabled("Lift it out") }

fn sell_twist() -> BrowserTab {
  tab = open_stall()
  pipe_twist(tab)
  idle(tab, 5300ms)
  tab.press("l")
  press_for(tab, on_twist, 160ms)
  expect text_of(tab, "#takings") == "₹10"
  tab
}

test "a double click sells a sweet and pours nothing, but a long, late or far press pours" {
  set_time_limit(2m)
  (gap, place, length, left) = each(
    (100ms, on_twist, 160ms, "20.0 s"),
    (100ms, on_twist, 1s, "19.4 s"),
    (100ms, (0, -50), 160ms, "19.8 s"),
    (500ms, on_twist, 160ms, "19.8 s"),
  )
  tab = sell_twist()
  wait(gap)
  press_for(tab, place, length)
  expect cone(tab) == left and is_pan_empty(tab) == (left == "20.0 s")
}

test "a second click pours once it's dragged out of the lift's 10 mm" {
  set_time_limit(2m)
  tab = sell_twist()
  point(tab, on_twist)
  tab.pointer_down()
  glide(tab, on_twist, (9, -70), 45)
  expect cone(tab) == "20.0 s"
  glide(tab, (9, -70), (109, -70), 100)
  tab.pointer_up()
  expect cone(tab) == "19.0 s" and not is_pan_empty(tab)
}

test "a second click that's cut short by leaving the tab never pours" {
  set_time_limit(2m)
  tab = sell_twist()
  tab.pointer_down()
  wait(100ms)
  tab.hide()
  tab.show()
  wait(1s)
  expect is_pan_empty(tab) and cone(tab) == "20.0 s"
}

test "a press that follows leaving the tab pours at once" {
  set_time_limit(2m)
  tab = sell_twist()
  tab.hide()
  tab.show()
  press_for(tab, on_twist, 200ms)
  expect cone(tab) == "19.8 s"
}

test "a press that follows Fresh pan or a second click pours at once" {
  set_time_limit(2m)
  tab = sell_twist()
  if each(true, false) { tab.press("r") } else { press_for(tab, on_twist, 80ms) }
  press_for(tab, on_twist, 200ms)
  expect cone(tab) == "19.8 s"
}

test "a press that follows Lift it out, or a click that missed, lifts at once" {
  set_time_limit(2m)
  tab = open_stall()
  for y in [0, 10] { pour(tab, [(-100, y), (100, y)], 250) }
  tab.press("l")
  tap_oil(tab, (40, -20))
  tap_oil(tab, (40, -12))
  tab.press("l")
  tap_oil(tab, (40, -3))
  expect is_pan_empty(tab)
}

// The lines are 10 mm apart, and there's a heap at (0, 100). The tongs are out.
fn two_lines_and_an_empty_cone() -> BrowserTab {
  tab = open_stall()
  tab.type("Height", "10")
  for y in [0, 10] { pour(tab, [(-100, y), (100, y)], 250) }
  tab.set_frame_rate(1)
  press_for(tab, (0, 100), 19s)
  tab.set_frame_rate(10)
  expect cone(tab) == "0.0 s"
  tab
}

test "with an empty cone, a double click lifts one piece, and a later click lifts its neighbor" {
  set_time_limit(2m)
  tab = two_lines_and_an_empty_cone()
  press_for(tab, (0, 0), 80ms)
  wait(100ms)
  press_for(tab, (0, 0), 80ms)
  expect advice(tab).starts_with("This piece is")
  wait(1s)
  press_for(tab, (0, 0), 80ms)
  expect advice(tab) == "Choose a piece for the tongs."
}

test "a second click that's held, or dragged away, lifts as any press does" {
  set_time_limit(2m)
  tab = two_lines_and_an_empty_cone()
  press_for(tab, (0, 0), 80ms)
  tab.pointer_down()
  if each(true, false) { wait(400ms) } else { point(tab, (0, 12)) }
  tab.pointer_up()
  expect advice(tab) == "Choose a piece for the tongs."
}

fn click(tab: BrowserTab, is_finger: Bool, place: (Int, Int), time: Duration) {
  if not is_finger { return press_for(tab, place, time) }
  touch(tab, place)
  wait(time)
  tab.finger_up()
}

test "any double click with the tongs lifts one piece, and pours nothing" {
  set_time_limit(3m)
  (is_finger, is_cone_empty) = (each(false, true), each(false, true))
  var rng = random.new((if is_finger { 2 } else { 0 }) + (if is_cone_empty { 1 } else { 0 }))
  tab = open_stall()
  tab.type("Height", "10")

  // All five of these are in reach of the pan's middle. The heap keeps the cone from being
  // refilled.
  for y in -12..=12 by 6 { pour(tab, [(-50, y), (50, y)], 250) }
  tab.set_frame_rate(1)
  press_for(tab, (0, 100), if is_cone_empty { 19s } else { 1s })
  tab.set_frame_rate(10)
  batter = cone(tab)
  tab.press("l")
  for lines_left in reverse 0..5 {
    slip = Vector.polar(9.0 * rng.float(), tau * rng.float())
    click(tab, is_finger, (0, 0), Duration.from_ms(1 + rng.below(600)))
    wait(Duration.from_ms(1 + rng.below(395)))
    place = (slip.x.round().to_int_clamped(), slip.y.round().to_int_clamped())
    click(tab, is_finger, place, Duration.from_ms(1 + rng.below(395)))
    tab.press("l")
    point(tab, (0, 0))
    expect cone(tab) == batter and advice(tab).starts_with("This piece is") == (lines_left > 0)
  }
}
