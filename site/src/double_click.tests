// Presses that come just after a lift at the stall.
import test_tabs { BrowserTab, wait }
import ./hands { advice, idle, on_a, open_stall, pipe_a, pour, press_for, text_of }

with test_tabs

fn cone(tab: BrowserTab) -> Text { text_of(tab, "#batter-figure") }

fn is_pan_empty(tab: BrowserTab) -> Bool { tab.is_disabled("Lift it out") }

fn sell_twist() -> BrowserTab {
  tab = open_stall()
  pipe_a(tab)
  idle(tab, 5300ms)
  tab.press("l")
  press_for(tab, on_a, 160ms)
  expect text_of(tab, "#takings") == "₹10"
  tab
}

test "a double click sells a sweet and pours nothing, but a long, late or far press pours" {
  set_time_limit(2m)
  (gap, place, length, left) = each(
    (100ms, on_a, 160ms, "20.0 s"),
    (100ms, on_a, 1s, "19.4 s"),
    (100ms, (0, -50), 160ms, "19.8 s"),
    (500ms, on_a, 160ms, "19.8 s"),
  )
  tab = sell_twist()
  wait(gap)
  press_for(tab, place, length)
  expect cone(tab) == left and is_pan_empty(tab) == (left == "20.0 s")
}

// The lines are 10 mm apart, and there's a heap at (0, 100). The tongs are out.
fn two_lines_and_an_empty_cone() -> BrowserTab {
  tab = open_stall()
  tab.type("Height", "10")
  for y in [0, 10] { pour(tab, [(-100, y), (100, y)], 250) }
  tab.set_frame_rate(1)
  press_for(tab, (0, 100), 19s)
  tab.set_frame_rate(10)
  expect cone(tab) == "0.0 s"
  tab
}

test "with an empty cone, a double click lifts one piece, and a later click lifts its neighbor" {
  set_time_limit(2m)
  tab = two_lines_and_an_empty_cone()
  press_for(tab, (0, 0), 80ms)
  wait(100ms)
  press_for(tab, (0, 0), 80ms)
  expect advice(tab).starts_with("This piece is")
  wait(1s)
  press_for(tab, (0, 0), 80ms)
  expect advice(tab) == "Choose a piece for the tongs."
}
