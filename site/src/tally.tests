import test_tabs { BrowserTab, css, wait }
import ./hands {
  advice, color_at, lift_from, look_at, open_free_pan, point, pour, tap_oil, text_of,
}
import ./picture/lifting { held_at }

with test_tabs

// Two rails 20 mm apart, with rungs that leave openings of 3, 4 and 10 cm².
fn pipe_ladder(tab: BrowserTab) {
  tab.type("Height", "10")
  for y in [-10, 10] { pour(tab, [(-100, y), (80, y)], 360) }
  for x in [-35, -20, 0, 50] { pour(tab, [(x, -90), (x, 60)], 375) }
}

test "a lifted ladder holds syrup in its small openings, and a late strand stays behind" {
  set_time_limit(2m)
  tab = open_free_pan()
  pipe_ladder(tab)
  wait(5s)
  pour(tab, [(25, -90), (25, 120)], 350)
  lift_from(tab, (-45, 10))
  expect text_of(tab, ".tally h2") == "3 closed openings"
  expect text_of(tab, ".tally b") == "0 | 2 | 1"
  expect text_of(tab, ".tally small") == "under 8 mm across | 2.8 ml in all | over 6.0 cm²"
  expect text_of(tab, "article b") == "0 of 27 | 2.8 ml"

  // Each stroke loses about 40 mm to the spout's lag and the thread's drop, which leaves 720 mm
  // lifted and 170 not.
  expect advice(tab)
    == "81% of the batter came out, and 1 loose piece stayed in the oil. 2 crossings came too late to join."
  expect color_at(tab, (-10, 0), above: held_at).r > 170
    and color_at(tab, (12, 0), above: held_at).r < 80
  expect look_at(tab, (-50, -10), above: held_at) == :set_batter and look_at(tab, (-50, 10)) == :oil
  expect 100 < color_at(tab, (25, 80)).r < 160
}

test "a strand that crosses in time comes out with the rest" {
  set_time_limit(2m)
  tab = open_free_pan()
  pour(tab, [(-120, 0), (120, 0)], 400)
  wait(3s)
  pour(tab, [(30, -120), (30, 120)], 400)
  lift_from(tab, (80, 0))
  expect advice(tab) == "It all came out in one piece."
  expect text_of(tab, ".tally h2") == "0 closed openings"
}

test "the tongs lift nothing from open oil, and can be put down again" {
  set_time_limit(2m)
  tab = open_free_pan()
  tab.press("l")
  expect tab.is_disabled("Lift it out") and advice(tab) == "Press and hold over the oil to pour."
  pour(tab, [(-120, 0), (120, 0)], 400)
  tab.click("Lift it out")
  pour(tab, [(0, 60), (60, 60)], 200)
  expect advice(tab).starts_with("Choose a spot") and text_of(tab, "#batter-figure") == "19.4 s"
  tab.click("Keep piping")
  pour(tab, [(0, 60), (60, 60)], 200)
  expect text_of(tab, "#batter-figure") == "19.1 s"
}

test "running out of batter brings the tongs, but that same press doesn't lift" {
  set_time_limit(2m)
  tab = open_free_pan()
  tab.type("Height", "10")
  point(tab, (0, 0))
  tab.pointer_down()
  wait(21s)
  tab.pointer_up()
  expect advice(tab).starts_with("Choose a spot") and tab.is_disabled("Keep piping")
  tap_oil(tab, (0, 0))
  expect advice(tab).starts_with("It all came out in one piece. ")
  expect advice(tab).ends_with(" crossings came too late to join.")
  expect text_of(tab, ".tally h2") == "0 closed openings"
  tab.press("r")
  expect tab.count(css(".tally")) == 0 and text_of(tab, "#batter-figure") == "20.0 s"
}

test "a row of coils tallies just the openings that show" {
  set_time_limit(2m)
  tab = open_free_pan()
  pour(tab, [(-90, -30), (60, -30)], 35)
  lift_from(tab, (0, -30))
  expect text_of(tab, ".tally h2") == "12 closed openings"
  expect text_of(tab, ".tally b") == "4 | 8 | 0"
  expect text_of(tab, ".tally .pocket small") == "7.9 ml in all"
}
