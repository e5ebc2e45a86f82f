import test_tabs { css, wait }
import ./hands { open_free_pan, point, pour, text_of }

with test_tabs

test "a press that a key cuts short neither lifts nor pours any more" {
  set_time_limit(2m)
  tab = open_free_pan()
  for y in [0, 60] { pour(tab, [(-100, y), (100, y)], 250) }
  tab.press("l")
  point(tab, (0, 0))
  tab.pointer_down()
  tab.press("escape")
  wait(1s)
  tab.pointer_up()
  expect tab.count(css(".tally")) == 0 and text_of(tab, "#batter-figure") == "18.4 s"

  point(tab, (0, -60))
  tab.pointer_down()
  wait(1s)
  expect text_of(tab, "#batter-figure") == "17.4 s"
  tab.press("r")
  wait(1s)
  tab.pointer_up()
  expect tab.is_disabled("Lift it out") and text_of(tab, "#batter-figure") == "20.0 s"
}
