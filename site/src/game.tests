import test_tabs { css }
import ./hands { lift_from, open_game, pour }

with test_tabs

test "a slow pass coils on a device that draws only five frames a second" {
  set_time_limit(2m)
  tab = open_game()
  tab.click("My turn")
  tab.set_frame_rate(5)
  pour(tab, [(-110, 0), (110, 0)], 45, frames_a_second: 5)
  lift_from(tab, (0, 0))
  expect tab.count(css(".earned")) == 3
}
