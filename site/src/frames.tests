import test_tabs { css, wait }
import ./hands { advice, glide, lift_from, open_free_pan, open_game, point, pour, text_of }

with test_tabs

test "a slow pass coils on a device that draws only five frames a second" {
  set_time_limit(2m)
  tab = open_game()
  tab.click("My turn")
  tab.set_frame_rate(5)
  pour(tab, [(-110, 0), (110, 0)], 45, frames_a_second: 5)
  lift_from(tab, (0, 0))
  expect tab.count(css(".earned")) == 3
}

test "speed, batter, height and softness all keep real time, however long the frames are" {
  set_time_limit(3m)
  rate = each(2, 4, 8)
  tab = open_free_pan()
  tab.set_frame_rate(rate)
  pour(tab, [(-120, 0), (120, 0)], 120, frames_a_second: rate)
  expect text_of(tab, ".speed .current") == "Waves" and text_of(tab, "#batter-figure") == "18.0 s"

  // The tap raises it by 2 mm, and half a second by 35 more.
  tab.key_down("w")
  wait(500ms)
  tab.key_up("w")
  expect text_of(tab, "#height-figure") == "7.7 cm"

  // The first post crosses batter that's about 4.5 seconds old, and the second, about 6.5.
  wait(3s)
  for x in [60, -60] { pour(tab, [(x, -120), (x, 120)], 240, frames_a_second: rate) }
  lift_from(tab, (0, 0))
  expect advice(tab).ends_with("1 loose piece stayed in the oil. 1 crossing came too late to join.")
}

test "a stall in the middle of a steady stroke doesn't snap the thread" {
  set_time_limit(3m)
  rate = each(2, 4)
  tab = open_free_pan()
  tab.set_frame_rate(rate)

  // The stall begins on a whole second, so that none of the tab's own frames falls inside it.
  wait(700ms)
  point(tab, (-140, 0))
  tab.pointer_down()
  stalled_to = (-50 + 300 / rate, 0)
  glide(tab, (-140, 0), (-50, 0), 300)
  glide(tab, (-50, 0), stalled_to, 300, frames_a_second: rate)
  glide(tab, stalled_to, (130, 0), 300)
  tab.pointer_up()
  lift_from(tab, (100, 0))
  expect advice(tab) == "It all came out in one piece."
}

test "the pan waits while its tab is hidden" {
  set_time_limit(2m)
  tab = open_free_pan()
  pour(tab, [(-120, 0), (120, 0)], 240)
  tab.hide()
  wait(1m)
  tab.show()

  // This press comes before the first frame, and mustn't pour for the time that was missed.
  pour(tab, [(0, -120), (0, 120)], 240)
  expect text_of(tab, "#batter-figure") == "18.0 s"
  lift_from(tab, (60, 0))
  expect advice(tab) == "It all came out in one piece."
}
