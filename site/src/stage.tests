import test_tabs { BrowserTab, css, open_blank_tab, role, wait }
import ./hands { advice, look_at, point, text_of, touch }

with test_tabs

fn open_phone() -> BrowserTab {
  tab = open_blank_tab()
  tab.add_touch_screen()
  tab.resize(390, 800)
  tab.set_frame_rate(10)
  tab.visit("/")
  tab.tap(role(:tab, "Your own pan"))
  tab
}

test "the page fits a phone, with the whole pan on the first screen" {
  set_time_limit(2m)
  tab = open_phone()
  pan = tab.bounding_box(css("canvas"))
  expect not tab.overflows_horizontally(css("html"))
  expect pan.width == 390.0 and pan.y + pan.height < 800.0
}

test "a second finger neither moves the spout nor stops the pour" {
  set_time_limit(2m)
  tab = open_phone()
  tab.type("Height", "10")
  touch(tab, (-80, 0))
  touch(tab, (80, 0), finger: 2)
  wait(1s)
  tab.finger_up(finger: 2)
  wait(1s)
  tab.finger_up()

  // The spout is moved away, so that its shadow isn't on the batter.
  point(tab, (0, -100))
  wait(1s)
  expect text_of(tab, "#batter-figure") == "18.0 s"
  expect look_at(tab, (-77, 2)) == :soft_batter and look_at(tab, (83, 2)) == :oil
}

test "a touch that's interrupted stops pouring, and lifts nothing" {
  set_time_limit(2m)
  tab = open_phone()
  touch(tab, (0, 0))
  wait(1s)
  tab.cancel_touch()
  wait(1s)
  expect text_of(tab, "#batter-figure") == "19.0 s"
  tab.tap("Lift it out")
  touch(tab, (10, 0))
  tab.cancel_touch()
  expect advice(tab).starts_with("Choose a spot")
  touch(tab, (10, 0))
  tab.finger_up()
  expect advice(tab) == "It all came out in one piece."
}
