import test_tabs { BrowserTab, css, wait }
import ../hands {
  advice, glide, idle, lift_at_once, on_twist, open_stall, pipe_twist, point,
  sell_dripper_and_twist, text_of,
}

with test_tabs

// How many times a level line across the picture passes into syrup.
fn pockets_along(tab: BrowserTab, y: F64) -> Int {
  scale = tab.bounding_box(css("canvas")).width / camera.width
  var count = 0, was_syrup = false
  for x in 120..280 by 4 {
    color = tab.color_at(css("canvas"), F64(x) * scale, y * scale)
    is_syrup = color.r > 140 and color.g < 122 and color.b > 20
    if is_syrup and not was_syrup { count += 1 }
    was_syrup = is_syrup
  }

  count
}

test "at closing time, pouring and lifting stop, and the tray shows what was sold" {
  set_time_limit(4m)
  tab = open_stall()
  sell_dripper_and_twist(tab)
  idle(tab, 151s)
  pipe_twist(tab)
  idle(tab, 11_500ms)
  point(tab, (-60, 40))
  tab.pointer_down()
  glide(tab, (-60, 40), (30, 40), 100)
  expect text_of(tab, "#clock") == "0:01" and tab.is_visible("Lift it out")
  glide(tab, (30, 40), (130, 40), 100)
  tab.pointer_up()
  lift_at_once(tab, on_twist)
  tab.press("r")
  expect text_of(tab, ".till b") == "0:00 | ₹30" and text_of(tab, "#batter-figure") == "16.5 s"
  expect advice(tab).starts_with("The stall has closed") and not tab.is_visible("Lift it out")
  expect tab.texts(css(".closing b"))[0] == "₹30" and tab.count(css(".customer")) == 0
  expect tab.attribute(css("canvas"), "aria-label") == "A tray: Dripper ₹20, Twist ₹10"
  expect pockets_along(tab, 105.0) == 4 and pockets_along(tab, 255.0) == 4

  wait(1s)
  tab.click("Save a picture")
  expect test_tabs.becomes_true(5s, () => tab.downloads().size == 1)
  expect tab.downloads()[0].body[1..4] == "PNG".bytes
  tab.resize(1000, 700)
  wait(200ms)
  expect pockets_along(tab, 105.0) == 4

  tab.click("New day")
  wait(2s)
  expect text_of(tab, ".till b") == "3:00 | ₹0" and pockets_along(tab, 105.0) == 0
  expect text_of(tab, ".customer h3") == "Twist | Dripper | Feast"
    and tab.is_disabled("Lift it out")
}
