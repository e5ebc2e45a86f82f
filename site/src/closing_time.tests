// The moments after the stall closes, when a hand may still be on its way to Fresh pan.
import test_tabs { BrowserTab, css, wait }
import ./hands { Device, day_with_one_sale, desktop, phone, text_of }

with test_tabs

// Presses whatever is at this place in the row of buttons, even if that's disabled.
fn press_at(tab: BrowserTab, device: Device, x: F64, y: F64) {
  if device.has_touch_screen {
    tab.finger_down(css(".buttons"), x, y)
    tab.finger_up()
  } else {
    tab.point_at(css(".buttons"), x, y)
    tab.pointer_down()
    tab.pointer_up()
  }
}

fn shows_tray(tab: BrowserTab) -> Bool {
  tab.attribute(css("canvas"), "aria-label") == "A tray: Twist ₹10"
}

test "a Fresh pan that comes just after closing time leaves the tray, and New day works later" {
  set_time_limit(4m)
  device = each(desktop, phone)
  tab = day_with_one_sale(179s, device: device)
  expect text_of(tab, ".till b") == "0:01 | ₹10"
  (row, fresh_pan) = (tab.bounding_box(css(".buttons")), tab.bounding_box("Fresh pan"))
  (x, y) = (fresh_pan.x - row.x + fresh_pan.width / 2.0, fresh_pan.y - row.y + 20.0)
  press_at(tab, device, x, y)
  wait(1100ms)
  press_at(tab, device, x, y)
  expect shows_tray(tab) and text_of(tab, ".closing b") == "₹10 | ₹10"
  expect tab.stored(:local, "best_day") is some(saved) and saved.contains("10")
  wait(1400ms)
  tab.press("n")
  tab.press("p")
  expect tab.is_disabled("New day") and tab.is_disabled("Save a picture")
  wait(1s)
  expect shows_tray(tab) and tab.downloads().is_empty() and tab.is_enabled("Save a picture")
  if device.has_touch_screen { press_at(tab, device, x, y) } else { tab.press("n") }
  expect text_of(tab, ".till b") == "3:00 | ₹0"
}

test "for 2 seconds, no key and no press among the buttons clears the tray or saves it" {
  set_time_limit(4m)
  device = each(desktop, phone)
  tab = day_with_one_sale(179s, device: device)
  expect text_of(tab, ".till b") == "0:01 | ₹10"

  // This leaves the focus on a button, where Enter and Space would press it.
  tab.click("Fresh pan")
  wait(1s)
  row = tab.bounding_box(css(".buttons"))
  for pause in [0ms, 900ms, 1s] {
    wait(pause)
    for key in ["enter", "space", "escape"] { tab.press(key) }
    for letter in "abcdefghijklmnopqrstuvwxyz".chars { tab.press("{letter}") }
    for i in 0..6 {
      press_at(tab, device, (F64(i) + 0.5) * row.width / 6.0, row.height / 2.0)
    }

    expect shows_tray(tab) and tab.count(css(".buttons button:enabled")) == 0
  }

  wait(100ms)
  expect tab.downloads().is_empty() and tab.count(css(".buttons button:enabled")) == 2
}

test "those 2 seconds wait while the tab is hidden" {
  set_time_limit(4m)
  tab = day_with_one_sale(179s)
  wait(1500ms)
  expect text_of(tab, "#clock") == "0:00"
  tab.hide()
  wait(1m)
  tab.show()
  wait(1s)
  expect tab.is_disabled("New day")
  wait(1s)
  expect tab.is_enabled("New day")
}
