// The moments after the stall closes, when a hand may still be on its way to Fresh pan.
import test_tabs { BrowserTab, css, open_blank_tab, role, wait }
import ./hands { idle, lift_at_once, on_a, pipe_a, text_of }

with test_tabs

type Device = desktop | phone

// Sells the twist, and stops a second before closing time.
fn nearly_close(device: Device) -> BrowserTab {
  tab = open_blank_tab()
  if device == :phone {
    tab.add_touch_screen()
    tab.resize(390, 844)
  }

  tab.set_frame_rate(10)
  tab.visit("/")
  tab.click(role(:tab, "The stall"))
  pipe_a(tab)
  idle(tab, 5500ms)
  lift_at_once(tab, on_a)
  idle(tab, 171s)
  expect text_of(tab, ".till b") == "0:01 | ₹10"
  tab
}

// Presses whatever is at this place in the row of buttons, even if that's disabled.
fn press_at(tab: BrowserTab, device: Device, x: F64, y: F64) {
  if device == :phone {
    tab.finger_down(css(".buttons"), x, y)
    tab.finger_up()
  } else {
    tab.point_at(css(".buttons"), x, y)
    tab.pointer_down()
    tab.pointer_up()
  }
}

fn shows_tray(tab: BrowserTab) -> Bool {
  tab.attribute(css("canvas"), "aria-label") == "A tray: Twist ₹10"
}

test "a Fresh pan that comes just after closing time leaves the tray, and New day works later" {
  set_time_limit(4m)
  device = each(Device.desktop, :phone)
  tab = nearly_close(device)
  (row, fresh_pan) = (tab.bounding_box(css(".buttons")), tab.bounding_box("Fresh pan"))
  (x, y) = (fresh_pan.x - row.x + fresh_pan.width / 2.0, fresh_pan.y - row.y + 20.0)
  press_at(tab, device, x, y)
  wait(1100ms)
  press_at(tab, device, x, y)
  expect shows_tray(tab) and text_of(tab, ".closing b") == "₹10 | ₹10"
  expect tab.stored(:local, "best_day") is some(saved) and saved.contains("10")
  wait(1400ms)
  tab.press("n")
  tab.press("p")
  expect tab.is_disabled("New day") and tab.is_disabled("Save a picture")
  wait(1s)
  expect shows_tray(tab) and tab.downloads().is_empty() and tab.is_enabled("Save a picture")
  if device == :phone { press_at(tab, device, x, y) } else { tab.press("n") }
  expect text_of(tab, ".till b") == "3:00 | ₹0"
}

test "for 2 seconds, no key and no press among the buttons clears the tray or saves it" {
  set_time_limit(4m)
  device = each(Device.desktop, :phone)
  tab = nearly_close(device)

  // This leaves the focus on a button, where Enter and Space would press it.
  tab.click("Fresh pan")
  wait(1s)
  row = tab.bounding_box(css(".buttons"))
  for pause in [0ms, 900ms, 1s] {
    wait(pause)
    for key in ["enter", "space", "escape"] { tab.press(key) }
    for letter in "abcdefghijklmnopqrstuvwxyz".chars { tab.press("{letter}") }
    for i in 0..6 {
      press_at(tab, device, (F64(i) + 0.5) * row.width / 6.0, row.height / 2.0)
    }

    expect shows_tray(tab) and tab.count(css(".buttons button:enabled")) == 0
  }

  wait(100ms)
  expect tab.downloads().is_empty() and tab.count(css(".buttons button:enabled")) == 2
}

test "those 2 seconds wait while the tab is hidden" {
  set_time_limit(4m)
  tab = nearly_close(:desktop)
  wait(1500ms)
  tab.hide()
  wait(1m)
  tab.show()
  wait(1s)
  expect tab.is_disabled("New day")
  wait(1s)
  expect tab.is_enabled("New day")
}
