import test_tabs
import ./hands { open_free_pan }

with test_tabs

test "muting outlasts a reload" {
  set_time_limit(2m)
  tab = open_free_pan()
  tab.click("Turn the sound off")
  tab.reload()
  expect tab.is_visible("Turn the sound on") and not tab.is_visible("Turn the sound off")
}
