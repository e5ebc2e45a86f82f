import test_tabs { wait }
import ./hands { lift_from, open_free_pan, pour }

with test_tabs

test "a lifted sweet can be saved as a picture" {
  set_time_limit(2m)
  tab = open_free_pan()
  pour(tab, [(-120, 0), (120, 0)], 400)
  expect not tab.is_visible("Save a picture")
  lift_from(tab, (20, 0))
  tab.click("Save a picture")
  expect test_tabs.becomes_true(5s, () => tab.downloads().size == 1)
  picture = tab.downloads()[0]
  expect picture.name == "jalebi.png" and picture.body[1..4] == "PNG".bytes
}
