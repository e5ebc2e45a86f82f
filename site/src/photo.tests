import test_tabs { BrowserTab, TestColor, wait }
import ./hands { day_with_one_sale, lift_from, open_free_pan, pour }
import ./png { Picture, read_png }

with test_tabs

test "a lifted sweet can be saved as a picture" {
  set_time_limit(2m)
  tab = open_free_pan()
  pour(tab, [(-120, 0), (120, 0)], 400)
  expect not tab.is_visible("Save a picture")
  lift_from(tab, (20, 0))
  tab.click("Save a picture")
  expect test_tabs.becomes_true(5s, () => tab.downloads().size == 1)
  picture = tab.downloads()[0]
  expect picture.name == "jalebi.png" and picture.body[1..4] == "PNG".bytes
}

fn saved_picture(tab: BrowserTab) -> Picture {
  count = tab.downloads().size
  tab.press("p")
  expect test_tabs.becomes_true(5s, () => tab.downloads().size == count + 1)
  read_png(tab.downloads()[count].body)
}

// How many pixels are clear, or partly clear.
fn count_clear(picture: Picture) -> Int {
  List
    .filled_by(picture.width * picture.height, i => picture.bytes[4 * i + 3])
    .count(it => it < 255)
}

fn has_even_corners(picture: Picture) -> Bool {
  (right, bottom) = (picture.width - 1, picture.height - 1)
  [(0, 0), (right, 0), (0, bottom), (right, bottom)].all(((x, y)) => {
    picture.color_at(x, y) == TestColor { r: 0x24, g: 0x12, b: 0x18, a: 255 }
  })
}

test "the tray's picture has one background, out to all four corners" {
  set_time_limit(4m)
  picture = saved_picture(day_with_one_sale(183s))
  expect (picture.width, picture.height) == (769, 673)
  expect count_clear(picture) == 0 and has_even_corners(picture)
}

fn lift_a_line() -> BrowserTab {
  tab = open_free_pan()
  pour(tab, [(-120, 0), (120, 0)], 400)
  lift_from(tab, (20, 0))
  tab
}

test "any picture has one even background, in any window, and when it's saved again" {
  set_time_limit(4m)
  tab = if each(false, true) { day_with_one_sale(183s) } else { lift_a_line() }
  for (width, height, pixel_ratio) in [
    (1280, 800, 1.0), (390, 844, 2.0), (300, 600, 1.0), (667, 375, 3.0), (900, 700, 1.25),
  ] {
    tab.resize(width, height, pixel_ratio)
    for _ in 0..2 {
      wait(100ms)
      picture = saved_picture(tab)
      expect count_clear(picture) == 0 and has_even_corners(picture)
    }
  }
}
