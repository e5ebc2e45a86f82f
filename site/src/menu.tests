import test_tabs { BrowserTab, becomes_true, css, role, wait }
import ./hands { open_game, phone, text_of }

with test_tabs

fn shows_card(tab: BrowserTab, title: Str) -> Bool {
  (row, card) = (tab.bounding_box(css("#orders")), tab.bounding_box(role(:tab, title)))
  row.x <= card.x <= row.x + row.width - card.width
}

test "a phone says that there are more cards, and a tap brings the stall into sight" {
  set_time_limit(2m)
  tab = open_game(device: phone)
  wait(200ms)
  (row, more) = (tab.bounding_box(css("#orders")), tab.bounding_box(css(".turn")))
  expect text_of(tab, ".turn") == "more" and row.x + row.width <= more.x <= 390.0 - more.width
  expect not shows_card(tab, "The classic") and not shows_card(tab, "The stall")
  expect tab.bounding_box(role(:tab, "The classic")).x < row.x + row.width - 20.0
  tab.tap("More cards")
  expect becomes_true(20s, () => shows_card(tab, "The stall") and text_of(tab, ".turn") == "back")
  wait(1s)
  tab.tap(role(:tab, "The stall"))
  expect text_of(tab, "#clock") == "3:00" and tab.bounding_box(css("main")).height <= 844.0
  wait(1s)
  tab.tap("Back to the first cards")
  expect becomes_true(20s, () => shows_card(tab, "First coils") and text_of(tab, ".turn") == "more")
  expect text_of(tab, "#clock") == "3:00"
}

test "a finger can drag the row to the stall too" {
  set_time_limit(2m)
  tab = open_game(device: phone)
  wait(200ms)
  for _ in 0..2 {
    tab.finger_down(css("#menu"), 300.0, 30.0)
    for i in 1..=5 { tab.finger_move(css("#menu"), 300.0 - 55.0 * F64(i), 30.0) }
    tab.finger_up()
  }

  expect becomes_true(20s, () => shows_card(tab, "The stall") and text_of(tab, ".turn") == "back")
}

test "more cards are offered just when some are out of sight" {
  set_time_limit(2m)
  tab = open_game()
  for (width, height, is_crowded) in [
    (1280, 800, false), (900, 700, true), (1280, 800, false), (844, 390, true), (700, 1000, false),
  ] {
    tab.resize(width, height)
    wait(300ms)
    expect tab.count(css(".turn")) == (if is_crowded { 1 } else { 0 })
    expect shows_card(tab, "The stall") != is_crowded
  }
}
