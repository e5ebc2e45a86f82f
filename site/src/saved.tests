import test_tabs { css, role, wait }
import ./hands { advice, lift_from, open_game, open_order, pour, text_of }

with test_tabs

test "the best stars outlast a worse sweet and a reload" {
  set_time_limit(2m)
  tab = open_order("Sugar stick")
  pour(tab, [(-150, 75), (130, -65)], 400)
  lift_from(tab, (0, 0))
  tab.press("r")
  pour(tab, [(-80, 90), (80, 90)], 400)
  lift_from(tab, (20, 90))
  tab.reload()
  expect tab.count(role(:tab, "Sugar stick, 3 stars")) == 1
    and text_of(tab, ".stars b").contains("★★★")
  expect text_of(tab, "article h2") == "First coils" and advice(tab).starts_with("Press and hold")
}

test "the cook's sweet earns the player nothing" {
  set_time_limit(2m)
  tab = open_game()
  wait(9s)
  expect tab.count(css(".earned")) == 3
  tab.click(role(:tab, "Your own pan"))
  expect text_of(tab, "article b") == "0 of 27 | 0.0 ml"
}

test "a returning player starts at their first order without a star" {
  set_time_limit(2m)
  tab = open_game()
  tab.store(
    :local,
    "progress",
    `{"stars": {"first_coils": 2, "sugar_stick": 3}, "most_syrup": 12345}`,
  )
  tab.reload()
  expect text_of(tab, "article h2") == "River ribbon"
  tab.click(role(:tab, "Your own pan"))
  expect text_of(tab, "article b") == "5 of 27 | 12.3 ml"
}

test "saved stars that make no sense are ignored" {
  set_time_limit(2m)
  tab = open_game()
  tab.store(:local, "progress", `{"stars": {"first_coils": 9}}`)
  tab.reload()
  expect text_of(tab, "article h2") == "First coils" and advice(tab).starts_with("The cook")
}
