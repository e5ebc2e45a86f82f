import test_tabs { BrowserTab, css, role, wait }
import ./hands {
  advice, idle, lift_at_once, lift_from, on_twist, open_game, open_order, open_stall, pipe_twist,
  pour, sell_dripper_and_twist, tap_oil, text_of,
}

with test_tabs

test "the best stars outlast a worse sweet and a reload" {
  set_time_limit(2m)
  tab = open_order("Sugar stick")
  pour(tab, [(-150, 75), (130, -65)], 400)
  lift_from(tab, (0, 0))
  tab.press("r")
  pour(tab, [(-80, 90), (80, 90)], 400)
  lift_from(tab, (20, 90))
  tab.reload()
  expect tab.count(role(:tab, "Sugar stick, 3 stars")) == 1
    and text_of(tab, ".stars b").contains("★★★")
  expect text_of(tab, "article h2") == "First coils" and advice(tab).starts_with("Press and hold")
}

test "the cook's sweet earns the player nothing" {
  set_time_limit(2m)
  tab = open_game()
  wait(9s)
  expect tab.count(css(".earned")) == 3
  tab.click(role(:tab, "Your own pan"))
  expect text_of(tab, "article b") == "0 of 27 | 0.0 ml"
}

test "a returning player starts at their first order without a star" {
  set_time_limit(2m)
  tab = open_game()
  tab.store(
    :local,
    "progress",
    `{"stars": {"first_coils": 2, "sugar_stick": 3}, "most_syrup": 12345}`,
  )
  tab.reload()
  expect text_of(tab, "article h2") == "River ribbon"
  tab.click(role(:tab, "Your own pan"))
  expect text_of(tab, "article b") == "5 of 27 | 12.3 ml"
}

test "saved stars that make no sense are ignored" {
  set_time_limit(2m)
  tab = open_game()
  tab.store(:local, "progress", `{"stars": {"first_coils": 9}}`)
  tab.reload()
  expect text_of(tab, "article h2") == "First coils" and advice(tab).starts_with("The cook")
}

const old_progress = `{"stars": {"first_coils": 2, "sugar_stick": 3}, "most_syrup": 1234}`

fn stall_card(tab: BrowserTab) -> Text { text_of(tab, "[role=tab]:last-child .stars") }

test "all that a browser can have saved still opens" {
  set_time_limit(2m)
  tab = open_game()
  stars = [
    `"first_coils":1,"sugar_stick":2,"river":3`,
    `"bangle":1,"syrup_lover":2,"classic":3`,
    `"jaali":1,"kite":2,"imarti":3`,
  ]
  tab.store(:local, "progress", `{"stars":{` + stars.join(",") + `},"most_syrup":38336}`)
  tab.store(:local, "best_day", `{"takings":450}`)
  tab.store(:local, "muted", "true")
  tab.reload()
  expect text_of(tab, "article h2") == "Your own pan" and advice(tab).starts_with("Press and hold")
  expect text_of(tab, "article b") == "18 of 27 | 38.3 ml" and stall_card(tab) == "₹450"
  expect tab.is_visible("Turn the sound on")
}

test "a finished day is remembered, and leaves the stars and the most syrup as they were" {
  set_time_limit(4m)
  tab = open_game()
  tab.store(:local, "progress", old_progress)
  tab.reload()
  tab.click(role(:tab, "The stall"))
  sell_dripper_and_twist(tab)
  idle(tab, 165s)
  expect stall_card(tab) == "stall"
  idle(tab, 1s)
  expect text_of(tab, ".closing b") == "₹30 | ₹30"
  tab.reload()
  expect stall_card(tab) == "₹30" and tab.count(role(:tab, "The stall, best day ₹30")) == 1
  tab.click(role(:tab, "Your own pan"))
  expect text_of(tab, "article b") == "5 of 27 | 1.2 ml"
  expect tab.stored(:local, "progress") == old_progress
}

fn open_stall_with_best_of_30() -> BrowserTab {
  tab = open_stall()
  tab.store(:local, "best_day", `{"takings": 30}`)
  tab
}

test "a worse day doesn't replace the best" {
  set_time_limit(4m)
  tab = open_stall_with_best_of_30()
  pipe_twist(tab)
  idle(tab, 6s)
  lift_at_once(tab, on_twist)
  idle(tab, 172s)
  expect text_of(tab, ".closing b") == "₹10 | ₹30"
  tab.reload()
  expect stall_card(tab) == "₹30"
}

test "a better day that's abandoned doesn't replace the best" {
  set_time_limit(4m)
  tab = open_stall_with_best_of_30()
  sell_dripper_and_twist(tab)
  tab.type("Height", "60")
  pour(tab, [(-110, 0), (110, 0)], 35)
  idle(tab, 6s)
  lift_at_once(tab, (0, 0))
  expect text_of(tab, "#takings") == "₹70"
  if each(true, false) { tab.reload() } else { tab.click(role(:tab, "Bangle")) }
  idle(tab, 160s)
  expect stall_card(tab) == "₹30"
}

test "a day with no sales is still a finished day" {
  set_time_limit(4m)
  tab = open_stall()
  tap_oil(tab, (0, 0))
  idle(tab, 180s)
  expect text_of(tab, ".closing b") == "₹0 | ₹0" and stall_card(tab) == "₹0"
  expect tab.attribute(css("canvas"), "aria-label") == "An empty tray"
}
