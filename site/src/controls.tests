import test_tabs { BrowserTab, css, wait }
import ./hands {
  advice, lift_from, open_free_pan, open_game, open_order, open_stall, pipe_twist, pour, press_for,
  text_of,
}

with test_tabs

test "the page opens with the cook at work, and a press takes over with a fresh pan" {
  set_time_limit(2m)
  tab = open_game()
  wait(3s)
  expect advice(tab).starts_with("The cook is showing you")
    and text_of(tab, "#batter-figure") != "12.0 s"
  pour(tab, [(-60, 80), (60, 80)], 240)
  expect text_of(tab, "#batter-figure") == "11.5 s" and text_of(tab, "article b") == "0% |  | "
  wait(9s)
  expect advice(tab).starts_with("Pale batter joins")
}

test "the cook shows an order through to its lift" {
  set_time_limit(2m)
  tab = open_order("Jaali screen")
  tab.click("Show me")
  wait(7s)
  expect advice(tab).starts_with("That's how it's done") and tab.count(css(".earned")) == 3

  // Two strands with nine joints close eight openings.
  expect text_of(tab, ".tally h2") == "8 closed openings" and not tab.is_visible("Next order")
  tab.click("My turn")
  expect advice(tab) == "Press and hold over the oil to pour." and tab.count(css(".earned")) == 0
}

test "leaving the window doesn't break the cook's thread" {
  set_time_limit(2m)
  tab = open_order("Sugar stick")
  tab.click("Show me")
  wait(1s)
  tab.hide()
  tab.show()
  wait(2s)
  expect tab.count(css(".earned")) == 3
}

test "a key does nothing while its button isn't offered" {
  set_time_limit(2m)
  tab = open_game()
  wait(2s)
  tab.press("l")
  tab.press("n")
  expect advice(tab).starts_with("The cook") and text_of(tab, "article h2") == "First coils"
}

fn buttons(tab: BrowserTab) -> List<Text> {
  List.filled_by(tab.count(css(".buttons button")), i => {
    tab.name_of(css(".buttons button:nth-child({i + 1})"))
  })
}

test "the stall offers no cook, next order or picture while it's open" {
  set_time_limit(2m)
  tab = open_stall()
  pipe_twist(tab)
  for key in ["m", "n", "p"] { tab.press(key) }
  wait(1s)
  expect text_of(tab, "#batter-figure") == "17.5 s" and tab.downloads().is_empty()
  expect buttons(tab) == ["Lift it out", "Fresh pan"]
  tab.press("l")
  expect buttons(tab) == ["Keep piping", "Fresh pan"]
  tab.press("escape")
  press_for(tab, (0, 60), 1s)
  expect text_of(tab, "#batter-figure") == "16.5 s"
}

test "a cone that runs out with nothing landed leaves only a fresh pan to take" {
  set_time_limit(3m)
  (card, sides, refilled, clock) =
    each(("Sugar stick", 44, "4.0 s", ""), ("The stall", 204, "20.0 s", "2:40"))
  tab = open_order(card)
  corners = [(-100, -100), (100, -100), (100, 100), (-100, 100)]
  pour(tab, List.filled_by(sides + 1, i => corners[i % 4]), 2000)
  expect advice(tab) == "The batter has run out. Take a fresh pan."
  expect tab.is_disabled("Lift it out")
  tab.click("Fresh pan")
  expect text_of(tab, "#batter-figure") == refilled and text_of(tab, "#clock") == clock
}

test "a double click takes the tongs, and doesn't put them down again" {
  set_time_limit(2m)
  tab = open_order("Bangle")
  pour(tab, [(-120, 0), (120, 0)], 400)
  tab.double_click("Lift it out")
  expect advice(tab).starts_with("Choose a spot")
}

test "all of the advice shows at 700 by 700, down to the late crossing" {
  set_time_limit(2m)
  tab = open_free_pan()
  tab.resize(700, 700)
  pour(tab, [(-120, 0), (120, 0)], 400)
  wait(6s)
  pour(tab, [(0, -120), (0, 120)], 400)
  lift_from(tab, (60, 0))
  expect advice(tab).ends_with("1 crossing came too late to join.")
  words = tab.bounding_box(css(".advice span"))
  expect words.y + words.height <= 700.0
}
