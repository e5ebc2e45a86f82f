import test_tabs { BrowserTab, css, role, wait }
import ./hands {
  advice, color_at, has_bead, idle, lift_at_once, look_at, on_twist, on_dripper, open_order,
  open_stall, pipe_twist, pipe_dripper, point, pour, tap_oil, text_of,
}

with test_tabs

fn wishes(tab: BrowserTab) -> List<Text> { tab.texts(css(".customer h3")) }

test "a day opens with three customers, each with a wish, a sketch, a hint, a price and a time" {
  set_time_limit(2m)
  tab = open_stall()
  expect wishes(tab) == ["Twist", "Dripper", "Feast"] and tab.count(css(".customer svg")) == 3
  expect tab.texts(css(".wording")) == [
    "3 to 5 openings with syrup",
    "3 or more with syrup, each at least 4 cm²",
    "20 ml of syrup or more",
  ]
  expect text_of(tab, ".hint")
    == "Slow loops, 4 cm up | Slow loops, 5.5 cm up | Slow loops, 6 cm up"
  expect text_of(tab, ".price") == "₹10 | ₹20 | ₹40"
  expect text_of(tab, ".time-left") == "45 s | 45 s | 45 s"
  expect text_of(tab, ".till b") == "3:00 | ₹0" and not tab.is_visible("Show me")
}

test "two sweets from one pan are sold one by one" {
  set_time_limit(2m)
  tab = open_stall()
  pipe_twist(tab)
  pipe_dripper(tab)
  idle(tab, 6700ms)
  lift_at_once(tab, on_dripper)
  expect text_of(tab, ".till b") == "2:48 | ₹20" and text_of(tab, "#batter-figure") == "14.7 s"
  expect wishes(tab) is ["Twist", "Hoop" | "Wheel" | "Lace", "Feast"]
  expect text_of(tab, ".time-left") == "33 s | 45 s | 33 s"
  wait(2s)
  lift_at_once(tab, on_twist)
  expect text_of(tab, ".till b") == "2:46 | ₹30" and text_of(tab, "#batter-figure") == "20.0 s"
  expect tab.stored_keys(:local) == []
}

test "the tongs say whether the glowing piece is raw, ready or burnt" {
  set_time_limit(2m)
  tab = open_stall()
  pipe_twist(tab)
  pipe_dripper(tab)
  idle(tab, 2700ms)
  lift_at_once(tab, on_twist)
  idle(tab, 1500ms)
  tab.press("l")
  point(tab, on_dripper)
  expect text_of(tab, "#takings") == "₹10" and advice(tab).starts_with("This piece is raw.")
  idle(tab, 2500ms)
  expect advice(tab) == "This piece is ready."
  idle(tab, 10_500ms)
  expect advice(tab) == "This piece is ready."
  wait(300ms)
  expect advice(tab) == "This piece is burnt."
  point(tab, on_twist)
  expect advice(tab) == "Choose a piece for the tongs."
}

test "batter darkens from 15 seconds and is black at 20, but only at the stall" {
  set_time_limit(2m)
  card = each("The stall", "Your own pan")
  tab = open_order(card)
  tab.type("Height", "10")
  pour(tab, [(-120, 0), (120, 0)], 400)
  point(tab, (0, -100))

  // The middle landed 0.3 seconds ago.
  var reds = List<Int>()
  for pause in [11s, 3500ms, 2s, 2800ms, 500ms] {
    idle(tab, pause)
    reds.push(color_at(tab, (0, 1)).r)
  }

  expect reds[0] > 240 and reds[1] == reds[0]
  if card == "The stall" {
    expect reds[1] > reds[2] > reds[3] > 80 and reds[4] < 25
  } else {
    expect reds.all(red => red == reds[0])
  }
}

test "the cone is back at once after a lift, and its batter can't join what was lifted" {
  set_time_limit(2m)
  tab = open_stall()
  pour(tab, [(-60, 100), (60, 100)], 250)
  pour(tab, [(-100, 0), (100, 0)], 250)
  lift_at_once(tab, (0, 0))
  for x in [-40, 40] { pour(tab, [(x, -60), (x, 60)], 250) }
  point(tab, (120, 0))
  wait(1s)
  expect not has_bead(tab, (-40, 0)) and not has_bead(tab, (40, 0))
  lift_at_once(tab, (-90, 0))
  expect advice(tab).starts_with("Choose a")
  tap_oil(tab, (-40, 30))
  point(tab, (120, 0))
  wait(2s)
  expect look_at(tab, (-40, 30)) == :oil and look_at(tab, (40, 30)) != :oil
}

test "the day waits for the first press and for a hidden tab, but not for a fresh pan" {
  set_time_limit(3m)
  is_lifted = each(true, false)
  tab = open_stall()
  idle(tab, 1m)
  expect text_of(tab, "#clock") == "3:00" and text_of(tab, ".time-left") == "45 s | 45 s | 45 s"
  tap_oil(tab, (0, 0))
  tab.click("Fresh pan")
  idle(tab, 35s)
  pipe_twist(tab)
  tab.hide()
  wait(1m)
  tab.show()
  wait(7400ms)
  expect text_of(tab, "#clock") == "2:16" and text_of(tab, ".time-left") == "1 s | 1 s | 1 s"
  if is_lifted { lift_at_once(tab, on_twist) }
  expect text_of(tab, "#takings") == if is_lifted { "₹10" } else { "₹0" }
  wait(100ms)
  expect text_of(tab, "#clock") == "2:15" and text_of(tab, ".time-left") == "45 s | 45 s | 45 s"
  expect Set.of(wishes(tab)).size == 3
}

test "choosing the stall again keeps the day, and another card abandons it" {
  set_time_limit(2m)
  tab = open_stall()
  pipe_twist(tab)
  tab.click(role(:tab, "The stall"))
  expect text_of(tab, "#clock") == "2:58" and text_of(tab, "#batter-figure") == "17.5 s"
  tab.click(role(:tab, "Your own pan"))
  expect text_of(tab, "article h2") == "Your own pan" and tab.is_disabled("Lift it out")
  tab.click(role(:tab, "The stall"))
  expect text_of(tab, "#clock") == "3:00" and tab.is_disabled("Lift it out")
}

test "clicking about at random during a day breaks nothing" {
  set_time_limit(3m)
  tab = open_stall()
  pipe_twist(tab)
  tab.run_random_steps(40)
}
