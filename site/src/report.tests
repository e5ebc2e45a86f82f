import test_tabs { css, wait }
import ./hands {
  idle, lift_at_once, look_at, on_twist, open_stall, pipe_twist, point, pour, text_of,
}
import ./picture/lifting { held_at }
import ./rules/helpers { with_openings }

test "the figures show which wishes a sweet has just missed" {
  (near, bare) = (with_openings([400, 400, 399, 601, 2999], [60]), with_openings([]))
  expect syrup_figures(near) == "3 with syrup (4.7 ml), up to 4.00 cm², 2 of at least 4 cm²."
  expect other_figures(near) == "2 too wide, up to 29.99 cm². 1 too small."
  expect syrup_figures(bare) == "0 with syrup."
    and other_figures(bare) == "0 too wide. 0 too small."
}

test "the page says what became of each sweet, and only a sale pays" with test_tabs {
  set_time_limit(3m)
  (pause, said, takings) = each(
    (4900ms, "Raw: its last batter had fried for only 4.9 s.", "₹0"),
    (5100ms, "Sold to Twist for ₹10.", "₹10"),
    (17_700ms, "Burnt: its first batter had fried for 20.0 s.", "₹0"),
  )
  tab = open_stall()
  pipe_twist(tab)
  idle(tab, pause)
  lift_at_once(tab, on_twist)
  expect text_of(tab, ".report b") == said and text_of(tab, "#takings") == takings
  expect text_of(tab, ".report span").starts_with("4 with syrup (")
}

test "an unwanted sweet rises, and is soon gone" with test_tabs {
  set_time_limit(2m)
  tab = open_stall()
  tab.type("Height", "10")
  pour(tab, [(-120, 40), (120, 40)], 400)
  idle(tab, 6s)
  lift_at_once(tab, (0, 40))
  point(tab, (-100, -80))
  wait(500ms)
  expect text_of(tab, ".report b") == "Unwanted: it meets no wish at the counter."
  expect look_at(tab, (40, 40), above: held_at) == :set_batter and look_at(tab, (40, 40)) == :oil
  wait(1s)
  expect look_at(tab, (40, 40), above: held_at) == :oil and text_of(tab, "#takings") == "₹0"
}

test "the figures of a feast fit their slip on a phone" with test_tabs {
  set_time_limit(3m)
  tab = open_stall()
  tab.resize(390, 844)
  tab.type("Height", "60")
  pour(tab, [(-120, 0), (120, 0)], 35)
  idle(tab, 6s)
  lift_at_once(tab, (0, 0))
  expect text_of(tab, ".report b") == "Sold to Feast for ₹40."
  slip = tab.bounding_box(css(".report"))
  expect tab.bounding_boxes(css(".report span")).all(it => it.y + it.height <= slip.y + slip.height)
}
