import test_tabs { BrowserTab, css, role, wait }
import ./hands {
  color_at, glide, idle, lift_at_once, lift_from, open_order, phone, point, pour, text_of,
}
import ./rules/helpers { ladder }

with test_tabs

test "each goal is shown with the figure that it's judged by" {
  goals: List<Goal> = [
    :one_piece, :no_openings, :no_windows, :openings(9), :pockets(9), :syrup(9), :window(9),
  ]
  expect goals.map(goal => figure(goal, ladder()))
    == ["1 left", "3", "1", "3", "2", "2.4 ml", "8 cm²"]
}

test "a good stick earns three stars, and leads to the next order" {
  set_time_limit(2m)
  tab = open_order("Sugar stick")
  expect text_of(tab, "article h2") == "Sugar stick" and text_of(tab, "#batter-figure") == "4.0 s"
  pour(tab, [(-150, 75), (130, -65)], 300)
  expect text_of(tab, "article b") == "100% |  | " and tab.count(css(".earned")) == 0
  lift_from(tab, (0, 0))
  expect text_of(tab, "article b") == "100% | 0 | 0 left" and tab.count(css(".earned")) == 3
  expect text_of(tab, ".verdict") == "Wah! Just what I wanted."
  tab.click("Next order")
  expect text_of(tab, "article h2") == "River ribbon" and text_of(tab, "article b") == "0% |  | "
}

test "a knot that's too small costs a stick no star, and a curl that holds syrup costs one" {
  set_time_limit(2m)
  tab = open_order("Sugar stick")
  expect text_of(tab, "article li").contains("Close no opening 8 mm or more across")
  for (height, rest, tallies, figures, stars) in [
    ("10", 400ms, "1 | 0 | 0", "96% | 0 | 0 left", 3),
    ("40", 1s, "0 | 1 | 0", "88% | 1 | 0 left", 2),
  ] {
    tab.type("Height", height)
    point(tab, (-110, 55))
    tab.pointer_down()
    wait(rest)
    glide(tab, (-110, 55), (110, -55), 250)
    tab.pointer_up()
    lift_from(tab, (0, 0))
    expect text_of(tab, ".tally b") == tallies
    expect text_of(tab, "article b") == figures and tab.count(css(".earned")) == stars
    tab.click("Fresh pan")
  }
}

test "a stray piece costs a star, and lifting the stray earns none" {
  set_time_limit(2m)
  tab = open_order("Sugar stick")
  for (spot, figures, stars) in [
    ((0, 0), "100% | 0 | 1 left", 2), ((20, 90), "0% | 0 | 1 left", 0),
  ] {
    pour(tab, [(-150, 75), (130, -65)], 400)
    pour(tab, [(-80, 90), (80, 90)], 400)
    lift_from(tab, spot)
    expect text_of(tab, "article b") == figures and tab.count(css(".earned")) == stars
    expect tab.is_visible("Next order") == (stars > 0)
    tab.click("Fresh pan")
  }
}

test "a lifted sweet keeps its figures and stars through presses and keys, until a fresh pan" {
  set_time_limit(2m)
  tab = open_order("Sugar stick")
  pour(tab, [(-150, 75), (130, -65)], 400)
  pour(tab, [(-80, 90), (80, 90)], 400)
  lift_from(tab, (0, 0))
  pour(tab, [(20, 90), (20, -90)], 400)
  for key in ["escape", "w", "l"] { tab.press(key) }
  lift_from(tab, (20, 90))
  tab.hide()
  tab.show()
  tab.click(role(:tab, "Sugar stick, 2 stars"))
  expect text_of(tab, "article b") == "100% | 0 | 1 left" and tab.count(css(".earned")) == 2
  tab.press("r")
  expect text_of(tab, "article b") == "0% |  | " and tab.count(css(".earned")) == 0
}

test "a row that's piped too fast to coil doesn't follow the pattern" {
  set_time_limit(2m)
  tab = open_order("First coils")
  tab.click("My turn")
  pour(tab, [(-130, 0), (130, 0)], 300)
  expect text_of(tab, "article b") == "0% |  | "
}

test "choosing the same order keeps the pan, and another order clears it" {
  set_time_limit(2m)
  tab = open_order("Bangle")
  pour(tab, [(-60, 0), (60, 0)], 400)
  tab.click(role(:tab, "Bangle"))
  expect text_of(tab, "#batter-figure") == "6.7 s"
  tab.click(role(:tab, "First coils"))
  wait(200ms)
  expect text_of(tab, "#batter-figure") == "12.0 s" and tab.is_disabled("Lift it out")

  // The pattern's pink dots are 10 mm apart along the middle.
  expect color_at(tab, (-50, 0)).b > 150 and color_at(tab, (-45, 0)).b < 80
}

test "a pattern's figure starts afresh after a visit to the stall" {
  set_time_limit(2m)
  stick: List<(Int, Int)> = [(-150, 75), (130, -65)]
  tab = open_order("Sugar stick")
  pour(tab, stick, 300)
  expect text_of(tab, "article b") == "100% |  | "
  tab.click(role(:tab, "The stall"))
  pour(tab, stick, 300)
  tab.click(role(:tab, "Sugar stick"))
  expect text_of(tab, "article b") == "0% |  | "
  pour(tab, stick, 300)
  expect text_of(tab, "article b") == "100% |  | "
}

test "judging a sweet doesn't move the pan, even in a short window" {
  set_time_limit(2m)
  tab = open_order("Bangle")
  tab.resize(1366, 600)
  before = tab.bounding_box(css("canvas"))
  pour(tab, [(-120, 0), (120, 0)], 400)
  lift_from(tab, (20, 0))
  expect text_of(tab, ".verdict").starts_with("That's not my shape!")
  expect tab.bounding_box(css("canvas")) == before
}

test "judging a sweet doesn't move the pan on an upright phone, for three stars or for none" {
  set_time_limit(2m)
  (speed, stars) = each((45, 3), (400, 0))
  tab = open_order("First coils")
  tab.click("My turn")
  tab.resize(390, 844)
  before = tab.bounding_box(css("canvas"))
  pour(tab, [(-110, 0), (110, 0)], speed)
  lift_from(tab, (0, 0))
  expect tab.count(css(".earned")) == stars and tab.bounding_box(css("canvas")) == before
  verdict = tab.bounding_box(css(".verdict"))
  expect not verdict.overlaps(before) and verdict.y + verdict.height <= 844.0
}

fn is_in_window(tab: BrowserTab, target: Str) -> Bool {
  box = tab.bounding_box(target)
  0.0 <= box.y <= 844.0 - box.height
}

test "Next order and the tally are both on a phone's screen after three stars" {
  set_time_limit(2m)
  tab = open_order("First coils", device: phone)
  tab.press("r")
  pour(tab, [(-110, 0), (110, 0)], 45)
  lift_from(tab, (0, 0))
  expect tab.count(css(".earned")) == 3
  expect is_in_window(tab, "Next order") and is_in_window(tab, css(".tally"))
}

test "the buttons are on a phone's screen after any order's lift, even under the longest words" {
  set_time_limit(3m)
  tab = open_order(Order.all[each(0..9)].title, device: phone)
  tab.press("r")
  pour(tab, [(-120, 0), (120, 0)], 400)
  idle(tab, 6s)
  pour(tab, [(0, -120), (0, 120)], 400)
  lift_at_once(tab, (60, 0))
  expect text_of(tab, ".advice").ends_with("too late to join.")
    and is_in_window(tab, css(".buttons"))
}
