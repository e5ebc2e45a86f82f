import test_tabs { css, wait }
import ./hands {
  advice, glide, lift_from, look_at, open_free_pan, open_game, open_order, point, pour, press_for,
  tap_oil, text_of,
}

with test_tabs

test "README.md's first sweet earns three stars, in four to six seconds" {
  set_time_limit(2m)
  tab = open_game()
  tab.click("My turn")
  expect text_of(tab, "article h2") == "First coils" and text_of(tab, "#height-figure") == "4.0 cm"
  pour(tab, [(-110, 0), (110, 0)], 220 / each(4, 5, 6))
  tab.click("Lift it out")
  tap_oil(tab, (0, 0))
  expect advice(tab) == "It all came out in one piece." and tab.count(css(".earned")) == 3
  tab.click("Next order")
  expect text_of(tab, "article h2") == "Sugar stick"
}

test "batter lands under the pointer, and changes color when it sets" {
  set_time_limit(2m)
  tab = open_free_pan()
  pour(tab, [(-120, 40), (120, 40)], 300)
  point(tab, (0, -100))
  wait(4s)
  expect look_at(tab, (20, 40)) == :soft_batter and look_at(tab, (20, 50)) == :oil
  wait(1s)
  expect look_at(tab, (20, 40)) == :set_batter
  tab.click("Fresh pan")
  wait(100ms)
  expect look_at(tab, (20, 40)) == :oil and text_of(tab, "#batter-figure") == "20.0 s"
}

test "batter is only used while the pointer is pressed" {
  set_time_limit(2m)
  tab = open_free_pan()
  glide(tab, (-50, 0), (50, 0), 100)
  expect text_of(tab, "#batter-figure") == "20.0 s"
  pour(tab, [(-50, 0), (50, 0)], 50)
  wait(1s)
  expect text_of(tab, "#batter-figure") == "18.0 s"
}

test "the gauge names what the speed will do" {
  set_time_limit(2m)
  tab = open_free_pan()
  for (speed, label) in [(50, "Loops"), (120, "Waves"), (280, "Line"), (700, "Too fast")] {
    point(tab, (-140, 0))
    wait(1s)
    glide(tab, (-140, 0), (if speed < 200 { -40 } else { 140 }, 0), speed)
    expect text_of(tab, ".speed .current") == label
  }
}

test "keys and the slider set the height, within its limits" {
  set_time_limit(2m)
  tab = open_free_pan()
  tab.press("w")
  expect text_of(tab, "#height-figure") == "4.2 cm"
  tab.key_down("up")
  wait(1s)
  tab.key_up("up")
  expect text_of(tab, "#height-figure") == "10.0 cm"
  tab.type("Height", "55")
  wait(500ms)
  expect text_of(tab, "#height-figure") == "5.5 cm"
  tab.key_down("s")
  wait(1s)
  expect text_of(tab, "#height-figure") == "1.0 cm"
}

test "a jerk snaps the thread, and the two ends come out apart" {
  set_time_limit(2m)
  tab = open_free_pan()
  point(tab, (-130, 0))
  tab.pointer_down()
  glide(tab, (-130, 0), (-70, 0), 200)
  glide(tab, (-70, 0), (60, 0), 1300)
  glide(tab, (60, 0), (120, 0), 100)
  tab.pointer_up()
  lift_from(tab, (-90, 0))
  expect advice(tab).contains("1 loose piece stayed in the oil")
}

test "a pour that starts where there have been many dabs still gives a row of coils" {
  set_time_limit(3m)
  tab = open_free_pan()
  for _ in 0..11 { press_for(tab, (-100, 0), 300ms) }
  pour(tab, [(-100, 0), (100, 0)], 40, rest: 300ms)
  expect text_of(tab, "#batter-figure") == "11.4 s"
  lift_from(tab, (50, 0))
  expect tab.texts(css(".pocket b")) is ["9" | "10" | "11"]
}

test "that pour lands after forty dabs too, from any height, and at the stall" {
  set_time_limit(3m)
  (card, height, dabs) = each(
    ("Your own pan", "40", 40),
    ("Your own pan", "10", 11),
    ("Your own pan", "100", 11),
    ("The stall", "40", 11),
  )
  tab = open_order(card)
  tab.type("Height", height)
  for _ in 0..dabs { press_for(tab, (-100, 0), 300ms) }
  pour(tab, [(-100, 0), (100, 0)], 40, rest: 300ms)
  lift_from(tab, (50, 0))
  expect not advice(tab).starts_with("Choose a")
  if dabs == 40 { expect tab.texts(css(".pocket b")) is ["9" | "10" | "11"] }
}

test "leaving the window lets go of the spout and the keys" {
  set_time_limit(2m)
  tab = open_free_pan()
  point(tab, (0, 0))
  tab.pointer_down()
  tab.key_down("w")
  wait(200ms)
  tab.hide()
  tab.show()
  wait(2s)
  expect text_of(tab, "#batter-figure") == "19.8 s" and text_of(tab, "#height-figure") == "5.6 cm"
}

test "clicking about at random breaks nothing" {
  set_time_limit(3m)
  open_free_pan().run_random_steps(40)
}
