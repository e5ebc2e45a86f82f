import test_tabs { css, role }
import ./hands { open_free_pan, text_of }

with test_tabs

test "the instructions give the rules' own figures, and close again" {
  set_time_limit(2m)
  tab = open_free_pan()
  tab.click("How to play")
  expect tab.has_text(role(:dialog), "soft for 5 seconds")
  expect tab.has_text(role(:dialog), "A strand has to cross right over")
  expect tab.has_text(
    role(:dialog),
    "a circle 8 mm across fits inside it, and it's no more than 6.0 cm²",
  )
  expect tab.has_text(role(:dialog), "Under 4 mm, the batter fills it")
  for words in [
    "Go 60 mm or more from where a strand begins, come back, and let go within 25 mm",
    "Only a strand's own start closes it",
    "A day lasts 3 minutes",
    "each for 45 seconds",
    "darkens from 15 seconds, and at 20 it's black",
    "Feast ₹40",
  ] {
    expect tab.has_text(role(:dialog), words)
  }

  tab.press("w")
  tab.click("To the pan")
  expect tab.count(role(:dialog)) == 0 and text_of(tab, "#height-figure") == "4.0 cm"
}

test "the instructions open at their top, though they're longer than the window" {
  set_time_limit(2m)
  tab = open_free_pan()
  tab.click("How to play")
  expect tab.bounding_box(role(:heading, "How to make jalebi")).y > 0.0
  expect tab.bounding_box(css("dt", text: "Feast ₹40")).y > 800.0
}
