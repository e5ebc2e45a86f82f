import test_tabs { BrowserTab, css, role }
import ./hands { open_order, press_for, text_of }

with test_tabs

// How full the batter bar is, in percent, and then the figures for batter and height.
fn readings(tab: BrowserTab) -> Text {
  (left, full) = (bar_figure(tab, "value"), bar_figure(tab, "max"))
  "{100 * left / full}% | {text_of(tab, "#batter-figure")} | {text_of(tab, "#height-figure")}"
}

fn bar_figure(tab: BrowserTab, name: Str) -> Int {
  tab.attribute(css("#batter"), name)?.to_int() else panic("the bar has no {name}")
}

test "the batter bar is a share of each card's own cone, and the height carries over" {
  set_time_limit(2m)
  tab = open_order("Sugar stick")
  tab.type("Height", "70")
  press_for(tab, (0, 0), 2s)
  expect readings(tab) == "50% | 2.0 s | 7.0 cm"
  tab.click(role(:tab, "The stall"))
  expect readings(tab) == "100% | 20.0 s | 7.0 cm"
  press_for(tab, (0, 0), 10s)
  expect readings(tab) == "50% | 10.0 s | 7.0 cm"
  tab.click("Fresh pan")
  expect readings(tab) == "100% | 20.0 s | 7.0 cm"
  tab.click(role(:tab, "Bangle"))
  expect readings(tab) == "100% | 7.0 s | 7.0 cm"
}
