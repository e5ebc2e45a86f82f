import test_tabs { BoundingBox, BrowserTab, css, role, wait }
import ./hands {
  Device, advice, idle, lift_from, look_at, on_twist, on_dripper, open_game, open_order, phone,
  pixel_of, point, pour, sell_dripper_and_twist, tap_oil, text_of, touch,
}
import ./rules/orders { Order }

with test_tabs

const short_phone = Device { ..phone, height: 800 }

test "the page fits a phone, with the whole pan on the first screen" {
  set_time_limit(2m)
  tab = open_order("Your own pan", device: short_phone)
  pan = tab.bounding_box(css("canvas"))
  expect not tab.overflows_horizontally(css("html"))
  expect pan.width == 390.0 and pan.y + pan.height < 800.0
}

test "the whole pan fits a small phone that's held sideways" {
  set_time_limit(2m)
  tab = open_order("Your own pan", device: short_phone)
  tab.resize(640, 360)
  expect tab.bounding_box(css("canvas")).height <= 360.0
}

// Phones held each way, a narrow frame, and desktop windows.
const windows: List<(Int, Int)> = [
  (300, 600), (320, 568), (568, 320), (360, 640), (640, 360), (667, 375), (844, 390), (700, 700),
  (768, 1024), (1366, 600),
]

test "batter shows where it was poured, in any window, and once that's turned" {
  set_time_limit(3m)
  size = windows[each(0..windows.size)]
  tab = open_game(device: Device { width: size.0, height: size.1 })
  pour(tab, [(-120, 80), (120, 80)], 300)
  expect look_at(tab, (20, 80)) == :soft_batter and look_at(tab, (20, 70)) == :oil
  tab.resize(size.1, size.0)
  wait(100ms)
  expect look_at(tab, (20, 80)) == :soft_batter and look_at(tab, (20, 70)) == :oil
}

test "in any window, the whole pan fits, and leaves a finger room to scroll by" {
  set_time_limit(2m)
  tab = open_order("Your own pan", device: short_phone)
  for (width, height) in windows {
    tab.resize(width, height)
    pan = tab.bounding_box(css("canvas"))
    (spare_x, spare_y) = (F64(width) - pan.width, F64(height) - pan.height)
    expect min(spare_x, spare_y) >= 0.0 and max(spare_x, spare_y) >= 44.0
    expect pan.width >= 280.0 and not tab.overflows_horizontally(css("html"))
  }
}

// What's measured in each of the windows. The tab is left as a desktop's.
fn in_every_window(tab: BrowserTab, selector: Str) -> List<BoundingBox> {
  var boxes = List<BoundingBox>()
  for (width, height) in windows {
    tab.resize(width, height)
    boxes.push(tab.bounding_box(css(selector)))
  }

  tab.resize(1280, 800)
  boxes
}

test "a lift leaves the pan where it was, for any order and in any window" {
  set_time_limit(3m)
  tab = open_order(Order.all[each(0..Order.all.size)].title)
  tab.press("r")
  before = in_every_window(tab, "canvas")
  pour(tab, [(-120, 0), (120, 0)], 400)
  lift_from(tab, (20, 0))
  expect tab.count(css(".tally")) == 1 and in_every_window(tab, "canvas") == before
}

test "a lift leaves the pan where it was on a phone that's scrolled down to its buttons" {
  set_time_limit(2m)
  tab = open_order(each("Bangle", "Your own pan"))

  // The whole pan stays on the screen, or the test's own pointer would scroll to it.
  tab.resize(each(390, 560), 800)
  pour(tab, [(-120, 0), (120, 0)], 400)
  tab.scroll_by(css(".advice"), 0.0, 500.0)
  before = tab.bounding_box(css("canvas"))
  tab.click("Lift it out")
  expect tab.bounding_box(css("canvas")) == before
  tap_oil(tab, (20, 0))
  wait(1s)
  expect tab.count(css(".tally")) == 1 and tab.bounding_box(css("canvas")) == before
}

test "the longest advice stays in its place in any window, and doesn't move the pan" {
  set_time_limit(2m)
  tab = open_order("Your own pan")
  pans = in_every_window(tab, "canvas")

  // A heap crosses itself late thousands of times.
  for y in [-80, 80] { pour(tab, [(-120, y), (120, y)], 400) }
  tab.type("Height", "10")
  point(tab, (0, 0))
  tab.pointer_down()
  wait(19s)
  tab.pointer_up()
  tap_oil(tab, (0, 0))
  expect advice(tab).size >= 104 and in_every_window(tab, "canvas") == pans
  (places, words) = (in_every_window(tab, ".advice"), in_every_window(tab, ".advice span"))
  for i, (width, height) in windows {
    bottom = words[i].y + words[i].height
    expect bottom <= places[i].y + places[i].height + 0.5

    // Only a page that's one column is meant to scroll.
    if places[i].width < F64(width) - 300.0 { expect bottom <= F64(height) + 0.5 }
  }
}

test "a second finger neither moves the spout nor stops the pour" {
  set_time_limit(2m)
  tab = open_order("Your own pan", device: short_phone)
  tab.type("Height", "10")
  touch(tab, (-80, 0))
  touch(tab, (80, 0), finger: 2)
  wait(1s)
  tab.finger_up(finger: 2)
  wait(1s)
  tab.finger_up()

  // The spout is moved away, so that its shadow isn't on the batter.
  point(tab, (0, -100))
  wait(1s)
  expect text_of(tab, "#batter-figure") == "18.0 s"
  expect look_at(tab, (-84, 0)) == :soft_batter and look_at(tab, (76, 0)) == :oil
}

test "a touch that's interrupted stops pouring, and lifts nothing" {
  set_time_limit(2m)
  tab = open_order("Your own pan", device: short_phone)
  touch(tab, (0, 0))
  wait(1s)
  tab.cancel_touch()
  wait(1s)
  expect text_of(tab, "#batter-figure") == "19.0 s"
  tab.tap("Lift it out")
  touch(tab, (10, 0))
  tab.cancel_touch()
  expect advice(tab).starts_with("Choose a spot")
  touch(tab, (10, 0))
  tab.finger_up()
  expect advice(tab) == "It all came out in one piece."
}

// Draws a finger along a row, for this many tenths of a second.
fn swipe(tab: BrowserTab, from: (Int, Int), to: (Int, Int), tenths: Int) {
  touch(tab, from)
  for i in 1..=tenths {
    pixel = pixel_of(tab, from).toward(pixel_of(tab, to), F64(i) / F64(tenths))
    tab.finger_move(css("canvas"), pixel.x, pixel.y)
    wait(100ms)
  }

  tab.finger_up()
}

fn lift_by_touch(tab: BrowserTab, place: (Int, Int)) {
  tab.tap("Lift it out")
  touch(tab, place)
  tab.finger_up()
}

// Whether all that a day needs is in the window, with no part over another.
fn shows_whole_stall(tab: BrowserTab, width: F64, height: F64) -> Bool {
  parts =
    "canvas, #clock, #takings, .customer, .closing, .report, .advice, #height, .buttons button"
  boxes = tab.bounding_boxes(css(parts))
  boxes.size >= 9 and tab.bounding_box(css("main")).height <= height and boxes.all(box => {
    0.0 <= box.x <= width - box.width
      and 0.0 <= box.y <= height - box.height
      and boxes.count(other => other.overlaps(box)) == 1
  })
}

test "a day is played by touch with no scrolling, and the pan never moves" {
  set_time_limit(4m)
  (width, height) = each((390, 844), (1280, 800))
  tab = open_order("Your own pan", device: short_phone)
  tab.resize(width, height)

  // The row of cards scrolls, so a tap that came at once would count as a double press.
  wait(1s)
  tab.tap(role(:tab, "The stall"))
  pan = tab.bounding_box(css("canvas"))
  expect pan.width >= 390.0 and shows_whole_stall(tab, F64(width), F64(height))
  swipe(tab, (-50, -70), (50, -70), 25)
  tab.type("Height", "56")
  swipe(tab, (-70, 40), (70, 40), 28)
  for (pause, place, takings) in [(6700ms, on_dripper, "₹20"), (2s, on_twist, "₹30")] {
    idle(tab, pause)
    lift_by_touch(tab, place)
    expect text_of(tab, "#takings") == takings and tab.bounding_box(css("canvas")) == pan
    expect shows_whole_stall(tab, F64(width), F64(height))
  }

  idle(tab, 166s)
  expect tab.is_visible("New day") and tab.bounding_box(css("canvas")) == pan
  expect shows_whole_stall(tab, F64(width), F64(height))
}

test "in any window, the stall's wishes aren't cut off, and a day leaves the pan where it was" {
  set_time_limit(3m)
  tab = open_order("The stall")
  pans = in_every_window(tab, "canvas")
  cards = in_every_window(tab, ".customer:nth-child(2)")
  for part in [".hint", ".wording"] {
    for i, words in in_every_window(tab, ".customer:nth-child(2) {part}") {
      expect cards[i].y <= words.y <= cards[i].y + cards[i].height - words.height
    }
  }

  sell_dripper_and_twist(tab)
  expect in_every_window(tab, "canvas") == pans
  idle(tab, 166s)
  expect tab.is_visible("New day") and in_every_window(tab, "canvas") == pans
}
