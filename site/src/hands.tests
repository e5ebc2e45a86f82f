// What a player's hands do, for the page's tests. Places are in millimeters from the pan's middle.
import test_tabs { BrowserTab, TestColor, css, open_blank_tab, role, wait }
import ./picture/camera
import ./rules/vector { Vector }

// Each step of a test in Chromium is slow, so the pointer moves once a frame, at a low frame rate.
const usual_frame_rate = 10

// A touch screen has bigger buttons, and so less room.
pub data Device { width: Int, height: Int, has_touch_screen: Bool = false }

pub const desktop = Device { width: 1280, height: 800 }
pub const phone = Device { width: 390, height: 844, has_touch_screen: true }

pub fn open_game(device: Device = desktop) -> BrowserTab {
  tab = open_blank_tab()
  if device.has_touch_screen { tab.add_touch_screen() }
  tab.resize(device.width, device.height)
  tab.set_frame_rate(usual_frame_rate)
  tab.visit("/")
  tab
}

pub fn open_order(title: Str, device: Device = desktop) -> BrowserTab {
  tab = open_game(device: device)
  if device.has_touch_screen { tab.tap(role(:tab, title)) } else { tab.click(role(:tab, title)) }
  tab
}

pub fn open_free_pan() -> BrowserTab { open_order("Your own pan") }

pub fn open_stall() -> BrowserTab { open_order("The stall") }

pub fn pixel_of(tab: BrowserTab, place: (Int, Int), above: F64 = 0.0) -> Vector {
  seen = camera.seen_at(Vector { x: F64(place.0), y: F64(place.1) }, above)
  seen * (tab.bounding_box(css("canvas")).width / camera.width)
}

pub fn point(tab: BrowserTab, place: (Int, Int)) {
  pixel = pixel_of(tab, place)
  tab.point_at(css("canvas"), pixel.x, pixel.y)
}

// Moves the pointer in a straight line, at this many millimeters a second. Every wait ends with a
// frame, so a test that lowers the tab's frame rate has to pass it here too.
pub fn glide(
  tab: BrowserTab,
  from: (Int, Int),
  to: (Int, Int),
  speed: Int,
  frames_a_second: Int = usual_frame_rate,
) {
  (start, end) = (pixel_of(tab, from), pixel_of(tab, to))
  length = F64(to.0 - from.0).hypot(F64(to.1 - from.1))
  frames = (length / F64(speed) * F64(frames_a_second)).round().to_int_clamped()
  for i in 1..=frames {
    pixel = start.toward(end, F64(i) / F64(frames))
    tab.point_at(css("canvas"), pixel.x, pixel.y)
    wait(1s / frames_a_second)
  }
}

// The pointer keeps still at the first corner for as long as `rest`.
pub fn pour(
  tab: BrowserTab,
  corners: [(Int, Int)],
  speed: Int,
  frames_a_second: Int = usual_frame_rate,
  rest: Duration = 0s,
) {
  point(tab, corners[0])
  tab.pointer_down()
  if rest > 0s { wait(rest) }
  for i in 1..corners.size {
    glide(tab, corners[i - 1], corners[i], speed, frames_a_second)
  }

  tab.pointer_up()
}

pub fn press_for(tab: BrowserTab, place: (Int, Int), time: Duration) {
  point(tab, place)
  tab.pointer_down()
  wait(time)
  tab.pointer_up()
}

pub fn tap_oil(tab: BrowserTab, place: (Int, Int)) {
  point(tab, place)
  tab.pointer_down()
  tab.pointer_up()
}

// Two sweets for the stall, which take 2.5 and 2.8 seconds. The dripper is a twist too.
pub const on_twist = (0, -70)
pub const on_dripper = (0, 40)

pub fn pipe_twist(tab: BrowserTab) {
  tab.type("Height", "40")
  pour(tab, [(-50, -70), (50, -70)], 40)
}

pub fn pipe_dripper(tab: BrowserTab) {
  tab.type("Height", "56")
  pour(tab, [(-70, 40), (70, 40)], 50)
}

// Lets time pass with few frames, which is much quicker.
pub fn idle(tab: BrowserTab, time: Duration) {
  tab.set_frame_rate(1)
  wait(time)
  tab.set_frame_rate(usual_frame_rate)
}

// Sells the dripper for ₹20 at 12 seconds, and the twist for ₹10 at 14.
pub fn sell_dripper_and_twist(tab: BrowserTab) {
  pipe_twist(tab)
  pipe_dripper(tab)
  idle(tab, 6700ms)
  lift_at_once(tab, on_dripper)
  idle(tab, 2s)
  lift_at_once(tab, on_twist)
}

// Sells the twist at 8 seconds, and waits until the day has run for this long.
pub fn day_with_one_sale(length: Duration, device: Device = desktop) -> BrowserTab {
  tab = open_order("The stall", device: device)
  pipe_twist(tab)
  idle(tab, 5500ms)
  lift_at_once(tab, on_twist)
  idle(tab, length - 8s)
  tab
}

pub fn lift_at_once(tab: BrowserTab, place: (Int, Int)) {
  tab.press("l")
  tap_oil(tab, place)
}

// Takes the tongs, lifts from a spot, and waits for the syrup to settle.
pub fn lift_from(tab: BrowserTab, place: (Int, Int)) {
  lift_at_once(tab, place)
  wait(3s)
}

pub fn touch(tab: BrowserTab, place: (Int, Int), finger: Int = 1) {
  pixel = pixel_of(tab, place)
  tab.finger_down(css("canvas"), pixel.x, pixel.y, finger: finger)
}

pub fn color_at(tab: BrowserTab, place: (Int, Int), above: F64 = 0.0) -> TestColor {
  pixel = pixel_of(tab, place, above)
  tab.color_at(css("canvas"), pixel.x, pixel.y)
}

// How much light a color gives, by the formula that contrast is judged by.
fn luminance(color: TestColor) -> F64 {
  linear = [color.r, color.g, color.b].map(level => (F64(level) / 255.0).pow(2.2))
  0.2126 * linear[0] + 0.7152 * linear[1] + 0.0722 * linear[2]
}

// A bead is dark red, with a contrast of 3 to 1 against the darkest batter.
pub fn is_bead(color: TestColor) -> Bool {
  fried = TestColor { r: 255, g: 122, b: 5 }
  3 * color.g < color.r < 130 and luminance(fried) + 0.05 >= 3.0 * (luminance(color) + 0.05)
}

// A place that has no bead has to be batter.
pub fn has_bead(tab: BrowserTab, place: (Int, Int), above: F64 = 0.0) -> Bool {
  color = color_at(tab, place, above)
  expect is_bead(color) or color.r > 170
  is_bead(color)
}

// Whether there's writing across the place. Nothing else over the oil is pure white.
pub fn has_words(tab: BrowserTab, place: (Int, Int)) -> Bool {
  middle = pixel_of(tab, place)
  row = List.filled_by(24, i => tab.color_at(css("canvas"), middle.x + F64(3 * i - 36), middle.y))
  row.count(color => color.b == 255) >= 3
}

pub type Look = oil | soft_batter | set_batter

pub fn look_at(tab: BrowserTab, place: (Int, Int), above: F64 = 0.0) -> Look {
  color = color_at(tab, place, above)
  if color.r < 200 { :oil } else if color.g > 215 { :soft_batter } else { :set_batter }
}

pub fn text_of(tab: BrowserTab, selector: Str) -> Text { tab.texts(css(selector)).join(" | ") }

pub fn advice(tab: BrowserTab) -> Text { text_of(tab, ".advice") }
