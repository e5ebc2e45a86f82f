import ./helpers { at, square }
import ./pattern { Stroke, through }
import ./wishes { Wish }

fn new_day() -> Day { Day(Spout {}, 1) }

fn wait(edit day: Day, milliseconds: Int) {
  for _ in 0..milliseconds / tick { day.follow(Hand {}) }
}

fn wait_until(edit day: Day, elapsed: Int) { wait(edit day, elapsed - day.elapsed) }

// The height is in millimeters, and the speed in millimeters a second.
fn pour(edit day: Day, height: F64, from: Vector, to: Vector, speed: F64) {
  day.make(:set_height(height))
  ticks = (1000.0 * from.distance_to(to) / speed / F64(tick)).round().to_int_clamped()
  for i in 1..=ticks {
    day.follow(Hand { aim: from.toward(to, F64(i) / F64(ticks)), is_pouring: true })
  }

  day.make(:cut_thread)
}

// The dripper meets the wish for a twist too, but sells for more.
const on_twist = at(0, -70)
const on_dripper = at(0, 40)

fn pipe_twist(edit day: Day) { pour(edit day, 40.0, at(-50, -70), at(50, -70), 40.0) }

fn pipe_dripper(edit day: Day) { pour(edit day, 56.0, at(-70, 40), at(70, 40), 50.0) }

// Says what became of the sweet, or who bought it.
fn lift_from(edit day: Day, spot: Vector) -> Text {
  before = day.round.stove.pan.stretches.size
  day.make(:take_tongs(spot))
  day.make(:move_tongs(spot))
  is_lifted = day.close_tongs()
  expect is_lifted == (day.round.stove.pan.stretches.size < before)
  if not is_lifted { return "nothing" }
  (_, fate) = day.latest else panic("something was lifted")
  match fate {
    :burnt => "burnt"
    :raw => "raw"
    :unwanted => "unwanted"
    :sold(buyer) => buyer.wish.title
  }
}

fn wishes_at(day: Day) -> List<Wish> { day.counter.customers[..].map(it => it.wish) }

fn sell_dripper_and_twist(edit day: Day) {
  pipe_twist(edit day)
  twist = day.round.stove.pan
  pipe_dripper(edit day)
  wait_until(edit day, 12_000)
  expect lift_from(edit day, on_dripper) == "Dripper" and day.takings() == 20
  expect wishes_at(day) is [:twist, :hoop | :wheel | :lace, :feast]
  expect day.round.stove.pan.stretches == twist.stretches
  expect day.round.stove.pan.joints == twist.joints
  expect day.round.phase is :piping and day.round.stove.batter_left == 14_700
  wait_until(edit day, 14_000)
  expect lift_from(edit day, on_twist) == "Twist" and day.takings() == 30
  expect day.round.phase is :piping and day.round.stove.batter_left == 20_000
}

test "two sweets in one pan are sold one by one, and the last lift refills the cone" {
  var day = new_day()
  sell_dripper_and_twist(edit day)
}

test "a sweet sells from 5 seconds after its last batter until 20 after its first" {
  var piped = new_day()
  pipe_twist(edit piped)
  stretches = piped.round.stove.pan.stretches
  (first, last) = (stretches[0].laid_at, stretches[stretches.size - 1].laid_at)
  for (moment, fate, takings) in [
    (last + 4900, "raw", 0), (last + 4996, "raw", 0), (last + 5000, "Twist", 10),
    (first + 19_900, "Twist", 10), (first + 19_996, "Twist", 10), (first + 20_000, "burnt", 0),
  ] {
    var day = copy piped
    wait_until(edit day, moment)
    expect lift_from(edit day, on_twist) == fate and day.takings() == takings
    expect wishes_at(day).has(:twist) == (takings == 0)
  }
}

test "a strand that empties the cone is burnt, though its end is still soft" {
  var day = new_day()
  pour(edit day, 40.0, at(-100, 0), at(100, 0), 10.0)
  expect day.round.stove.batter_left == 0
  wait(edit day, 1000)
  expect lift_from(edit day, at(0, 0)) == "burnt" and day.round.stove.batter_left == 20_000
}

test "a lift neither hurries nor delays another piece" {
  var day = new_day()
  pipe_twist(edit day)
  pipe_dripper(edit day)
  wait_until(edit day, 8000)
  expect lift_from(edit day, on_twist) == "Twist"
  wait_until(edit day, 9500)
  expect doneness_of(day.round.stove.pan.stretches, day.round.stove.pan.now) == :raw
  wait_until(edit day, 12_000)
  expect lift_from(edit day, on_dripper) == "Dripper"
}

test "later batter can't join a piece that has been lifted" {
  var day = new_day()
  pour(edit day, 40.0, at(-60, 100), at(60, 100), 250.0)
  pour(edit day, 40.0, at(-100, 0), at(100, 0), 250.0)
  expect lift_from(edit day, at(0, 0)) == "raw"
  for x in [-40, 40] { pour(edit day, 40.0, at(x, -60), at(x, 60), 250.0) }
  expect day.round.stove.pan.joints.is_empty() and day.round.stove.pan.loose_crossings.is_empty()
  expect lift_from(edit day, at(-90, 0)) == "nothing" and lift_from(edit day, at(-40, 20)) == "raw"
  wait(edit day, 5000)
  expect lift_from(edit day, at(40, 20)) == "unwanted" and day.takings() == 0
}

test "with an empty cone, the tongs stay out until the last piece is lifted" {
  var day = new_day()
  pipe_twist(edit day)
  pour(edit day, 40.0, at(-90, 40), at(90, 40), 10.0)
  expect lift_from(edit day, on_twist) == "burnt"
  expect day.round.phase is :choosing(_) and day.round.stove.batter_left == 0
  expect lift_from(edit day, at(0, 40)) == "raw"
  expect day.round.phase is :piping and day.round.stove.batter_left == 20_000
}

test "the day waits for a press over the oil, and runs on through a fresh pan" {
  var day = new_day()
  wait(edit day, 60_000)
  pour(edit day, 40.0, at(-160, -40), at(-160, 40), 80.0)
  expect day.elapsed == 0 and wishes_at(day) == [:twist, :dripper, :feast]
  expect day.round.stove.batter_left == 20_000
  day.press(at(0, 0))
  pipe_dripper(edit day)
  day.take_fresh_pan()
  expect day.round.stove.pan.stretches.is_empty() and day.round.stove.batter_left == 20_000
  wait_until(edit day, 35_000)
  pipe_twist(edit day)
  wait_until(edit day, 44_900)
  var late = copy day
  expect lift_from(edit day, on_twist) == "Twist"
  wait_until(edit late, 45_000)
  expect late.counter.customers.all(it => it.came_at == 45_000)
}

test "at closing time the pouring stops, and nothing more can be lifted" {
  var day = new_day()
  sell_dripper_and_twist(edit day)
  wait_until(edit day, 165_000)
  pipe_twist(edit day)
  wait_until(edit day, 179_000)
  var early = copy day
  wait_until(edit early, 179_996)
  expect lift_from(edit early, on_twist) != "nothing"
  pipe_dripper(edit day)
  expect day.is_closed() and day.round.stove.batter_left / 100 == 165
  expect lift_from(edit day, on_twist) == "nothing" and day.takings() == 30
  expect day.sales.map(sale => sale.buyer.wish) == [:dripper, :twist]
}

test "a day has just closed for 2 seconds from closing time" {
  var day = new_day()
  day.press(at(0, 0))
  wait_until(edit day, day_length - tick)
  for (pause, expected) in [(0, false), (tick, true), (2000 - tick, true), (tick, false)] {
    wait(edit day, pause)
    expect day.has_just_closed() == expected
  }
}

// The stroke goes round a square, and is still pouring when it has nearly reached its start.
fn pour_square(edit day: Day, end: (Int, Int) = (10, -40)) {
  day.make(:set_height(10.0))
  path = through(square + [end])
  for aim in Stroke { path, fall: :line, height: 10.0 }.places(1.0) {
    day.follow(Hand { aim, is_pouring: true })
  }
}

test "a ring that's closed by a flick meets the wish for a hoop" {
  var day = new_day()
  pour_square(edit day)
  day.make(:cut_thread)
  wait(edit day, 6000)
  expect lift_from(edit day, at(40, 0)) == "unwanted"
  expect day.latest is some((lift, _)) and Wish.hoop.is_met_by(lift.sweet)
}

test "a lift or a fresh pan ends the notice of a late ring, and taking the tongs doesn't" {
  var day = new_day()
  pipe_dripper(edit day)
  day.make(:set_height(10.0))
  for _ in 0..1250 { day.follow(Hand { aim: at(0, -40), is_pouring: true }) }
  pour_square(edit day, end: (0, -40))
  day.make(:take_tongs(at(0, -140)))
  expect not day.close_tongs() and day.round.stove.late_ring is not none
  if each(true, false) { _ = lift_from(edit day, at(-65, 40)) } else { day.take_fresh_pan() }
  expect day.round.stove.late_ring is none
}

test "closing time ends a pour as letting go does" {
  var day = new_day()
  day.press(at(0, 0))
  wait_until(edit day, day_length - 1320)
  pour_square(edit day)
  expect day.is_closed() and day.round.stove.pan.joints.size == 1
}
