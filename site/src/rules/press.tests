import ./helpers { at, ladder }

const lift = LastLift { spot: at(20, 30), at: 1000.0 }

fn after_lift(place: Vector, now: F64) -> Press {
  var last_lift: LastLift? = lift
  Press.begin(:piping, place, now, edit last_lift)
}

test "an ordinary press pours, or grips once the tongs are out, or does nothing after a lift" {
  (phase, expected) = each(
    (Phase.piping, Press.pouring),
    (Phase.choosing([]), Press.gripping),
    (Phase.lifted(ladder()), Press.idle),
  )
  var last_lift: LastLift? = none
  expect Press.begin(phase, at(20, 30), 1000.0, edit last_lift) == expected
}

test "a second click begins within 0.4 seconds of the lift, and within 10 mm of its spot" {
  expect after_lift(at(26, 38), 1400.0) is :second_click(..)
  expect after_lift(at(26, 38), 1400.5) is :pouring and after_lift(at(27, 38), 1000.0) is :pouring
}

test "only the next press can be a second click" {
  var last_lift: LastLift? = lift
  expect Press.begin(:piping, at(20, 30), 1100.0, edit last_lift) is :second_click(..)
  expect Press.begin(:piping, at(20, 30), 1200.0, edit last_lift) is :pouring
}

test "a second click is ordinary once it's been held for 0.4 seconds" {
  var press = after_lift(at(20, 30), 1300.0)
  press.hold(:piping, at(20, 30), 399)
  expect press is :second_click(..)
  press.hold(:piping, at(20, 30), 1)
  expect press is :pouring
}

test "a second click is ordinary once it's left the lift's 10 mm, even if it comes back" {
  var press = after_lift(at(29, 30), 1100.0)
  press.hold(:piping, at(10, 30), 4)
  expect press is :second_click(..)
  press.hold(:piping, at(31, 30), 4)
  press.hold(:piping, at(20, 30), 4)
  expect press is :pouring
}
