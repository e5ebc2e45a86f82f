import ./helpers { at }

const lift = Click.lifted(at(20, 30), 1000.0)

test "a second click begins within 0.4 seconds of the lift, and within 10 mm of its spot" {
  expect lift.next(at(26, 38), 1400.0) is :second(..)
  expect lift.next(at(26, 38), 1400.5) is :ordinary and lift.next(at(27, 38), 1000.0) is :ordinary
}

test "only the next press can be a second click" {
  expect lift.next(at(20, 30), 1100.0).next(at(20, 30), 1200.0) is :ordinary
}

test "a second click is ordinary once it's been held for 0.4 seconds" {
  var click = lift.next(at(20, 30), 1300.0)
  click.hold(at(20, 30), 399)
  expect click is :second(..)
  click.hold(at(20, 30), 1)
  expect click is :ordinary
}

test "a second click is ordinary once it's left the lift's 10 mm, even if it comes back" {
  var click = lift.next(at(29, 30), 1100.0)
  click.hold(at(10, 30), 4)
  expect click is :second(..)
  click.hold(at(31, 30), 4)
  click.hold(at(20, 30), 4)
  expect click is :ordinary
}
