// What a press on the pan does. At the stall, play goes on after a lift, so the rest of a double
// click has to be told from a press that's meant to pour or lift.
import ./round { Phase }
import ./vector { Vector }

// In milliseconds, and in millimeters from the lift's spot.
const click_time = 400
const click_reach = 10.0

// A press that's `gripping` closes the tongs when it's let go. One that began as a pour can't lift
// anything, even if the batter runs out before it ends. A second click does neither, unless it
// turns into an ordinary press, and `held` is how long it has lasted so far.
pub type Press = idle | pouring | gripping | second_click(spot: Vector, held: Int)

// Where and when the tongs last closed at the stall.
pub data LastLift { spot: Vector, at: F64 }

// A press that begins here and now. It uses up the last lift, since only the next press can be a
// second click.
pub fn Press.begin(phase: Phase, place: Vector, now: F64, edit last_lift: LastLift?) -> Press {
  lift = last_lift.take() else return ordinary_press(phase)
  is_click = now - lift.at <= F64(click_time) and place.distance_to(lift.spot) <= click_reach
  if is_click { :second_click(lift.spot, 0) } else { ordinary_press(phase) }
}

table ordinary_press(phase: Phase) -> Press {
  :piping      => :pouring
  :choosing(_) => :gripping
  :lifted(_)   => :idle
}

// The press has lasted this much longer, and is now at the place.
pub fn Press.hold(edit self, phase: Phase, place: Vector, milliseconds: Size) {
  :second_click(spot, held) = copy self else return
  is_click = held + milliseconds < click_time and place.distance_to(spot) <= click_reach
  self = if is_click { :second_click(spot, held + milliseconds) } else { ordinary_press(phase) }
}
