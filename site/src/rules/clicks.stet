// At the stall, play goes on after a lift, so the rest of a double click has to be told from a
// press that's meant to pour or lift.
import ./vector { Vector }

// In milliseconds, and in millimeters from the lift's spot.
const click_time = 400
const click_reach = 10.0

// `at` is when the tongs closed, and `held` is how long the second click has lasted so far.
pub type Click = ordinary | lifted(spot: Vector, at: F64) | second(spot: Vector, held: Int)

// What the next press is, if it begins here and now.
pub fn Click.next(self, place: Vector, now: F64) -> Click {
  match self {
    :lifted(spot, at) if now - at <= F64(click_time) and place.distance_to(spot) <= click_reach =>
      :second(spot, 0)
    else => :ordinary
  }
}

// The press has lasted this much longer, and is now at the place.
pub fn Click.hold(edit self, place: Vector, milliseconds: Size) {
  :second(spot, held) = copy self else return
  is_click = held + milliseconds < click_time and place.distance_to(spot) <= click_reach
  self = if is_click { :second(spot, held + milliseconds) } else { :ordinary }
}
