// The spout, and what its height and speed do to the thread that hangs from it. Lengths are in
// millimeters, and speeds in millimeters a second.
import ./pan { Fall, oil_radius }
import ./vector { Vector }

pub const lowest = 10.0
pub const highest = 100.0

// The spout stays this close to the middle of the pan.
const reach = oil_radius - 6.0

// A hand is jerky, so the spout trails it by this many seconds, and the thread feels its speed
// averaged over a little longer.
const trail_seconds = 0.05
const averaging_seconds = 0.12

// The thread loops while the spout has less than this share of the speed that the thread falls at.
const looping_pace = 0.5

pub data Spout { place: Vector = Vector {}, velocity: Vector = Vector {}, height: F64 = 40.0 }

pub fn Spout.jump_to(edit self, aim: Vector) {
  @place = aim.no_longer_than(reach)
  @velocity = Vector {}
}

pub fn Spout.follow(edit self, aim: Vector, seconds: F64) {
  velocity = (aim.no_longer_than(reach) - @place) / trail_seconds
  @place += velocity * seconds
  @velocity = @velocity.toward(velocity, seconds / averaging_seconds)
}

pub fn Spout.set_height(edit self, height: F64) { @height = height.clamp(lowest, highest) }

pub fn Spout.speed(self) -> F64 { @velocity.length() }

// From higher up, the thread lands faster and thinner, in wider coils, and snaps sooner.
pub fn Spout.fall_speed(self) -> F64 { @by_height(120.0, 230.0) }

pub fn Spout.coil_radius(self) -> F64 { @by_height(3.5, 26.0) }

pub fn Spout.snapping_speed(self) -> F64 { @by_height(560.0, 380.0) }

pub fn Spout.looping_speed(self) -> F64 { @fall_speed() * looping_pace }

pub fn Spout.drop_seconds(self) -> F64 { @by_height(0.08, 0.22) }

// A thread that's pulled faster than it falls gets thinner.
pub fn Spout.thread_width(self) -> F64 { @by_height(5.2, 4.0) / max(@pace(), 1.0).pow(0.35) }

fn Spout.by_height(self, when_lowest: F64, when_highest: F64) -> F64 {
  when_lowest + (when_highest - when_lowest) * (@height - lowest) / (highest - lowest)
}

// At a pace of 1, the spout just keeps up with the thread that's landing.
pub fn Spout.pace(self) -> F64 { @speed() / @fall_speed() }

pub fn Spout.fall(self) -> Fall {
  if @pace() < looping_pace { :loops } else if @pace() < 1.0 { :waves } else { :line }
}

pub fn Spout.is_too_fast(self) -> Bool { @speed() > @snapping_speed() }
