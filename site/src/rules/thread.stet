// The foot of the thread, where it meets the oil. Batter arrives at the speed that it falls, and
// whatever the spout's travel doesn't use up has to go sideways.
import math { pi, tau }
import ./pan { oil_radius }
import ./spout { Spout }
import ./vector { Vector }

// How far the foot can be from under the spout, in coil radii, before it's dragged along.
const tether = 2.3

// `sway` is the phase of its waves, and `age` is how many seconds ago it landed.
pub data Thread { foot: Vector, heading: F64, sway: F64 = 0.0, age: F64 = 0.0 }

pub fn Thread.new(spout: Spout) -> Thread {
  heading = spout.velocity.angle()
  buckle = if spout.fall() == :loops { 0.7 * spout.coil_radius() } else { 0.0 }
  Thread { foot: in_the_oil(spout.place + Vector.polar(buckle, heading - pi / 2.0)), heading }
}

pub fn Thread.advance(edit self, spout: Spout, seconds: F64) {
  radius = spout.coil_radius()
  length = max(spout.fall_speed(), spout.speed()) * seconds
  bend = if spout.fall() == :loops { @coiling_bend(spout) } else { @trailing_bend(spout) }
  @heading += bend * length / radius
  @age += seconds
  @sway += 0.9 * length / radius
  offset = @foot + Vector.polar(length, @heading) - spout.place
  @foot = in_the_oil(spout.place + offset.no_longer_than(tether * radius))
}

pub fn Thread.is_behind(self, spout: Spout) -> Bool {
  (spout.place - @foot).dot(spout.velocity) > 0.0
}

// How sharply a slack thread turns, in radians for each coil radius that it lays. No loop is drawn
// as such: they come from this law, which Brun, Audoly, Ribe, Eaves and Lister fitted to real syrup
// in "Liquid ropes: a geometrical model for thin viscous jet instabilities" (2015).
fn Thread.coiling_bend(self, spout: Spout) -> F64 {
  fit = 0.715
  offset = @foot - spout.place - @wander()
  distance = offset.length() / spout.coil_radius()
  angle = @heading - offset.angle()
  lean = fit * fit * angle.cos() / (1.0 - fit * angle.cos())
  distance.sqrt() * (1.0 + lean * distance) * angle.sin()
}

// Coils slide off one another, so their center drifts a little. Without this, a still spout would
// lay the same circle over and over, and cross it a hundred thousand times.
fn Thread.wander(self) -> Vector {
  Vector { x: (1.3 * @age).sin(), y: (0.83 * @age).sin() } * 2.5
}

// That law makes waves too, but they can take half a pan to appear. So a thread with little slack
// heads after the spout, and swings to each side by just enough to use the slack up.
fn Thread.trailing_bend(self, spout: Spout) -> F64 {
  lead = if spout.fall() == :waves { 2.5 } else { 1.0 }
  ahead = spout.place + Vector.polar(lead * spout.coil_radius(), spout.velocity.angle())
  swing = 2.2 * max(1.0 - spout.pace(), 0.0).sqrt() * @sway.cos()
  turn = (ahead - @foot).angle() + swing - @heading
  3.0 * ((turn + pi).floor_mod(tau) - pi)
}

pub fn in_the_oil(place: Vector) -> Vector { place.no_longer_than(oil_radius - 3.0) }
