// The four bands of speed. The gauge, the dial and the orders' patterns share their colors.
import ./rules/pan { Fall }
import ./rules/spout { Spout }
import ./rules/vector { Vector }

pub table Band | label: Str | color: Literal {
  loops        | "Loops"    | "#ff9ec4"
  waves        | "Waves"    | "#6fdce8"
  line         | "Line"     | "#b9e678"
  too_fast     | "Too fast" | "#ff7a66"
}

pub table band_for(fall: Fall) -> Band {
  :loops => :loops
  :waves => :waves
  :line  => :line
}

pub fn Band.of(spout: Spout) -> Band {
  if spout.is_too_fast() { :too_fast } else { band_for(spout.fall()) }
}

// How far round a dial the needle is, from 0 to 1. Each band has a quarter of it, at any height.
pub fn dial_share(spout: Spout) -> F64 {
  snapping = spout.snapping_speed()
  marks = [0.0, spout.looping_speed(), spout.fall_speed(), snapping, 1.5 * snapping]
  band = Int(Band.of(spout))
  within = (spout.speed() - marks[band]) / (marks[band + 1] - marks[band])
  (F64(band) + within.clamp(0.0, 1.0)) / 4.0
}

expect dial_share(Spout { height: 10.0 }) == 0.0
expect dial_share(Spout { height: 10.0, velocity: Vector { x: 90.0 } }) == 0.375
expect dial_share(Spout { height: 100.0, velocity: Vector { y: 9000.0 } }) == 1.0
