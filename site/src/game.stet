// The state of play, and all that the player can do to it.
import ./rules/stove { Hand, Stove, tick }
import ./rules/vector { Vector }

pub const full_cone = 20_000

// How fast a held key moves the spout up or down, in millimeters a second.
const climb_speed = 70.0

// A hidden tab gets no frames, so a longer gap than this, in milliseconds, counts as this long.
const longest_frame = 100.0

pub var stove = Stove { batter_left: full_cone }

var hand = Hand {}

// Where the hand was at the last frame.
var last_aim = Vector {}

// The milliseconds that were too few to make a tick.
var spare_time = 0.0

// `climb` is 1 to raise the spout, -1 to lower it, or 0.
pub fn advance(milliseconds: F64, climb: F64) {
  elapsed = milliseconds.clamp(0.0, longest_frame)
  set_height(@stove.spout.height + climb * climb_speed * elapsed / 1000.0)
  ticks = ((@spare_time + elapsed) / F64(tick)).floor().to_int_clamped()
  @spare_time += elapsed - F64(ticks * tick)

  // The hand is taken to have moved steadily since the last frame.
  for i in 1..=ticks {
    @stove.advance(Hand { ..@hand, aim: @last_aim.toward(@hand.aim, F64(i) / F64(ticks)) })
  }

  if ticks > 0 { @last_aim = @hand.aim }
}

pub fn set_height(height: F64) { @stove.spout.set_height(height) }

pub fn point_at(place: Vector) { @hand.aim = place }

pub fn press(place: Vector) {
  @hand = Hand { aim: place, is_pouring: true }
  @last_aim = place
}

pub fn let_go() {
  @hand.is_pouring = false
  @stove.cut_thread()
}

// The spout stays where it is, and as high.
pub fn start_over() {
  @stove = Stove { spout: @stove.spout, batter_left: full_cone }
  let_go()
}
