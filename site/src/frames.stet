// Turns the times of frames and events into the game's ticks.
import ./game
import ./rules/stove { tick }

// A slow frame counts in full, or the hand would seem to have moved faster than it did. But a
// device can sleep without warning, so no gap counts for more than this many milliseconds.
const longest_gap = 5000.0

// How far the game has been played, on the clock of frames and events. It's none after a pause.
var played_to: F64? = none

// The milliseconds that were too few to make a tick.
var spare_time = 0.0

// Plays up to `now`, with the controls as they are. Events call this as well as frames, so that
// each counts from when it happened. `climb` is 1 to raise the spout, -1 to lower it, or 0.
pub fn advance_to(now: F64, climb: F64) {
  since = @played_to else now
  @played_to = max(since, now)
  elapsed = (now - since).clamp(0.0, longest_gap)
  @spare_time += elapsed
  ticks = (@spare_time / F64(tick)).floor().to_int_clamped()
  @spare_time -= F64(ticks * tick)
  game.advance(elapsed, ticks, climb)
}

// The time from here to the next frame or event doesn't count.
pub fn pause() { @played_to = none }
