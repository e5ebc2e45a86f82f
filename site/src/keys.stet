// The keys that raise and lower the spout for as long as they're held.
import ./frames
import ./game

// A tap moves it by this many millimeters, however short the tap is.
const tap_step = 2.0

var held = Set<Text>()

pub live climb = (if @held.has("w") or @held.has("arrowup") { 1.0 } else { 0.0 })
  - (if @held.has("s") or @held.has("arrowdown") { 1.0 } else { 0.0 })

pub fn hold(event: KeyEvent) {
  key = event.key.lower_ascii()
  if event.ctrl or event.meta or event.alt { return }
  direction = match key {
    "w" | "arrowup" => 1.0
    "s" | "arrowdown" => -1.0
    else => return
  }

  event.prevent_default()
  if not event.repeat {
    frames.advance_to(event.time_stamp, @climb)
    game.set_height(game.stove.spout.height + direction * tap_step)
  }

  @held.add(key)
}

pub fn release(event: KeyEvent) {
  frames.advance_to(event.time_stamp, @climb)
  _ = @held.swap_remove(event.key.lower_ascii())
}

// A key that's let go in another window is never reported.
pub fn release_all() { @held = Set<Text>() }
