// The oil's sizzle, and a few notes for what happens in it. All of it is made as it plays.
import browser
import icons { Icon }
import random
import storage
import ./game

data Speakers { context: AudioContext, sizzle: GainNode }

// A browser allows sound only after a click or a tap, so these are made at the first.
var speakers: Speakers? = none

live is_muted = storage.slot("muted", false)

pub view SoundButton() {
  live label = if @is_muted.value { "Turn the sound on" } else { "Turn the sound off" }

  <button class="ghost icon" aria-label={@label} data-tip={@label} on.click={toggle()}>
    <Icon name={if @is_muted.value { icons.volume_x } else { icons.volume_2 }}/>
  </button>
}

fn toggle() { @is_muted.set(not @is_muted.value) }

pub fn wake() {
  if @speakers is not none or not window.supports("AudioContext") { return }
  context = AudioContext()
  source = AudioBufferSourceNode(context, buffer: crackle(), loop_value: true)
  filter = BiquadFilterNode(context, type: :bandpass, frequency: 5200.0, q: 0.6)
  sizzle = GainNode(context, gain: 0.0)
  source.connect(filter)
  filter.connect(sizzle)
  sizzle.connect(context.destination)
  source.start()
  @speakers = Speakers { context, sizzle }
}

// Three seconds of hiss, with pops in it.
fn crackle() -> AudioBuffer {
  rate = 32_000
  var rng = random.new(1), pop = 0.0
  samples = List.filled_by(3 * rate, _ => {
    pop = if rng.chance(0.0015) { rng.float() } else { pop * 0.985 }
    F32((0.15 + pop) * (2.0 * rng.float() - 1.0))
  })

  buffer = AudioBuffer(length: samples.size, sample_rate: rate)
  buffer.copy_to_channel(Float32Array(samples), 0)
  buffer
}

// Only soft batter sizzles, so an idle pan is silent.
live loudness = match game.stove.pan.stretches.last() {
  _ if @is_muted.value or @speakers is none => 0.0
  some(_) if game.stove.flow is :landed(..) => 0.3
  some(latest) if game.stove.pan.is_soft(latest) => 0.1
  else => 0.0
}

task keep_sizzling {
  restart on @loudness

  Speakers { context, sizzle } = @speakers else return
  sizzle.gain.set_target_at_time(@loudness, context.current_time, 0.15)

  // A hidden tab gets no frames, so its batter would stay soft, and sizzle for ever.
  loop {
    await Window.wait_for(["visibilitychange"])
    sizzle.gain.set_target_at_time(
      if Window.is_visible() { @loudness } else { 0.0 },
      context.current_time,
      0.15,
    )
  }
}

live snap_count = game.stove.snaps.size

task twang {
  restart on @snap_count

  if @snap_count > 0 { play(170.0, 0.0, 0.15) }
}

live is_lifted = game.phase is :lifted(_)

// A note for the lift, and a higher one for each star.
task chime {
  run while @is_lifted

  :order(attempt) = game.play else return
  for i, frequency in [392.0, 493.9, 587.3, 784.0][..attempt.score.stars + 1] {
    play(frequency, 0.8 + 0.16 * F64(i), 0.9)
  }
}

live sale_count = if game.play is :stall(day) { day.sales.size } else { 0 }

task ring_till {
  restart on @sale_count

  if @sale_count == 0 { return }
  play(587.3, 0.0, 0.5)
  play(784.0, 0.12, 0.7)
}

// The times are in seconds.
fn play(frequency: F64, delay: F64, length: F64) {
  context = @speakers?.context else return
  if @is_muted.value { return }
  start = context.current_time + delay
  tone = OscillatorNode(context, frequency: frequency, type: :triangle)
  volume = GainNode(context)
  volume.gain.set_value_at_time(0.14, start)
  volume.gain.exponential_ramp_to_value_at_time(0.001, start + length)
  tone.connect(volume)
  volume.connect(context.destination)
  tone.start(start)
  tone.stop(start + length)
}
