// The halwai, the stall's own cook, who shows how an order is made. He has only the player's
// controls: where the spout is, how high, and whether it's pouring.
import ./pan { Fall }
import ./pattern { Stroke }
import ./spout { Spout }
import ./stove { Hand, Stove, only_adds_batter, stays_idle, tick }
import ./vector { Vector }

// How long he takes to reach the start of a stroke, and rests at the end, in ticks.
const reaching_time = 80
const resting_time = 200

// The pace that he keeps the spout at for each fall, as a share of the thread's own speed.
table pace_for(fall: Fall) -> F64 {
  :loops => 0.225
  :waves => 0.7
  :line  => 1.5
}

data Pose { hand: Hand, height: F64 }

// He plans a pose for each tick.
pub type Cook { poses: List<Pose>, done: Int = 0 }

pub fn Cook.new(strokes: [Stroke], spout: Spout) -> Cook {
  var poses: List<Pose> = [Pose { hand: Hand { aim: spout.place }, height: spout.height }]
  for stroke in strokes {
    poses.extend(reach_for(stroke, poses[poses.size - 1]) + follow(stroke))
  }

  last = poses[poses.size - 1]
  poses.grow_by(resting_time, Pose { ..last, hand: Hand { aim: last.hand.aim } })
  Cook { poses }
}

fn reach_for(stroke: Stroke, from: Pose) -> List<Pose> {
  List.filled_by(reaching_time, i => {
    share = min(1.3 * F64(i) / F64(reaching_time), 1.0)
    height = from.height + (stroke.height - from.height) * share
    Pose { hand: Hand { aim: from.hand.aim.toward(stroke.path[0], share) }, height }
  })
}

fn follow(stroke: Stroke) -> List<Pose> {
  speed = pace_for(stroke.fall) * Spout { height: stroke.height }.fall_speed()
  places = stroke.places(speed * F64(tick) / 1000.0)
  places.map(aim => Pose { hand: Hand { aim, is_pouring: true }, height: stroke.height })
}

pub fn Cook.is_finished(self) -> Bool { @done >= @poses.size }

// Lets one tick pass at the stove.
pub fn Cook.work(edit self, edit stove: Stove) {
  claim only_adds_batter(old stove, stove)
  claim if (old self).is_finished() { @is_finished() and stays_idle(old stove, stove) }

  pose = @poses.get(@done)
    else Pose { hand: Hand { aim: stove.spout.place }, height: stove.spout.height }
  stove.spout.set_height(pose.height)
  stove.advance(pose.hand)
  @done += 1
}

// He lifts from the middle of what he has piped.
pub fn spot_to_lift(stove: Stove) -> Vector? {
  stretches = stove.pan.stretches
  stretches.get(stretches.size / 2)?.segment.to.place()
}

// The stove once he has piped the strokes, with this many seconds of batter.
pub fn piped(strokes: [Stroke], seconds: Size) -> Stove {
  var stove = Stove { batter_left: seconds * 1000 }, cook = Cook(strokes, Spout {})
  while not cook.is_finished() { cook.work(edit stove) }

  stove
}
