// Pours into a pan that's crowded just where their thread comes down.
import math { tau }
import ./geometry { Point }
import ./pan { Batter, Pan, Stretch }
import ./spout { Spout }
import ./stove { Hand, Stove, tick }
import ./vector { Vector }

type Share = Int where 0 <= it <= 10
type Count = Int where 0 <= it <= 40

// A straight pour of a second. Its height, heading and speed are in tenths of their ranges.
data Pour { height: Share, heading: Share, speed: Share }

type Crowding = dabs(count: Count, length: Share) | full_start | full_end | full_spot(along: Share)
type Crowd = List<Crowding> where it.size <= 3

const pour_ticks = 250

// Returns each place that the thread came down on, and then where it trailed to when it was let go.
fn Pour.run(self, edit pan: Pan, ticks: Int = pour_ticks) -> List<Vector> {
  spout = Spout { height: 10.0 + 9.0 * F64(@height) }
  var stove = Stove { pan, spout, batter_left: 20_000 }, track = List<Vector>()
  for i in 0..ticks {
    along = 25.0 * F64(@speed) * F64(i * tick) / 1000.0 - 120.0
    stove.advance(Hand { aim: Vector.polar(along, tau * F64(@heading) / 8.0), is_pouring: true })
    if stove.flow is :landed(thread, ..) { track.push(thread.foot) }
  }

  if stove.flow is :landed(thread, ..)
      and stove.spout.fall() != :loops
      and thread.is_behind(stove.spout) {
    for i in 1..=10 {
      track.push(thread.foot.toward(stove.spout.place, F64(i) / 10.0))
    }
  }

  stove.cut_thread()
  expect stove.snaps.is_empty()
  pan = stove.pan
  track
}

// Begins specks at the place until there's no room for another.
fn fill(edit pan: Pan, place: Vector) {
  for i in 0..40 {
    _ = pan.begin_strand(
      Point.nearest(place),
      Point.nearest(place + Vector.polar(1.0, F64(i))),
      Batter {},
    )
  }
}

fn crowded_for(pour: Pour, crowd: [Crowding]) -> Pan {
  var pan = Pan(), empty = Pan()
  track = pour.run(edit empty)
  for crowding in crowd {
    match crowding {
      :dabs(count, length) => for _ in 0..count { _ = pour.run(edit pan, 60 + 4 * length) }
      :full_start => fill(edit pan, track[0])
      :full_end => fill(edit pan, track[track.size - 1])
      :full_spot(along) => fill(edit pan, track[(track.size - 1) * along / 10])
    }
  }

  pan
}

fn has_batter_within(mm: F64, place: Vector, stretches: [Stretch]) -> Bool {
  stretches.any(stretch => stretch.segment.distance_to(place) <= mm)
}

// A pour's last 2.5 mm can be too short to make a stretch, even in an empty pan.
fn covers_open_oil(track: [Vector], before: Pan, after: Pan) -> Bool {
  fresh = after.stretches[before.stretches.size..]
  track.all(place => {
    has_batter_within(2.7, place, fresh) or has_batter_within(0.2, place, before.stretches)
  })
}

test "a pour lays batter on the open oil that it passes over, whatever is in the pan" (
  pour: Pour,
  crowd: Crowd,
) {
  set_time_limit(2m)
  before = crowded_for(pour, crowd)
  var after = copy before
  track = pour.run(edit after)
  expect track.size > 150 and covers_open_oil(track, before, after)
}

test "a line whose trailing thread ends on a full spot still gets that thread" {
  pour = Pour { height: 10, heading: 0, speed: 10 }
  before = crowded_for(pour, [:full_end])
  var after = copy before
  track = pour.run(edit after)
  expect covers_open_oil(track, before, after)
}

test "a line lands though all of the room at its start is in line with other batter" {
  var before = Pan()
  for (x, y) in [(1, 0), (0, 1), (-9, -1), (-9, -2), (-9, 3)] {
    expect before.begin_strand(Point { x, y }, Point { x: 40, y }, Batter {})
  }

  // The thread is about to land at the pan's middle, as it might after a snap.
  spout = Spout { place: Vector { x: -1.0 }, velocity: Vector { x: 250.0 } }
  var stove = Stove { pan: before, spout, flow: :dropping(1.0), batter_left: 20_000 }
  for i in 0..100 {
    stove.advance(Hand { aim: Vector { x: 11.5 + F64(i) }, is_pouring: true })
  }

  expect covers_open_oil(List.filled_by(99, x => Vector { x: F64(x) }), before, stove.pan)
}

test "a strand begins just where its thread came down, if it has any room there" (
  pour: Pour,
  crowd: Crowd,
) {
  set_time_limit(2m)
  before = crowded_for(pour, crowd)
  var after = copy before
  landing = pour.run(edit after)[0]
  if before.room_at(Point.nearest(landing)) != :full {
    expect after.stretches[before.stretches.size].segment.from.place().distance_to(landing) < 0.15
  }
}
