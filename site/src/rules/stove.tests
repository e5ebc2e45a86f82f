import ./openings { Kind, Opening, closed_gaps, openings_in }
import ./pan { oil_radius }
import ./piece { Piece, count_pieces }

// Pours along the middle of the pan, at a steady speed, for `length` millimeters.
fn pass(height: F64, speed: F64, length: F64 = 240.0) -> Stove {
  var stove = Stove { spout: Spout { height }, batter_left: 60_000 }
  for i in 0..(length / speed / tick_seconds).to_int_clamped() {
    stove.advance(Hand {
      aim: Vector { x: F64(i) * tick_seconds * speed - 120.0 },
      is_pouring: true,
    })
  }

  stove
}

fn openings(stove: Stove) -> List<Opening> { openings_in(stove.pan, Piece(stove.pan, 0)) }

fn pockets(stove: Stove) -> Int { openings(stove).count(opening => opening.kind() == :pocket) }

fn tip_of(stove: Stove) -> Vector {
  stove.pan.stretches.last()?.segment.to.place() else panic("the pan is empty")
}

// Where the batter is from side to side. The first third is left out, since the spout is still
// gathering speed there.
fn sways(stove: Stove) -> List<F64> {
  places = stove.pan.stretches.map(stretch => stretch.segment.to.place())
  places.filter(place => place.x > -40.0).map(place => place.y)
}

fn zigzags(stove: Stove) -> Int {
  sides = sways(stove).filter(y => y.abs() > 2.0).map(y => y > 0.0)
  List.filled_by(sides.size, i => i > 0 and sides[i] != sides[i - 1]).count(changed => changed)
}

test "a slow pass coils by itself" {
  stove = pass(40.0, each(30.0, 45.0, 60.0))
  expect pockets(stove) >= 5 and count_pieces(stove.pan) == 1
}

test "a middling pass makes waves, which never cross" {
  stove = pass(40.0, each(95.0, 115.0, 135.0))
  expect zigzags(stove) >= 4 and stove.pan.joints.is_empty()
}

test "a fast pass pulls the thread straight" {
  stove = pass(40.0, each(200.0, 300.0, 450.0))
  expect not sways(stove).is_empty() and sways(stove).all(y => y.abs() < 1.0)
  expect stove.snaps.is_empty() and count_pieces(stove.pan) == 1
}

test "a speed that a low thread can take snaps a high one" {
  expect pass(10.0, 480.0).snaps.is_empty()
  var stove = Stove { spout: Spout { height: 100.0 }, batter_left: 60_000 }
  for i in 0..400 {
    x = (F64(i - 100) * tick_seconds * 480.0).clamp(0.0, 240.0) - 120.0
    stove.advance(Hand { aim: Vector { x }, is_pouring: true })
  }

  expect stove.snaps.size == 1 and count_pieces(stove.pan) == 2
}

test "a line ends under the spout" {
  var stove = pass(80.0, 300.0)
  stove.cut_thread()
  expect stove.pan.stretches.last()?.segment.to == Point.nearest(stove.spout.place)
}

test "letting go while a wave has swung ahead of the spout closes no loop" {
  var stove = pass(100.0, 126.5, length: 145.0)
  expect stove.spout.fall() == :waves and stove.pan.joints.is_empty()
  stove.cut_thread()
  expect closed_gaps(stove.pan, Piece(stove.pan, 0)).map(gap => gap.area) == []
}

test "wherever a pass in waves or a line is let go, it reaches the spout without turning back" {
  height = each(10.0, 30.0, 60.0, 100.0)
  var stove = Stove { spout: Spout { height }, batter_left: 60_000 }
  speed = each(0.52, 0.55, 0.6, 0.7, 0.9, 1.5) * stove.spout.fall_speed()
  for i in 0..(200.0 / speed / tick_seconds).to_int_clamped() {
    stove.advance(Hand {
      aim: Vector { x: F64(i) * tick_seconds * speed - 120.0 },
      is_pouring: true,
    })

    if stove.pan.stretches.is_empty() or stove.spout.fall() == :loops { continue }
    var let_go = copy stove
    let_go.cut_thread()
    expect let_go.pan.joints.is_empty()
    expect tip_of(let_go).x.is_near(max(tip_of(stove).x, stove.spout.place.x), stretch_length)
  }
}

test "height sets the size of the loops" {
  low = openings(pass(10.0, 40.0))
  expect low.size >= 10 and low.all(opening => opening.kind() == :pinhole)
  expect openings(pass(100.0, 70.0)).any(opening => opening.kind() == :window)
}

test "pouring stops when the batter runs out" {
  var stove = Stove { batter_left: 1001 }
  for _ in 0..500 { stove.advance(Hand { is_pouring: true }) }
  expect stove.batter_left == 0 and stove.flow is :stopped
  expect stove.pan.stretches.last()?.laid_at is some(990..=1004)
}

test "holding still piles up coils, and every one lands" {
  var stove = Stove { batter_left: 8000 }
  for _ in 0..2000 { stove.advance(Hand { is_pouring: true }) }
  expect stove.pan.stretches.all(stretch => stretch.segment.length() < 4.0)
  expect count_pieces(stove.pan) == 1 and pockets(stove) == 1
}

test "the tightest heap of a whole cone has few enough crossings to lift" {
  var stove = Stove { spout: Spout { height: 10.0 }, batter_left: 20_000 }
  for _ in 0..5000 { stove.advance(Hand { is_pouring: true }) }
  expect stove.pan.joints.size + stove.pan.loose_crossings.size < 15_000
  expect closed_gaps(stove.pan, Piece(stove.pan, 0)).size > 1000 and openings(stove).is_empty()
}

test "holding still makes one opening, in the middle of the coils" {
  (height, seconds, kind) = each((40.0, 20, Kind.pocket), (100.0, 4, Kind.window))
  var stove = Stove { spout: Spout { height }, batter_left: seconds * 1000 }
  while stove.batter_left > 0 { stove.advance(Hand { is_pouring: true }) }
  expect openings(stove).map(opening => opening.kind()) == [kind]
  expect openings(stove)[0].contains(Vector {})
}

data Gesture { x: i8, y: i8, height: u8, ticks: u8, is_pouring: Bool }

test "batter stays in the oil, however the spout is thrown about" (gestures: [Gesture; 6]) {
  var stove = Stove { batter_left: 60_000 }
  for gesture in gestures {
    stove.spout.set_height(F64(gesture.height))
    aim = Vector { x: F64(gesture.x), y: F64(gesture.y) } * 3.0
    for _ in 0..gesture.ticks { stove.advance(Hand { aim, is_pouring: gesture.is_pouring }) }
  }

  expect stove.pan.stretches.all(stretch => stretch.segment.to.place().length() < oil_radius)
}
