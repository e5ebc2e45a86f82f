// Rings that are poured with the real thread.
import math { pi, tau }
import random
import ./geometry { Point }
import ./helpers { at, square }
import ./homing { is_ring }
import ./openings { Kind }
import ./pan { Batter, Fall, Pan }
import ./pattern { Stroke, spiral, through }
import ./piece { count_pieces }
import ./spout { Spout }
import ./stove { Hand, LateRing, Stove, tick }
import ./sweet { Sweet, lift }
import ./vector { Vector }

fn new_stove(height: F64 = 10.0) -> Stove { Stove { spout: Spout { height }, batter_left: 20_000 } }

// Pours along the path, and doesn't let go.
fn trace_path(edit stove: Stove, path: List<Vector>, speed: F64 = 250.0) {
  for aim in Stroke { path, fall: :line, height: 0.0 }.places(speed * F64(tick) / 1000.0) {
    stove.advance(Hand { aim, is_pouring: true })
  }
}

fn poured(corners: [(Int, Int)]) -> Stove {
  var stove = new_stove()
  trace_path(edit stove, through(corners))
  stove
}

fn let_go(take stove: Stove) -> Stove {
  stove.cut_thread()
  stove
}

// What letting go did before rings were closed.
fn without_flick(stove: Stove) -> Pan {
  var pan = copy stove.pan
  if stove.flow is :landed(thread, :begun(_))
      and stove.spout.fall() != :loops
      and thread.is_behind(stove.spout) {
    batter = Batter { fall: stove.spout.fall(), width: stove.spout.thread_width() }
    _ = pan.extend_strand(Point.nearest(stove.spout.place), batter)
  }

  pan
}

fn sweet_in(pan: Pan) -> Sweet {
  lift(pan, pan.stretches[0].segment.to.place()) else panic("the batter is there")
}

fn kinds(pan: Pan) -> List<Kind> { sweet_in(pan).openings.map(opening => opening.kind()) }

test "a square that ends short of its start is closed, at no cost to the cone" {
  stove = poured(square + [(10, -40)])
  closed = let_go(stove)
  expect kinds(without_flick(stove)) == [] and kinds(closed.pan) == [:window]
  expect closed.pan.joints.size == 1 and 5800 <= sweet_in(closed.pan).widest_opening() <= 6400
  expect closed.batter_left == stove.batter_left == 18_680
}

test "a square whose ends lie side by side is closed" {
  stove = poured(square[..4] + [(-40, -46), (25, -46)])
  expect kinds(without_flick(stove)) == [] and kinds(let_go(stove).pan) == [:window]
  expect let_go(stove).pan.joints.size == 1
}

const strands_that_arent_rings: List<(List<(Int, Int)>, Int)> = [
  // It ends too far off, it never gets away, and it has crossed itself already.
  (square + [(-30, -40)], 0),
  ([(0, -15), (15, -15), (15, 15), (-15, 15), (-15, -15), (0, -15)], 0),
  ([(-50, -40), (40, -40), (40, 40), (-20, 40), (-20, -62)], 1),
]

test "a strand that isn't a ring gets no more batter" {
  (corners, count) = strands_that_arent_rings[each(0..3)]
  stove = poured(corners)
  pan = let_go(stove).pan
  expect pan == without_flick(stove) and pan.joints.size == count and kinds(pan).size == count
}

test "one strand's start doesn't close another" {
  var stove = let_go(poured([(0, -40), (40, -40), (40, 40), (0, 40)]))
  trace_path(edit stove, through([(0, 40), (-40, 40), (-40, -40), (10, -40)]))
  expect let_go(stove).pan == without_flick(stove) and count_pieces(let_go(stove).pan) == 2
}

test "a ring is closed among other batter, at its own start" {
  var stove = let_go(poured([(-60, -52), (60, -52)]))
  trace_path(edit stove, through(square + [(10, -40)]))
  pan = let_go(stove).pan
  expect pan.joints.size == 1 and count_pieces(pan) == 2
}

test "a ring is closed when the cone runs out" {
  var stove = Stove { ..new_stove(), batter_left: 1320 }
  trace_path(edit stove, through(square + [(60, -40)]))
  expect stove.batter_left == 0 and kinds(stove.pan) == [:window]
}

test "a ring that snaps is left as it is, however soon the pour ends afterward" {
  var stove = poured(square[..4] + [(-80, -50), (-60, -50)])
  trace_path(edit stove, through([(-60, -50), (130, -50)]), 1200.0)
  snapped = copy stove.pan.stretches
  expect stove.snaps.size == 1 and is_ring(snapped)

  // The thread hangs, lands again, and begins a new strand.
  for _ in 0..100 {
    stretches = let_go(stove).pan.stretches
    expect stretches.size == snapped.size or not stretches[snapped.size].continues
    stove.advance(Hand { aim: at(130, -50), is_pouring: true })
  }

  expect stove.pan.stretches.size > snapped.size
}

test "loops, waves and lines all close, with batter like their own" {
  (fall, speed) = each((Fall.loops, 55.0), (Fall.waves, 90.0), (Fall.line, 250.0))
  var stove = new_stove()
  trace_path(edit stove, spiral(40.0, 40.0, 0.0, 1.0), speed)
  (open, closed) = (without_flick(stove), let_go(stove).pan)
  expect not kinds(open).has(:window) and sweet_in(closed).count(:window) == 1
  expect closed.stretches[open.stretches.size..].all(it => it.batter.fall == fall)
}

test "a ring that took so long that its start has set is left open" {
  var stove = new_stove()
  trace_path(edit stove, spiral(78.0, 78.0, 0.0, 1.0), 80.0)
  expect is_ring(without_flick(stove).stretches) and let_go(stove).pan == without_flick(stove)
}

fn rested_and_poured(milliseconds: Int, corners: [(Int, Int)]) -> Stove {
  var stove = new_stove()
  for _ in 0..milliseconds / tick { stove.advance(Hand { aim: at(0, -40), is_pouring: true }) }
  trace_path(edit stove, through(corners))
  stove
}

test "a ring that gets no flick since its start has set is noted as late" {
  stove = rested_and_poured(5000, square + [(0, -40)])
  after = let_go(stove)
  expect after.pan == without_flick(stove) and not kinds(after.pan).has(:window)
  expect after.late_ring is some(late)
    and late.at == stove.pan.now
    and late.beginning.distance_to(at(0, -40)) < 3.0
}

test "a circle of loops that takes 7 seconds is noted as late, either way round" {
  var stove = new_stove(40.0)
  path = spiral(50.0, 50.0, -0.25, 0.75)
  trace_path(edit stove, if each(true, false) { path } else { path.reversed() }, tau * 50.0 / 7.0)
  expect let_go(stove).late_ring is not none
}

test "a ring isn't late if it gets its flick, or isn't a ring, or crossed its own soft batter" {
  flicked = rested_and_poured(1000, square + [(-5, -40)])
  expect let_go(flicked).pan != without_flick(flicked) and let_go(flicked).late_ring is none
  short = let_go(rested_and_poured(5000, square + [(-30, -40)]))
  expect not is_ring(short.pan.stretches) and short.late_ring is none
  crossed = let_go(rested_and_poured(5000, square[..4] + [(-40, -20), (18, -20), (18, -58)]))
  expect is_ring(crossed.pan.stretches) and crossed.late_ring is none
  expect 4900 <= sweet_in(crossed.pan).widest_opening() <= 5300
}

// A hand gathers speed, wobbles round a circle, slows down, and stops near where it began.
fn draw_by_hand(seed: Int) -> Stove {
  var rng = random.new(seed)
  var stove = new_stove(10.0 + 50.0 * rng.float())
  radius = 50.0 + 40.0 * rng.float()
  turn = (tau + (30.0 * rng.float() - 5.0) / radius) * if rng.chance(0.5) { 1.0 } else { -1.0 }
  (from, drift, ease) = (tau * rng.float(), 20.0 * rng.float() - 10.0, rng.float())
  ticks = 450 + rng.below(450)
  for i in 0..=ticks {
    time = F64(i) / F64(ticks)
    share = time - ease * (tau * time).sin() / tau
    reach = radius + drift * share + 3.0 * (3.0 * pi * share).sin()
    stove.advance(Hand { aim: Vector.polar(reach, from + turn * share), is_pouring: true })
  }

  stove
}

test "every ring that a hand draws gets its opening, and any other strand is left alone" {
  set_time_limit(2m)
  var rings = 0
  for seed in 0..300 {
    stove = draw_by_hand(seed)
    (open, closed) = (without_flick(stove), let_go(stove).pan)
    if not is_ring(open.stretches) {
      expect closed == open
      continue
    }

    rings += 1
    expect closed.stretches[..open.stretches.size] == open.stretches
    expect closed.stretches[open.stretches.size..].sum(it => it.segment.length()) <= 40.0
    expect sweet_in(closed).widest_opening() >= 5000
  }

  expect rings >= 150
}

// The hand may rest first, and goes round at any pace. It can drift across its own early batter.
fn draw_slowly(seed: Int) -> Stove {
  var rng = random.new(seed)
  var stove = new_stove(10.0 + 40.0 * rng.float())
  radius = 25.0 + 45.0 * rng.float()
  path = spiral(radius, radius + 30.0 * rng.float() - 15.0, 0.0, 0.92 + 0.2 * rng.float())
  for _ in 0..rng.below(1500) { stove.advance(Hand { aim: path[0], is_pouring: true }) }
  trace_path(edit stove, path, 45.0 + 200.0 * rng.float().pow(2.0))
  stove
}

// README.md's words, for a pan with one strand. A joint is known by how far along each of its two
// bits of batter is, in stretches.
fn is_closed_by_the_player(pan: Pan) -> Bool {
  beginning = pan.stretches[0].segment.from.place()
  var far = List<F64>()
  for i, stretch in pan.stretches {
    for step in 0..=20 {
      place = stretch.segment.from.place().toward(stretch.segment.to.place(), F64(step) / 20.0)
      if place.distance_to(beginning) >= 60.0 { far.push(F64(i) + F64(step) / 20.0) }
    }
  }

  pan.joints.any(joint => {
    along = [joint.under, joint.over].map(i => {
      segment = pan.stretches[i].segment
      F64(i) + segment.from.place().distance_to(pan.place_of(joint)) / segment.length()
    })

    along[0] < far[0] and along[1] > far[far.size - 1]
  })
}

test "a ring is closed by a flick, or was closed by the player, or else is said to be late" {
  set_time_limit(2m)
  var flicked = 0, by_player = 0, late = 0
  for seed in 0..600 {
    stove = draw_slowly(seed)
    (open, after) = (without_flick(stove), let_go(stove))
    var expected: LateRing? = none
    if after.pan != open {
      flicked += 1
    } else if is_ring(open.stretches) and is_closed_by_the_player(open) {
      by_player += 1
    } else if is_ring(open.stretches) {
      late += 1
      expected = LateRing { beginning: open.stretches[0].segment.from.place(), at: open.now }
    }

    expect after.late_ring == expected
  }

  expect flicked >= 20 and by_player >= 20 and late >= 20
}
