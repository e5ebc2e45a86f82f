// Whether a strand has come back to its start, and so is a ring to close.
import ./geometry { Point, Segment }
import ./pan { Pan, Stretch }

// A ring gets this many millimeters from where it begins, and ends within this many.
pub const least_span = 60
pub const widest_gap = 25

// A strand's start is this many millimeters of it, measured along it.
pub const start_length = 60.0

// Where the latest strand begins among the pan's stretches. That's 0 in an empty pan.
pub fn latest_strand_at(pan: Pan) -> Int {
  claim if pan.stretches.is_empty() {
    result == 0
  } else {
    0 <= result < pan.stretches.size
      and every i in result..pan.stretches.size { pan.stretches[i].continues == (i > result) }
  }

  pan.stretches.find_last_where(stretch => not stretch.continues) else 0
}

pub fn is_ring(strand: [Stretch]) -> Bool {
  claim if result { goes_out_and_back(strand) }
  claim if goes_out_and_back(strand) and never_crosses_itself(strand) { result }

  if strand.is_empty() { return false }
  beginning = strand[0].segment.from
  if not strand[strand.size - 1].segment.to.is_within(widest_gap, beginning) { return false }
  away = strand.find_where(it => it.segment.to.is_at_least(least_span, beginning)) else return false

  // The stretch that gets away can only cross the start before it has, since the start is no longer
  // than the span.
  start = start_of(strand)
  not strand[away + 1..].any(later => crosses_start(later.segment, start))
}

// Some of it is 60 mm or more from where it begins, and it ends within 25 mm of there.
spec fn goes_out_and_back(strand: [Stretch]) -> Bool {
  strand.size > 0
    and (any it in strand {
      squared_steps(strand[0].segment.from, it.segment.to) >= 1920 * 1920
    })
    and squared_steps(strand[0].segment.from, strand[strand.size - 1].segment.to) <= 800 * 800
}

// The grid has 32 steps to a millimeter.
spec fn squared_steps(a: Point, b: Point) -> Int {
  (a.x - b.x) * (a.x - b.x) + (a.y - b.y) * (a.y - b.y)
}

spec fn never_crosses_itself(strand: [Stretch]) -> Bool {
  every a in strand {
    every b in strand { not a.segment.crosses(b.segment) }
  }
}

// Whether a ring's start has begun to set, and the player didn't close it. The ring begins at
// `first` among the pan's stretches.
pub fn is_too_late(pan: Pan, first: Int) -> Bool {
  proved require 0 <= first <= pan.stretches.size and is_ring(pan.stretches[first..])

  not pan.is_soft(pan.stretches[first]) and not is_closed_by_hand(pan, first)
}

// Whether the ring's batter from before it first got away has a joint with its batter from after it
// was last that far away.
fn is_closed_by_hand(pan: Pan, first: Int) -> Bool {
  ring = pan.stretches[first..]
  beginning = ring[0].segment.from
  out = ring.find_where(it => it.segment.to.is_at_least(least_span, beginning))
    else panic("a ring gets away")
  home = ring.find_last_where(it => it.segment.from.is_at_least(least_span, beginning))
    else panic("a ring comes back")

  // Those two stretches are each partly away, so a joint's own place matters too.
  pan.joints.any(joint => {
    first <= joint.under <= first + out
      and joint.over >= first + home
      and pan.place_of(joint).distance_to(beginning.place()) < F64(least_span)
  })
}

// The stretches that hold the strand's start. The last of them can go on past it.
pub fn start_of(strand: [Stretch]) -> [Stretch] {
  claim result.size <= strand.size and identical(result, strand[..result.size])

  var along = 0.0
  for i, stretch in strand {
    if along > start_length { return strand[..i] }
    along += stretch.segment.length()
  }

  strand
}

fn crosses_start(segment: Segment, start: [Stretch]) -> Bool {
  claim if result {
    any it in start { it.segment.crosses(segment) }
  }

  var along = 0.0
  for stretch in start {
    early = stretch.segment
    if early.crosses(segment) {
      past = early.from.place().distance_to(early.place_at(early.meeting(segment)))
      if along + past <= start_length { return true }
    }

    along += early.length()
  }

  false
}
