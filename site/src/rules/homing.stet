// Whether a strand has come back to its start, and so is a ring to close.
import ./geometry { Segment }
import ./pan { Pan, Stretch }

// A ring gets this many millimeters from where it begins, and ends within this many.
pub const least_span = 60
pub const widest_gap = 25

// A strand's start is this many millimeters of it, measured along it.
pub const start_length = 60.0

// Where the latest strand begins among the pan's stretches. That's 0 in an empty pan.
pub fn latest_strand_at(pan: Pan) -> Int {
  pan.stretches.find_last_where(stretch => not stretch.continues) else 0
}

pub fn is_ring(strand: [Stretch]) -> Bool {
  if strand.is_empty() { return false }
  beginning = strand[0].segment.from
  if not strand[strand.size - 1].segment.to.is_within(widest_gap, beginning) { return false }
  away = strand.find_where(it => it.segment.to.is_at_least(least_span, beginning)) else return false

  // The stretch that gets away can only cross the start before it has, since the start is no longer
  // than the span.
  start = start_of(strand)
  not strand[away + 1..].any(later => crosses_start(later.segment, start))
}

// The stretches that hold the strand's start. The last of them can go on past it.
pub fn start_of(strand: [Stretch]) -> [Stretch] {
  var along = 0.0
  for i, stretch in strand {
    if along > start_length { return strand[..i] }
    along += stretch.segment.length()
  }

  strand
}

fn crosses_start(segment: Segment, start: [Stretch]) -> Bool {
  var along = 0.0
  for stretch in start {
    early = stretch.segment
    if early.crosses(segment) {
      past = early.from.place().distance_to(early.place_at(early.meeting(segment)))
      if along + past <= start_length { return true }
    }

    along += early.length()
  }

  false
}
