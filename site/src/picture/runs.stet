// Cuts strands into the lines that are drawn, and finds where their edges melt away.
import ../rules/pan { Pan, Stretch }
import ../rules/vector { Vector }

// Stretches that were laid within this many milliseconds are drawn in one stroke.
const run_time = 80

// The upper strand at a joint is melted into the lower for this many millimeters each way.
const melt_reach = 5.0

// `lead_in` is up to two points before the run, if its strand has them. `melted` and `bare` are the
// parts of the run that are at a joint, and those that aren't.
pub data Run {
  points: List<Vector>,
  lead_in: List<Vector>,
  laid_at: Int,
  width: F64,
  melted: List<List<Vector>> = [],
  bare: List<List<Vector>> = [],
}

// Both ends are in millimeters along the batter.
data Melt { from: F64, to: F64 }

// The stretches are whole strands from the pan, in the order that they fell.
pub fn runs_of(pan: Pan, stretches: [Stretch]) -> List<Run> {
  starts = starts_of(stretches)
  melts = melts_of(pan, stretches, starts)
  var runs = List<Run>()
  for i, stretch in stretches {
    (from, to) = (stretch.segment.from.place(), stretch.segment.to.place())
    if not (runs.last() is some(last) and last.can_take(stretch)) {
      runs.push(Run {
        points: [from],
        lead_in: lead_in_to(stretches, i),
        laid_at: stretch.laid_at,
        width: stretch.batter.width,
      })
    }

    runs[runs.size - 1].extend(to, starts[i], melts)
  }

  runs
}

// Its points, after up to this many of those that came before.
pub fn Run.led_in(self, count: Int) -> List<Vector> {
  @lead_in[max(@lead_in.size - count, 0)..] + @points
}

// A run shows no edge against itself, so it ends before it could turn back and touch itself.
fn Run.can_take(self, stretch: Stretch) -> Bool {
  if not stretch.continues or stretch.laid_at >= @laid_at + run_time { return false }
  heading = stretch.segment.to.place() - stretch.segment.from.place()
  for i in 1..@points.size {
    earlier = @points[i] - @points[i - 1]
    if heading.dot(earlier) < -0.8 * heading.length() * earlier.length() { return false }
  }

  true
}

fn lead_in_to(stretches: [Stretch], index: Int) -> List<Vector> {
  var first = index
  while first > index - 2 and stretches[first].continues { first -= 1 }

  stretches[first..index].map(stretch => stretch.segment.from.place())
}

// How far along the batter each stretch starts. Strands are spaced out, so that no joint on one
// reaches the next.
fn starts_of(stretches: [Stretch]) -> List<F64> {
  var starts = List<F64>(), along = 0.0
  for stretch in stretches {
    if not stretch.continues { along += melt_reach }
    starts.push(along)
    along += stretch.segment.length()
  }

  starts
}

// The lengths of batter that are melted into what's under them, in order, with none overlapping.
fn melts_of(pan: Pan, stretches: [Stretch], starts: [F64]) -> List<Melt> {
  // A joint names a stretch by its position in the whole pan.
  var starts_in_pan = List<F64?>(), found = 0
  for stretch in pan.stretches {
    is_drawn = stretches.get(found)?.segment == stretch.segment
    starts_in_pan.push(if is_drawn { starts[found] } else { none })
    if is_drawn { found += 1 }
  }

  var joints = pan.joints.filter_map(joint => {
    start = try starts_in_pan[joint.over]
    upper = pan.stretches[joint.over].segment
    meeting = upper.meeting(pan.stretches[joint.under].segment)
    start + upper.length() * F64(meeting.part) / F64(meeting.whole)
  })

  joints.sort_with((a, b) => a < b)
  var melts = List<Melt>()
  for joint in joints {
    if edit melts.last() is some(last) and joint - melt_reach <= last.to {
      last.to = joint + melt_reach
    } else {
      melts.push(Melt { from: joint - melt_reach, to: joint + melt_reach })
    }
  }

  melts
}

// Adds a stretch that starts this far along the batter.
fn Run.extend(edit self, to: Vector, start: F64, melts: [Melt]) {
  from = @points[@points.size - 1]
  length = from.distance_to(to)
  var done = from
  for melt in melts[melts.partition_point(melt => melt.to <= start)..] {
    if melt.from >= start + length { break }
    if melt.from > start {
      bare_to = from.toward(to, (melt.from - start) / length)
      add_part(edit @bare, done, bare_to)
      done = bare_to
    }

    melted_to = if melt.to < start + length {
      from.toward(to, (melt.to - start) / length)
    } else {
      to
    }

    add_part(edit @melted, done, melted_to)
    done = melted_to
  }

  if done != to { add_part(edit @bare, done, to) }
  @points.push(to)
}

fn add_part(edit lines: List<List<Vector>>, from: Vector, to: Vector) {
  if edit lines.last() is some(line) and line.last() == from {
    line.push(to)
  } else {
    lines.push([from, to])
  }
}
