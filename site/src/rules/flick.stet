// The flick of the wrist that closes a ring. It only lays more batter, so the ends join as any
// batter does, by crossing while both are soft.
import ./geometry { Point, Segment }
import ./homing { is_ring, is_too_late, latest_strand_at, start_length, start_of }
import ./pan { Pan, Stretch }
import ./thread { in_the_oil }
import ./vector { Vector }

// In millimeters. A flick goes `overshoot` past the center line that it crosses.
const longest_flick = 40.0
const step_length = 2.0
const overshoot = 1.5

// The angles, in radians, at which a flick may cross the start.
const slants: List<F64> = [0.35, -0.35, 0.9, -0.9, 1.55, -1.55, 2.2, -2.2, 2.8, -2.8]

// What spoils a flick's look, in millimeters of extra length: a radian of bend in one millimeter, a
// radian of slant, a millimeter of the start left sticking out, and each crossing.
const bend_cost = 60.0
const slant_cost = 8.0
const stub_cost = 0.5
const crossing_cost = 30.0

// A place on the start to cross, which is `along` millimeters from where the batter begins.
data Target { place: Vector, heading: F64, along: F64 }

// The path goes on from the strand's tip.
data Flick { path: List<Point>, cost: F64 }

// What became of a strand. One that's `too_late` is a ring that stayed open since its start had
// set.
pub type Ending = flicked | too_late(beginning: Vector) | left_alone

// Closes the latest strand, if it's a ring whose start is still soft.
pub fn close_ring(edit pan: Pan) -> Ending {
  spec strand_at = latest_strand_at(old pan)
  spec tip = old pan.stretches.size
  claim only_goes_on(old pan, pan) and every joint in old pan.joints { pan.joints.has(joint) }
  claim if not is_ring(old pan.stretches[strand_at..]) { result is :left_alone }
  claim (result is :flicked) == not identical(pan, old pan)

  // It never adds batter for nothing, or too much, or only to join another strand.
  claim identical(pan, old pan)
    or (pan.stretches[tip..].sum(stretch => stretch.segment.length()) <= 40.0
      and any joint in pan.joints { strand_at <= joint.under < tip <= joint.over })

  first = latest_strand_at(pan)
  if not is_ring(pan.stretches[first..]) { return :left_alone }
  for flick in flicks_for(pan, pan.stretches[first..]) {
    flicked = with_path(pan, flick.path)
    if is_closed_by_flick(flicked, first, pan.stretches.size) {
      pan = flicked
      return :flicked
    }
  }

  beginning = pan.stretches[first].segment.from.place()
  if is_too_late(pan, first) { :too_late(beginning) } else { :left_alone }
}

// The batter that had landed is as it was, and any more is fresh, and on the end of the same
// strand.
spec fn only_goes_on(before: Pan, after: Pan) -> Bool {
  after.now == before.now
    and after.stretches.size >= before.stretches.size
    and (every i, stretch in before.stretches { identical(after.stretches[i], stretch) })
    and every i, stretch in after.stretches {
      i < before.stretches.size or (stretch.continues and stretch.laid_at == before.now)
    }
}

// The batter is like the strand's last, so that no seam shows.
fn with_path(take pan: Pan, path: [Point]) -> Pan {
  claim only_goes_on(old pan, result)

  batter = pan.stretches[pan.stretches.size - 1].batter
  for point in path { _ = pan.extend_strand(point, batter) }

  pan
}

// The strand begins at `first` among the pan's stretches, and its flick at `tip`. This goes by what
// was really laid, since the pan can nudge batter aside.
fn is_closed_by_flick(pan: Pan, first: Int, tip: Int) -> Bool {
  start = first + start_of(pan.stretches[first..tip]).size
  pan.stretches[tip..].sum(stretch => stretch.segment.length()) <= longest_flick
    and pan.joints.any(joint => first <= joint.under < start and joint.over >= tip)
}

// The best come first.
fn flicks_for(pan: Pan, strand: [Stretch]) -> List<Flick> {
  last = strand[strand.size - 1].segment
  nearby = pan.stretches
    .map(it => it.segment)
    .filter(it => it.distance_to(last.to.place()) <= longest_flick)
  var flicks = List<Flick>()
  for target in targets_on(pan, strand) {
    for slant in slants {
      path = curve(last, target.place, target.heading + slant)
      steps = List.filled_by(path.size, i => Segment {
        from: if i == 0 { last.to } else { path[i - 1] },
        to: path[i],
      })

      length = steps.sum(step => step.length())
      if length > longest_flick { continue }
      crossings = steps.sum(step => nearby.count(other => other.crosses(step)))
      cost = length
        + bend_cost * bending([last] + steps)
        + slant_cost * slant.abs()
        + stub_cost * target.along
        + crossing_cost * F64(crossings)
      flicks.push(Flick { path, cost })
    }
  }

  flicks.sort_with((a, b) => a.cost < b.cost)
  flicks
}

// Places every few millimeters along the part of the start that's still soft.
fn targets_on(pan: Pan, strand: [Stretch]) -> List<Target> {
  var targets = List<Target>(), start = 0.0
  for stretch in start_of(strand) {
    (segment, length) = (stretch.segment, stretch.segment.length())
    count = (length / 4.0).ceil().to_int_clamped()
    for i in 0..count {
      share = (F64(i) + 0.5) / F64(count)
      along = start + share * length
      if along <= start_length and pan.is_soft(stretch) {
        place = segment.from.place().toward(segment.to.place(), share)
        targets.push(Target { place, heading: segment.run().angle(), along })
      }
    }

    start += length
  }

  targets
}

// A Bézier curve that goes on the way that `last` was going, and ends with a straight step through
// the place, at this heading.
fn curve(last: Segment, place: Vector, heading: F64) -> List<Point> {
  (from, to) = (last.to.place(), place - Vector.polar(overshoot, heading))
  span = from.distance_to(to)
  leaving = from + Vector.polar(span / 3.0, last.run().angle())
  arriving = to - Vector.polar(span / 3.0, heading)
  steps = (span / step_length).ceil().to_int_clamped()
  var places = List<Vector>()
  for i in 1..steps {
    share = F64(i) / F64(steps)
    middle = leaving.toward(arriving, share)
    early = from.toward(leaving, share).toward(middle, share)
    late = middle.toward(arriving.toward(to, share), share)
    places.push(in_the_oil(early.toward(late, share)))
  }

  (places + [to, place + Vector.polar(overshoot, heading)]).map(it => Point.nearest(it))
}

// The energy that it would take to bend a rod this way, which is least for a gentle curve.
fn bending(steps: [Segment]) -> F64 {
  var energy = 0.0
  for i in 1..steps.size {
    (before, after) = (steps[i - 1].run(), steps[i].run())
    turn = before.cross(after).atan2(before.dot(after))
    energy += turn * turn / step_length
  }

  energy
}
