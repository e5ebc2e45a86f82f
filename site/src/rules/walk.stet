// The walk round each of a web's gaps.
part of web

// Each span has two sides, which are numbered as below. Someone who walks round a gap with the
// batter on their right goes forward along a span's left side, and backward along its right.
pub fn left_of(span: Int) -> Int { 2 * span }

pub fn right_of(span: Int) -> Int { 2 * span + 1 }

// Where that walk enters each side.
pub fn Web.corners(self) -> List<Vector> {
  claim result.size == 2 * @spans.size
  claim every i, span in @spans {
    identical(result[2 * i], span.segment.place_at(span.start))
      and identical(result[2 * i + 1], span.segment.place_at(span.end))
  }

  var corners = List<Vector>()
  for span in @spans {
    corners.push(span.segment.place_at(span.start))
    corners.push(span.segment.place_at(span.end))
  }

  corners
}

// For each side, the one that the walk comes to next.
pub fn Web.next_sides(self) -> List<Int> {
  // Each side follows just one other, so it's on one closed walk.
  claim result.size == 2 * @spans.size and every next in result { 0 <= next < result.size }
  claim every b, next in result {
    every a in 0..b { result[a] != next }
  }

  // The walk never jumps, and it never steps over batter.
  claim every side, next in result { @walks_on(side, next) }

  var next = List<Int>()
  for index, span in @spans {
    invariant next.size == 2 * index and every side, after in next { after == @straight_on(side) }

    // At either end of a strand, the walk goes round the tip and back along the other side.
    goes_on = @spans.get(index + 1)?.continues else false
    next.push(if goes_on { left_of(index + 1) } else { right_of(index) })
    next.push(if span.continues { right_of(index - 1) } else { left_of(index) })
  }

  // At a junction, it turns left.
  for at, Junction { leftward, rightward, .. } in @junctions {
    invariant every junction in @junctions[..at] { turns_at(junction, next) }

    // The sides that reach no junction still go straight on.
    invariant every side, after in next {
      after == @straight_on(side)
        or any junction in @junctions[..at] { junction.is_reached_by(side) }
    }

    next[left_of(rightward)] = left_of(leftward + 1)
    next[left_of(leftward)] = right_of(rightward)
    next[right_of(rightward + 1)] = right_of(leftward)
    next[right_of(leftward + 1)] = left_of(rightward + 1)
  }

  prove every side, after in next { 0 <= after < next.size and @walks_on(side, after) } by {
    step_is_sound(self, next, side)
  }

  prove every b, after in next {
    every a in 0..b { next[a] != after }
  } by {
    steps_differ(self, next, a, b)
  }

  next
}

// The walk enters `next` just where it leaves `side`. It turns to its left at a junction, and
// anywhere else it keeps to its strand.
spec fn Web.walks_on(self, side: Int, next: Int) -> Bool {
  from = @spans.get(side / 2) else return false
  to = @spans.get(next / 2) else return false
  (is_forward, goes_forward) = (side % 2 == 0, next % 2 == 0)
  is_same_place(
    from.segment,
    if is_forward { from.end } else { from.start },
    to.segment,
    if goes_forward { to.start } else { to.end },
  )
    and if (any junction in @junctions { junction.is_reached_by(side) }) {
      if is_forward == goes_forward {
        turn(from.segment, to.segment) > 0
      } else {
        turn(from.segment, to.segment) < 0
      }
    } else {
      next == @straight_on(side)
    }
}

// This is positive if `b` heads to the left of where `a` does.
spec fn turn(a: Segment, b: Segment) -> Int { a.side_of(b.to) - a.side_of(b.from) }

// The same side of the strand's next span, or at its end, the other side of this one.
spec fn Web.straight_on(self, side: Int) -> Int {
  if side % 2 == 0 {
    if @spans.get(side / 2 + 1)?.continues == true { side + 2 } else { side + 1 }
  } else {
    if @spans.get(side / 2)?.continues == true { side - 2 } else { side - 1 }
  }
}

// Whether the walk along this side ends at the junction.
spec fn Junction.is_reached_by(self, side: Int) -> Bool {
  @takes(if side % 2 == 0 { side / 2 } else { side / 2 - 1 })
}
