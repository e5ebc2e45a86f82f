// A proof that three segments through one place look tied from any of them. So the pan only has to
// look for a tie along the newest.
import ./geometry { Fraction, Point, Segment, keeps_off }

pub proof fn tie_is_shared(middle: Segment, earlier: Segment, later: Segment, continues: Bool) {
  require middle.meets_both_at_once(earlier, later), keeps_off(later, earlier, continues)
  require if continues { later.from == earlier.to }
  claim later.meets_both_at_once(middle, earlier)

  (t, v) = (later.meeting(middle), middle.meeting(later))
  (u, w) = (earlier.meeting(middle), middle.meeting(earlier))

  // Each meets the middle one at the same place, so that place is inside both.
  meetings_agree(later, middle)
  meetings_agree(earlier, middle)  // The same goes for the other.
  agree_through(
    later.from.x, later.to.x, t, earlier.from.x, earlier.to.x, u, middle.from.x, middle.to.x, v, w,
  )
  agree_through(
    later.from.y, later.to.y, t, earlier.from.y, earlier.to.y, u, middle.from.y, middle.to.y, v, w,
  )
  cross_where_they_meet(later, t, earlier, u, continues)
}

// The coordinate that's this far along a run, times the fraction's whole.
spec fn along(from: Int, to: Int, t: Fraction) -> Int { t.whole * from + t.part * (to - from) }

// Whether going this far along each of two runs ends at the same coordinate.
spec fn agree(a_from: Int, a_to: Int, t: Fraction, b_from: Int, b_to: Int, u: Fraction) -> Bool {
  u.whole * along(a_from, a_to, t) == t.whole * along(b_from, b_to, u)
}

// Whether going `t` of the way along `a` ends just where going `u` along `b` does.
pub spec fn is_same_place(a: Segment, t: Fraction, b: Segment, u: Fraction) -> Bool {
  agree(a.from.x, a.to.x, t, b.from.x, b.to.x, u)
    and agree(a.from.y, a.to.y, t, b.from.y, b.to.y, u)
}

pub proof fn meetings_agree(a: Segment, b: Segment) {
  require a.crosses(b)
  claim is_same_place(a, a.meeting(b), b, b.meeting(a))

  (t, u) = (a.meeting(b), b.meeting(a))
  prove t.whole == u.whole
  prove along(a.from.x, a.to.x, t) == along(b.from.x, b.to.x, u)
  prove along(a.from.y, a.to.y, t) == along(b.from.y, b.to.y, u)
}

proof fn agree_through(
  a_from: Int,
  a_to: Int,
  t: Fraction,
  b_from: Int,
  b_to: Int,
  u: Fraction,
  from: Int,
  to: Int,
  v: Fraction,
  w: Fraction,
) {
  require agree(a_from, a_to, t, from, to, v),
    agree(b_from, b_to, u, from, to, w),
    w.is_level_with(v)
  claim agree(a_from, a_to, t, b_from, b_to, u)

  prove w.whole * along(from, to, v) == v.whole * along(from, to, w)
}

// Two segments with a place inside both either cross there, or overlap so that one ends on the
// other.
proof fn cross_where_they_meet(
  later: Segment,
  t: Fraction,
  earlier: Segment,
  u: Fraction,
  continues: Bool,
) {
  require is_same_place(later, t, earlier, u), 0 < t.part < t.whole, 0 < u.part < u.whole
  require later.from != later.to, earlier.from != earlier.to
  require keeps_off(later, earlier, continues), if continues { later.from == earlier.to }
  claim later.crosses(earlier) and later.meeting(earlier).is_level_with(t)

  prove along(later.side_of(earlier.from), later.side_of(earlier.to), u) == 0

  passes_zero(earlier.side_of(later.from), earlier.side_of(later.to), t)
  passes_zero(later.side_of(earlier.from), later.side_of(earlier.to), u)
  if earlier.side_of(later.to) == 0 {
    overlap(later.from.x, later.to.x, t, earlier.from.x, earlier.to.x, u)
    overlap(later.from.y, later.to.y, t, earlier.from.y, earlier.to.y, u)
    touches_if_level(later, earlier.from)
    touches_if_level(later, earlier.to)
    touches_if_level(earlier, later.to)

    // They lie along one line and overlap, so one ends on the other, which `keeps_off` rules out.
    prove false
  }
}

proof fn passes_zero(from: Int, to: Int, t: Fraction) {
  require along(from, to, t) == 0, 0 < t.part < t.whole
  claim from < 0 < to or to < 0 < from or (from == 0 and to == 0)
  claim from.abs() * t.whole == t.part * (from.abs() + to.abs())
}

proof fn overlap(a_from: Int, a_to: Int, t: Fraction, b_from: Int, b_to: Int, u: Fraction) {
  require agree(a_from, a_to, t, b_from, b_to, u), 0 < t.part < t.whole, 0 < u.part < u.whole
  claim if a_from != a_to or b_from != b_to {
    min(a_from, a_to) < max(b_from, b_to) and min(b_from, b_to) < max(a_from, a_to)
  }

  starts_before_end(a_from, a_to, t, b_from, b_to, u)
  starts_before_end(b_from, b_to, u, a_from, a_to, t)
}

proof fn starts_before_end(
  a_from: Int,
  a_to: Int,
  t: Fraction,
  b_from: Int,
  b_to: Int,
  u: Fraction,
) {
  require agree(a_from, a_to, t, b_from, b_to, u), 0 < t.part < t.whole, 0 < u.part < u.whole
  claim if a_from != a_to or b_from != b_to { min(a_from, a_to) < max(b_from, b_to) }

  (low, high) = (min(a_from, a_to), max(b_from, b_to))
  (above, below) = (along(a_from, a_to, t) - t.whole * low, u.whole * high - along(b_from, b_to, u))
  prove above >= 0 and (above > 0 or a_from == a_to)
  prove below >= 0 and (below > 0 or b_from == b_to)
}

// A point on a segment's line is on the segment if it's between the ends along one axis.
proof fn touches_if_level(segment: Segment, point: Point) {
  require segment.side_of(point) == 0

  spec (from, to) = (segment.from, segment.to)
  claim if from.x != to.x and min(from.x, to.x) <= point.x <= max(from.x, to.x) {
    segment.touches(point)
  }

  claim if from.y != to.y and min(from.y, to.y) <= point.y <= max(from.y, to.y) {
    segment.touches(point)
  }
}
