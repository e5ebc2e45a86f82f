// The batter that's in the oil, and where it has joined.
import ./geometry { Fraction, Point, Segment, are_all_different, has_tie, keeps_off }
import ./ties { tie_is_shared }
import ./vector { Vector }

// The oil's radius, in millimeters.
pub const oil_radius = 150.0

// How long batter stays soft after it lands. The pan counts time in milliseconds.
pub const soft_time = 5000

// How the thread was falling.
pub type Fall = loops | waves | line

// The width is in millimeters.
pub data Batter { fall: Fall = :line, width: F64 = 4.0 }

// A short, straight bit of batter. A strand is a run of these, each continuing the one before.
pub data Stretch { segment: Segment, laid_at: Int, continues: Bool, batter: Batter }

// Two stretches that cross, by their positions in the pan. The later one lies on top.
pub data Crossing { under: Int, over: Int }

pub type Pan {
  pub readonly now: Int = 0,
  pub readonly stretches: List<Stretch> = [],
  pub readonly joints: List<Crossing> = [],
  pub readonly loose_crossings: List<Crossing> = [],
}
  // Stretches join only where they cross while both are soft, and there they always do.
  claim every joint in @joints {
    is_crossing(@stretches, joint) and were_soft(@stretches, joint)
  }
  claim every loose in @loose_crossings {
    is_crossing(@stretches, loose) and not were_soft(@stretches, loose)
  }
  claim every over in 0..@stretches.size {
    every under in 0..over {
      if @stretches[over].segment.crosses(@stretches[under].segment) {
        @joints.has(Crossing { under, over }) or @loose_crossings.has(Crossing { under, over })
      }
    }
  }
  claim are_in_order(@joints) and are_in_order(@loose_crossings)
  claim every stretch in @stretches { 0 <= stretch.laid_at <= @now }
  claim @now >= 0
  // A strand has no gaps.
  claim every i, stretch in @stretches {
    if stretch.continues {
      i > 0 and @stretches[i - 1].segment.to == stretch.segment.from
    }
  }
  // Batter never ends on other batter, except where a strand goes on.
  claim every stretch in @stretches { stretch.segment.from != stretch.segment.to }
  claim every later in 0..@stretches.size {
    every earlier in 0..later {
      keeps_off(
        @stretches[later].segment,
        @stretches[earlier].segment,
        earlier == later - 1 and @stretches[later].continues,
      )
    }
  }
  // Nor does it run through a place where earlier batter crosses.
  claim every i, stretch in @stretches { crosses_one_at_a_time(stretch.segment, @stretches[..i]) }

// No two of the stretches cross the segment at the same place.
spec fn crosses_one_at_a_time(segment: Segment, stretches: [Stretch]) -> Bool {
  every j, second in stretches {
    every i in 0..j {
      not segment.meets_both_at_once(stretches[i].segment, second.segment)
    }
  }
}

// Whether the segment could be laid next, and keep off all of the batter and its crossings.
spec fn fits(stretches: [Stretch], segment: Segment, continues: Bool) -> Bool {
  segment.from != segment.to
    and (every i, other in stretches {
      keeps_off(segment, other.segment, continues and i == stretches.size - 1)
    })
    and crosses_one_at_a_time(segment, stretches)
}

pub spec fn is_crossing(stretches: [Stretch], crossing: Crossing) -> Bool {
  0 <= crossing.under < crossing.over < stretches.size
    and stretches[crossing.over].segment.crosses(stretches[crossing.under].segment)
}

// Crossings are listed in the order that they were made, so none is listed twice.
spec fn are_in_order(crossings: [Crossing]) -> Bool {
  every j, later in crossings {
    every i in 0..j {
      crossings[i].over < later.over
        or (crossings[i].over == later.over and crossings[i].under < later.under)
    }
  }
}

// Whether both stretches were in the oil, and still soft, when the upper one landed.
spec fn were_soft(stretches: [Stretch], crossing: Crossing) -> Bool {
  require is_crossing(stretches, crossing)

  0 <= stretches[crossing.over].laid_at - stretches[crossing.under].laid_at < 5000
}

// Whether the two pans differ only in their time.
pub spec fn has_same_batter(a: Pan, b: Pan) -> Bool {
  identical(a.stretches, b.stretches)
    and a.joints == b.joints
    and a.loose_crossings == b.loose_crossings
}

pub fn Pan.new() -> Pan { Pan {} }

pub fn Pan.fry(edit self, milliseconds: Size) {
  claim identical(self, Pan { ..old self, now: old @now + milliseconds })

  @now += milliseconds
}

pub fn Pan.age_of(self, stretch: Stretch) -> Int { @now - stretch.laid_at }

pub fn Pan.is_soft(self, stretch: Stretch) -> Bool { @age_of(stretch) < soft_time }

// Lays the first stretch of a new strand. Returns false if there was no room for it.
pub fn Pan.begin_strand(edit self, from: Point, to: Point, batter: Batter) -> Bool {
  spec asked = Segment { from, to }
  claim if result {
    has_laid(old self, self, asked, false, batter)
  } else {
    identical(self, old self)
  }

  // It's only moved if it has to be, and only refused if no nudge makes room for it.
  claim if fits(old @stretches, asked, false) { result and @stretches.last()?.segment == asked }
  claim result == any nudge in nudges {
    from.moved(nudge.0, nudge.1) is some(start)
      and to.moved(nudge.1, -nudge.0) is some(end)
      and fits(old @stretches, Segment { from: start, to: end }, false)
  }

  for (x, y) in nudges {
    start = from.moved(x, y) else continue
    end = to.moved(y, -x) else continue
    segment = Segment { from: start, to: end }
    if @is_on_batter(start) or not @has_room_for(segment) { continue }
    @add(Stretch { segment, laid_at: @now, continues: false, batter })
    return true
  }

  false
}

// Adds a stretch to the latest strand. Returns false if there was no room for it.
pub fn Pan.extend_strand(edit self, to: Point, batter: Batter) -> Bool {
  spec tip = (old @stretches).last()?.segment.to else to
  spec asked = Segment { from: tip, to }
  claim if result {
    has_laid(old self, self, asked, true, batter)
  } else {
    identical(self, old self)
  }

  // It's only moved if it has to be, and only refused if no nudge makes room for it.
  claim if fits(old @stretches, asked, true) { result and @stretches.last()?.segment == asked }
  claim result
    == (old @stretches.size > 0 and any nudge in nudges {
      to.moved(nudge.0, nudge.1) is some(end)
        and fits(old @stretches, Segment { from: tip, to: end }, true)
    })

  from = @stretches.last()?.segment.to else return false
  for (x, y) in nudges {
    end = to.moved(x, y) else continue
    segment = Segment { from, to: end }
    if not @has_room_for(segment) { continue }
    @add(Stretch { segment, laid_at: @now, continues: true, batter })
    return true
  }

  false
}

// One stretch has been added, fresh and where it was asked for, and the rest are as they were.
spec fn has_laid(before: Pan, after: Pan, asked: Segment, continues: Bool, batter: Batter) -> Bool {
  laid = after.stretches.last() else return false
  identical(after.stretches, before.stretches + [laid])
    and identical(laid, Stretch { segment: laid.segment, laid_at: before.now, continues, batter })
    and is_close(laid.segment.from, asked.from)
    and is_close(laid.segment.to, asked.to)
    and after.now == before.now
}

// Within four steps of the grid, which is an eighth of a millimeter.
spec fn is_close(a: Point, b: Point) -> Bool {
  (a.x - b.x) * (a.x - b.x) + (a.y - b.y) * (a.y - b.y) <= 4 * 4
}

// Batter that would land exactly on other batter's center line, or on a crossing, is moved by the
// first of these that clears it, which is at most an eighth of a millimeter. So any two strands
// either cross cleanly or don't meet, and no later rule has a tie to settle.
const nudges: List<(Int, Int)> = [
  (0, 0), (1, 0), (0, 1), (-1, 1), (1, -2), (-2, -1), (2, 1), (-1, 3), (3, -1), (-3, -2), (2, 3),
]

// Whether batter lies on all, some or none of the places that a point can be nudged to.
pub type Room = full | crowded | open

pub fn Pan.room_at(self, point: Point) -> Room {
  places = nudges.filter_map(((x, y)) => point.moved(x, y))
  taken = places.count(place => @is_on_batter(place))
  if taken == places.size { :full } else if taken > 0 { :crowded } else { :open }
}

fn Pan.is_on_batter(self, point: Point) -> Bool {
  @stretches.any(stretch => stretch.segment.touches(point))
}

fn Pan.has_room_for(self, segment: Segment) -> Bool {
  segment.from != segment.to
    and not @is_on_batter(segment.to)
    and not @stretches.any(stretch => runs_over_an_end(segment, stretch.segment))
    and not @runs_over_a_crossing(segment)
}

fn runs_over_an_end(segment: Segment, other: Segment) -> Bool {
  segment.touches(other.from) or (other.to != segment.from and segment.touches(other.to))
}

fn Pan.runs_over_a_crossing(self, segment: Segment) -> Bool {
  claim result == not crosses_one_at_a_time(segment, @stretches)

  has_tie(meetings_with(@stretches, segment))
}

// How far along the segment each stretch that crosses it does so.
fn meetings_with(stretches: [Stretch], segment: Segment) -> List<Fraction> {
  claim are_all_different(result) == crosses_one_at_a_time(segment, stretches)

  var meetings = List<Fraction>()
  for at, stretch in stretches {
    invariant are_all_different(meetings) == crosses_one_at_a_time(segment, stretches[..at])
    invariant every other in stretches[..at] {
      if segment.crosses(other.segment) { meetings.has(segment.meeting(other.segment)) }
    }

    invariant every meeting in meetings {
      any other in stretches[..at] {
        segment.crosses(other.segment) and meeting == segment.meeting(other.segment)
      }
    }

    if segment.crosses(stretch.segment) { meetings.push(segment.meeting(stretch.segment)) }
  }

  meetings
}

fn Pan.add(edit self, stretch: Stretch) {
  proved require stretch.laid_at == @now and fits(@stretches, stretch.segment, stretch.continues)
  proved require if stretch.continues { @stretches.last()?.segment.to == stretch.segment.from }
  claim identical(@stretches, old @stretches + [stretch]) and @now == old @now

  crossings = crossings_by(@stretches, stretch.segment)
  joints = crossings.filter(crossing => @is_soft(@stretches[crossing.under]))
  loose = crossings.filter(crossing => not @is_soft(@stretches[crossing.under]))
  @stretches.push(stretch)
  @joints.extend(joints)
  @loose_crossings.extend(loose)
}

// The crossings that a segment would make if it were laid next.
fn crossings_by(stretches: [Stretch], segment: Segment) -> List<Crossing> {
  spec over = stretches.size
  claim are_in_order(result)
  claim every crossing in result {
    0 <= crossing.under < crossing.over == over
      and segment.crosses(stretches[crossing.under].segment)
  }

  claim every under, stretch in stretches {
    if segment.crosses(stretch.segment) { result.has(Crossing { under, over }) }
  }

  var crossings = List<Crossing>()
  for under, stretch in stretches {
    if segment.crosses(stretch.segment) { crossings.push(Crossing { under, over: stretches.size }) }
  }

  crossings
}

// The pan with only the stretches at these positions, which have to be whole strands.
pub fn Pan.keeping(self, kept: [Int]) -> Pan {
  proved require are_whole_strands(@stretches, kept)

  // What's kept has the same place, age and joints as before.
  claim result.now == @now and identical(result.stretches, kept.map(i => @stretches[i]))
  claim is_renumbered(result.joints, @joints, kept)
  claim is_renumbered(result.loose_crossings, @loose_crossings, kept)

  Pan {
    now: @now,
    stretches: kept.map(i => @stretches[i]),
    joints: renumbered(@joints, kept, @stretches.size),
    loose_crossings: renumbered(@loose_crossings, kept, @stretches.size),
  }
}

pub spec fn are_whole_strands(stretches: [Stretch], kept: [Int]) -> Bool {
  are_positions(kept, stretches.size) and every position, i in kept {
    if stretches[i].continues { position > 0 and kept[position - 1] == i - 1 }
  }
}

// They're in order, and each is less than the count.
spec fn are_positions(kept: [Int], count: Int) -> Bool {
  every j, later in kept {
    0 <= later < count and every i in 0..j { kept[i] < later }
  }
}

// Two of the stretches that were kept cross in one list just when they do in the other.
pub spec fn is_renumbered(after: [Crossing], before: [Crossing], kept: [Int]) -> Bool {
  every over in 0..kept.size {
    every under in 0..kept.size {
      after.has(Crossing { under, over })
        == before.has(Crossing { under: kept[under], over: kept[over] })
    }
  }
}

// Where each of the stretches is among those that are kept.
fn positions_among(kept: [Int], count: Size) -> List<Int?> {
  proved require are_positions(kept, count)
  claim result.size == count and undoes(result, kept)

  var positions = List<Int?>.filled(count, none)
  for position, i in kept { positions[i] = position }

  positions
}

// Each list says where to look in the other.
spec fn undoes(positions: [Int?], kept: [Int]) -> Bool {
  (every position, i in kept { 0 <= i < positions.size and positions[i] == position })
    and every i, found in positions {
      if found is some(position) { 0 <= position < kept.size and kept[position] == i }
    }
}

// The crossings between stretches that are kept, out of this many, by their new positions.
fn renumbered(crossings: [Crossing], kept: [Int], count: Size) -> List<Crossing> {
  proved require are_positions(kept, count) and are_in_order(crossings)
  claim are_in_order(result) and is_renumbered(result, crossings, kept)
  claim every it in result { stands_for_one_of(it, crossings, kept) }

  positions = positions_among(kept, count)
  var found = List<Crossing>()
  for crossing in crossings {
    under = positions[crossing.under] else continue
    over = positions[crossing.over] else continue
    found.push(Crossing { under, over })
  }

  found
}

spec fn stands_for_one_of(renamed: Crossing, crossings: [Crossing], kept: [Int]) -> Bool {
  0 <= renamed.under < kept.size and 0 <= renamed.over < kept.size and any it in crossings {
    it.under == kept[renamed.under] and it.over == kept[renamed.over]
  }
}

pub fn Pan.place_of(self, crossing: Crossing) -> Vector {
  upper = @stretches[crossing.over].segment
  upper.place_at(upper.meeting(@stretches[crossing.under].segment))
}

// So no three stretches meet at one place, in whatever order they were laid.
pub proof fn no_three_meet(pan: Pan, a: Int, b: Int, c: Int) {
  require 0 <= a < pan.stretches.size, 0 <= b < c < pan.stretches.size

  spec stretches = pan.stretches
  claim not stretches[a].segment.meets_both_at_once(stretches[b].segment, stretches[c].segment)

  (first, second, third) = (stretches[a].segment, stretches[b].segment, stretches[c].segment)
  prove crosses_one_at_a_time(first, stretches[..a])
    and crosses_one_at_a_time(third, stretches[..c])
  if a < c and first.meets_both_at_once(second, third) {
    tie_is_shared(first, second, third, b == c - 1 and stretches[c].continues)
  }
}
