// The batter that's in the oil, and where it has joined.
import ./geometry { Point, Segment }
import ./vector { Vector }

// The oil's radius, in millimeters.
pub const oil_radius = 150.0

// How long batter stays soft after it lands. The pan counts time in milliseconds.
pub const soft_time = 5000

// How the thread was falling.
pub type Fall = loops | waves | line

// The width is in millimeters.
pub data Batter { fall: Fall = :line, width: F64 = 4.0 }

// A short, straight bit of batter. A strand is a run of these, each continuing the one before.
pub data Stretch { segment: Segment, laid_at: Int, continues: Bool, batter: Batter }

// Two stretches that cross, by their positions in the pan. The later one lies on top.
pub data Crossing { under: Int, over: Int }

pub type Pan {
  pub readonly now: Int = 0,
  pub readonly stretches: List<Stretch> = [],
  pub readonly joints: List<Crossing> = [],
  pub readonly loose_crossings: List<Crossing> = [],
}
  // Stretches join only where they cross while both are soft, and there they always do.
  claim every joint in @joints {
    is_crossing(@stretches, joint) and were_soft(@stretches, joint)
  }
  claim every loose in @loose_crossings {
    is_crossing(@stretches, loose) and not were_soft(@stretches, loose)
  }
  claim every over in 0..@stretches.size {
    every under in 0..over {
      if @stretches[over].segment.crosses(@stretches[under].segment) {
        @joints.has(Crossing { under, over }) or @loose_crossings.has(Crossing { under, over })
      }
    }
  }
  claim every stretch in @stretches { 0 <= stretch.laid_at <= @now }
  claim @now >= 0
  // A strand has no gaps.
  claim every i, stretch in @stretches {
    if stretch.continues {
      i > 0 and @stretches[i - 1].segment.to == stretch.segment.from
    }
  }

spec fn is_crossing(stretches: [Stretch], crossing: Crossing) -> Bool {
  0 <= crossing.under < crossing.over < stretches.size
    and stretches[crossing.over].segment.crosses(stretches[crossing.under].segment)
}

// Whether both stretches were in the oil, and still soft, when the upper one landed.
spec fn were_soft(stretches: [Stretch], crossing: Crossing) -> Bool {
  require is_crossing(stretches, crossing)

  0 <= stretches[crossing.over].laid_at - stretches[crossing.under].laid_at < soft_time
}

pub fn Pan.new() -> Pan { Pan {} }

pub fn Pan.fry(edit self, milliseconds: Size) {
  claim identical(self, Pan { ..old self, now: old @now + milliseconds })

  @now += milliseconds
}

pub fn Pan.age_of(self, stretch: Stretch) -> Int { @now - stretch.laid_at }

pub fn Pan.is_soft(self, stretch: Stretch) -> Bool { @age_of(stretch) < soft_time }

// Lays the first stretch of a new strand. Returns false if there was no room for it.
pub fn Pan.begin_strand(edit self, from: Point, to: Point, batter: Batter) -> Bool {
  claim if result { has_laid(old self, self, false) } else { identical(self, old self) }

  for (x, y) in nudges {
    start = from.moved(x, y) else continue
    end = to.moved(y, -x) else continue
    segment = Segment { from: start, to: end }
    if @is_on_batter(start) or not @has_room_for(segment) { continue }
    @add(Stretch { segment, laid_at: @now, continues: false, batter })
    return true
  }

  false
}

// Adds a stretch to the latest strand. Returns false if there was no room for it.
pub fn Pan.extend_strand(edit self, to: Point, batter: Batter) -> Bool {
  claim if result { has_laid(old self, self, true) } else { identical(self, old self) }

  from = @stretches.last()?.segment.to else return false
  for (x, y) in nudges {
    end = to.moved(x, y) else continue
    segment = Segment { from, to: end }
    if not @has_room_for(segment) { continue }
    @add(Stretch { segment, laid_at: @now, continues: true, batter })
    return true
  }

  false
}

// One stretch has been added, fresh, and the rest are as they were.
spec fn has_laid(before: Pan, after: Pan, continues: Bool) -> Bool {
  laid = after.stretches.last() else return false
  identical(after.stretches, before.stretches + [laid])
    and laid.laid_at == before.now
    and laid.continues == continues
}

// Batter that would land exactly on other batter's center line, or on a crossing, is moved by the
// first of these that clears it, which is at most an eighth of a millimeter. So any two strands
// either cross cleanly or don't meet, and no later rule has a tie to settle.
const nudges: List<(Int, Int)> = [
  (0, 0), (1, 0), (0, 1), (-1, 1), (1, -2), (-2, -1), (2, 1), (-1, 3), (3, -1), (-3, -2), (2, 3),
]

fn Pan.is_on_batter(self, point: Point) -> Bool {
  @stretches.any(stretch => stretch.segment.touches(point))
}

fn Pan.has_room_for(self, segment: Segment) -> Bool {
  segment.from != segment.to
    and not @is_on_batter(segment.to)
    and not @stretches.any(stretch => runs_over_an_end(segment, stretch.segment))
    and not @runs_over_a_crossing(segment)
}

fn runs_over_an_end(segment: Segment, other: Segment) -> Bool {
  segment.touches(other.from) or (other.to != segment.from and segment.touches(other.to))
}

fn Pan.runs_over_a_crossing(self, segment: Segment) -> Bool {
  var meetings = @stretches.filter_map(stretch => {
    if segment.crosses(stretch.segment) { segment.meeting(stretch.segment) } else { none }
  })

  meetings.sort_with((a, b) => a.is_less_than(b))
  for i in 1..meetings.size {
    if not meetings[i - 1].is_less_than(meetings[i]) { return true }
  }

  false
}

fn Pan.add(edit self, stretch: Stretch) {
  proved require stretch.laid_at == @now
  proved require if stretch.continues { @stretches.last()?.segment.to == stretch.segment.from }
  claim identical(@stretches, old @stretches + [stretch]) and @now == old @now

  crossings = crossings_by(@stretches, stretch.segment)
  joints = crossings.filter(crossing => @is_soft(@stretches[crossing.under]))
  loose = crossings.filter(crossing => not @is_soft(@stretches[crossing.under]))
  @stretches.push(stretch)
  @joints.extend(joints)
  @loose_crossings.extend(loose)
}

// The crossings that a segment would make if it were laid next.
fn crossings_by(stretches: [Stretch], segment: Segment) -> List<Crossing> {
  spec over = stretches.size
  claim every crossing in result {
    0 <= crossing.under < crossing.over == over
      and segment.crosses(stretches[crossing.under].segment)
  }

  claim every under, stretch in stretches {
    if segment.crosses(stretch.segment) { result.has(Crossing { under, over }) }
  }

  var crossings = List<Crossing>()
  for under, stretch in stretches {
    if segment.crosses(stretch.segment) { crossings.push(Crossing { under, over: stretches.size }) }
  }

  crossings
}

pub fn Pan.place_of(self, crossing: Crossing) -> Vector {
  upper = @stretches[crossing.over].segment
  upper.place_at(upper.meeting(@stretches[crossing.under].segment))
}
