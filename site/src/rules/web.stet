// A piece as it looks from above: its batter cut into spans that meet only at their ends.
import ./geometry { Fraction }
import ./groups { Link }
import ./pan { Crossing, Pan, Stretch }
import ./piece { Piece }
import ./rings { are_on_rings }
import ./vector { Vector }

// Spans come in the order that they were laid, and one that continues starts where the last ended.
pub data Span { from: Vector, to: Vector, continues: Bool }

// A crossing, given as the two spans that run into it. The spans after those run out of it.
// `leftward` is the one that's heading toward the other's left.
pub data Junction { leftward: Int = 0, rightward: Int = 0, is_joined: Bool }

pub data Web { spans: List<Span>, junctions: List<Junction> }

// Where a junction falls on one of its two stretches.
data Cut { at: Fraction, junction: Int, is_leftward: Bool }

pub fn Web.new(pan: Pan, piece: Piece) -> Web {
  joints = pan.joints.filter(joint => piece.has_both(joint))
  crossings = joints + pan.loose_crossings.filter(crossing => piece.has_both(crossing))
  junctions = List.filled_by(crossings.size, i => Junction { is_joined: i < joints.size })
  var web = Web { spans: [], junctions }
  for index, cuts in cuts_by_stretch(pan, crossings) {
    if piece.includes[index] { web.add_stretch(pan.stretches[index], cuts) }
  }

  web
}

fn cuts_by_stretch(pan: Pan, crossings: [Crossing]) -> List<List<Cut>> {
  var cuts = List.filled(pan.stretches.size, List<Cut>())
  for junction, crossing in crossings {
    (under, over) = (pan.stretches[crossing.under].segment, pan.stretches[crossing.over].segment)
    is_leftward = under.side_of(over.to) > 0
    cuts[crossing.over].push(Cut { at: over.meeting(under), junction, is_leftward })
    cuts[crossing.under].push(Cut {
      at: under.meeting(over),
      junction,
      is_leftward: not is_leftward,
    })
  }

  for edit along_one in cuts { along_one.sort_with((a, b) => a.at.is_less_than(b.at)) }
  cuts
}

fn Web.add_stretch(edit self, stretch: Stretch, cuts: [Cut]) {
  var from = stretch.segment.from.place(), continues = stretch.continues
  for cut in cuts {
    edit junction = @junctions[cut.junction]
    if cut.is_leftward { junction.leftward = @spans.size } else { junction.rightward = @spans.size }
    to = stretch.segment.place_at(cut.at)
    @spans.push(Span { from, to, continues })
    from = to
    continues = true
  }

  @spans.push(Span { from, to: stretch.segment.to.place(), continues })
}

// The spans that are part of no joined ring, such as tails, and loops whose ends didn't join.
pub fn Web.loose_spans(self) -> List<Int> {
  // A span's number stands for its far end, so a span links the previous number to its own.
  var loose = List<Int>(), links = List<Link>()
  for index, span in @spans {
    if span.continues { links.push(Link { a: index - 1, b: index }) } else { loose.push(index) }
  }

  joints = @junctions.filter(junction => junction.is_joined)
  welds = joints.map(joint => Link { a: joint.leftward, b: joint.rightward })
  is_on_ring = are_on_rings(@spans.size, links + welds)
  for i, link in links {
    if not is_on_ring[i] { loose.push(link.b) }
  }

  loose
}

// Each span has two sides, which are numbered as below. Someone who walks round a gap with the
// batter on their right goes forward along a span's left side, and backward along its right.
pub fn left_of(span: Int) -> Int { 2 * span }

pub fn right_of(span: Int) -> Int { 2 * span + 1 }

// Where that walk enters a side, and where it leaves.
pub fn Web.ends_of(self, side: Int) -> (Vector, Vector) {
  span = @spans[side / 2]
  if side == left_of(side / 2) { (span.from, span.to) } else { (span.to, span.from) }
}

// For each side, the one that the walk comes to next.
pub fn Web.next_sides(self) -> List<Int> {
  var next = List<Int>()
  for index, span in @spans {
    // At either end of a strand, the walk goes round the tip and back along the other side.
    goes_on = @spans.get(index + 1)?.continues else false
    next.push(if goes_on { left_of(index + 1) } else { right_of(index) })
    next.push(if span.continues { right_of(index - 1) } else { left_of(index) })
  }

  // At a junction, it turns left.
  for Junction { leftward, rightward, .. } in @junctions {
    next[left_of(rightward)] = left_of(leftward + 1)
    next[left_of(leftward)] = right_of(rightward)
    next[right_of(rightward + 1)] = right_of(leftward)
    next[right_of(leftward + 1)] = left_of(rightward + 1)
  }

  next
}
