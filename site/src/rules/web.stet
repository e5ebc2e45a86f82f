// A piece as it looks from above: its batter cut into spans that meet only at their ends.
import ./cycles { are_on_cycles, breaks_no_other, is_on_cycle, join_different_pairs }
import ./geometry { Fraction, Segment, fractions_are_ordered }
import ./groups { Link }
import ./pan { Crossing, Pan, Stretch, is_crossing, no_three_meet }
import ./piece { Piece }
import ./ties { is_same_place, meetings_agree }
import ./vector { Vector }

part loose
part walk
part proofs/cutting
part proofs/walking

const tail = Fraction { part: 0, whole: 1 }
const tip = Fraction { part: 1, whole: 1 }

// The part of one of the pan's stretches that's between two cuts, or a cut and an end.
pub data Span { stretch: Int, segment: Segment, start: Fraction, end: Fraction, continues: Bool }

// A crossing, given as the two spans that run into it. The spans after those run out of it.
// `leftward` is the one that's heading toward the other's left.
pub data Junction { leftward: Int = 0, rightward: Int = 0, is_joined: Bool }

pub type Web { pub readonly spans: List<Span>, pub readonly junctions: List<Junction> }
  claim are_end_to_end(@spans)
  claim every junction in @junctions { is_crossroads(@spans, junction) }
  // No span runs into two junctions.
  claim every j, later in @junctions {
    every i in 0..j {
      not later.takes(@junctions[i].leftward) and not later.takes(@junctions[i].rightward)
    }
  }

// Spans come in the order that they were laid, and run along each stretch from its tail to its tip
// with no gap or overlap. One that continues starts where the last ended.
spec fn are_end_to_end(spans: [Span]) -> Bool {
  (every span in spans { span.start.is_less_than(span.end) })
    and (every i in 1..spans.size { comes_after(spans[i], spans[i - 1]) })
    and (spans.size == 0
      or (spans[0].start == tail and not spans[0].continues and spans[spans.size - 1].end == tip))
}

spec fn comes_after(span: Span, last: Span) -> Bool {
  if last.end == tip {
    span.stretch > last.stretch
      and span.start == tail
      and (not span.continues or span.segment.from == last.segment.to)
  } else {
    span.stretch == last.stretch
      and span.segment == last.segment
      and span.start == last.end
      and span.continues
  }
}

// Both spans end just where their stretches cross, and they're named for the way that they head.
spec fn is_crossroads(spans: [Span], junction: Junction) -> Bool {
  leftward = spans.get(junction.leftward) else return false
  rightward = spans.get(junction.rightward) else return false
  leftward.segment.crosses(rightward.segment)
    and leftward.end == leftward.segment.meeting(rightward.segment)
    and rightward.end == rightward.segment.meeting(leftward.segment)
    and rightward.segment.side_of(leftward.segment.to) > 0
}

spec fn Junction.takes(self, span: Int) -> Bool { span == @leftward or span == @rightward }

// Where a junction falls on one of its two stretches.
data Cut { at: Fraction, junction: Int, is_leftward: Bool }

pub fn Web.new(pan: Pan, piece: Piece) -> Web {
  proved require piece.is_whole(pan)

  // Its spans are the piece's stretches, and no others.
  claim every span in result.spans { is_part_of(span, pan, piece) }
  claim every index, is_lifted in piece.includes {
    if is_lifted {
      any span in result.spans { span.stretch == index }
    }
  }

  // It has a junction wherever two of those cross, which is joined just if they joined.
  claim every junction in result.junctions {
    junction.is_joined == pan.joints.has(crossing_at(result.spans, junction))
  }

  claim every crossing in pan.joints + pan.loose_crossings {
    if piece.has_both(crossing) {
      any junction in result.junctions { crossing_at(result.spans, junction) == crossing }
    }
  }

  crossings = crossings_in(pan, piece)
  joint_count = pan.joints.count(joint => piece.has_both(joint))
  var junctions = List.filled_by(crossings.size, i => Junction { is_joined: i < joint_count })
  var spans = List<Span>()
  all_cuts = cuts_by_stretch(pan, crossings)
  for index, cuts in all_cuts {
    invariant are_end_to_end(spans)
    invariant every span in spans { span.stretch < index and is_part_of(span, pan, piece) }
    invariant every earlier in 0..index {
      if piece.includes[earlier] {
        any span in spans { span.stretch == earlier }
      }
    }

    invariant if index > 0 and piece.includes[index - 1] { spans.last()?.stretch == index - 1 }
    invariant are_placed_before(index, pan, spans, crossings, junctions)
    invariant every j, junction in junctions { junction.is_joined == (j < joint_count) }

    if not piece.includes[index] { continue }
    spec (old_spans, old_junctions) = (spans, junctions)
    attach(edit junctions, spans.size, cuts)
    add_spans(edit spans, index, pan.stretches[index], cuts)
    proof stretch_is_placed(
      index, pan, crossings, all_cuts, old_spans, old_junctions, spans, junctions,
    )
  }

  proof placed_junctions_are_sound(pan, piece, spans, crossings, junctions)
  Web { spans, junctions }
}

spec fn is_part_of(span: Span, pan: Pan, piece: Piece) -> Bool {
  stretch = pan.stretches.get(span.stretch) else return false
  piece.includes.get(span.stretch) == true
    and span.segment == stretch.segment
    and span.continues == (stretch.continues or span.start != tail)
}

spec fn crossing_at(spans: [Span], junction: Junction) -> Crossing {
  (a, b) =
    (spans.get(junction.leftward)?.stretch else 0, spans.get(junction.rightward)?.stretch else 0)
  Crossing { under: min(a, b), over: max(a, b) }
}

// The piece's joints, and then its loose crossings.
fn crossings_in(pan: Pan, piece: Piece) -> List<Crossing> {
  proved require piece.is_whole(pan)
  claim are_crossings_of(pan, result)
  claim every i, crossing in result {
    piece.has_both(crossing)
      and pan.joints.has(crossing) == (i < pan.joints.count(joint => piece.has_both(joint)))
  }

  claim every crossing in pan.joints + pan.loose_crossings {
    if piece.has_both(crossing) { result.has(crossing) }
  }

  joints = pan.joints.filter(joint => piece.has_both(joint))
  loose = pan.loose_crossings.filter(crossing => piece.has_both(crossing))
  joints + loose
}

// Each stretch's cuts, from its tail to its tip.
fn cuts_by_stretch(pan: Pan, crossings: [Crossing]) -> List<List<Cut>> {
  proved require are_crossings_of(pan, crossings)
  claim has_cuts_of(pan, crossings, result)
  claim every along_one in result { are_in_order(along_one) }

  var cuts = List.filled(pan.stretches.size, List<Cut>())
  for junction, crossing in crossings {
    invariant has_cuts_of(pan, crossings[..junction], cuts)
    invariant every along_one in cuts {
      every j in 0..along_one.size {
        every i in 0..j { along_one[i].junction < along_one[j].junction }
      }
    }

    (under, over) = (pan.stretches[crossing.under].segment, pan.stretches[crossing.over].segment)
    is_leftward = under.side_of(over.to) > 0
    cuts[crossing.over].push(Cut { at: over.meeting(under), junction, is_leftward })
    cuts[crossing.under].push(Cut {
      at: under.meeting(over),
      junction,
      is_leftward: not is_leftward,
    })
  }

  prove every along_one in cuts {
    every j, later in along_one {
      every i in 0..j { not along_one[i].at.is_level_with(later.at) }
    }
  } by {
    earlier = along_one[i]
    cuts_are_apart(
      pan,
      crossings[earlier.junction],
      earlier.is_leftward,
      crossings[later.junction],
      later.is_leftward,
    )
  }

  for edit along_one in cuts {
    invariant has_cuts_of(pan, crossings, cuts)

    sort_cuts(edit along_one)
  }

  cuts
}

fn sort_cuts(edit cuts: List<Cut>) {
  proved require are_apart(cuts)
  claim is_permutation(cuts, old cuts) and are_in_order(cuts)

  cuts.sort_with((a, b) => a.at.is_less_than(b.at))
}

// Tells each cut's junction which span runs into it, if the stretch's spans begin at `first`.
fn attach(edit junctions: List<Junction>, first: Size, cuts: [Cut]) {
  proved require every cut in cuts { 0 <= cut.junction < junctions.size }
  claim are_attached(old junctions, junctions, first, cuts)

  for i, cut in cuts {
    edit junction = junctions[cut.junction]
    if cut.is_leftward { junction.leftward = first + i } else { junction.rightward = first + i }
  }
}

fn add_spans(edit spans: List<Span>, index: Int, stretch: Stretch, cuts: [Cut]) {
  proved require are_end_to_end(spans) and are_in_order(cuts)
  proved require every cut in cuts { 0 < cut.at.part < cut.at.whole }
  proved require if spans.last() is some(last) {
    last.stretch < index and (not stretch.continues or last.segment.to == stretch.segment.from)
  } else {
    not stretch.continues
  }

  spec first = old spans.size
  claim are_end_to_end(spans) and spans.size == first + cuts.size + 1
  claim every i in 0..first { spans[i] == (old spans)[i] }
  claim every i in first..spans.size {
    spans[i].stretch == index
      and spans[i].segment == stretch.segment
      and spans[i].continues == (stretch.continues or spans[i].start != tail)
  }

  claim every i, cut in cuts { spans[first + i].end == cut.at }

  spans.extend(List.filled_by(cuts.size + 1, i => Span {
    stretch: index,
    segment: stretch.segment,
    start: if i == 0 { tail } else { cuts[i - 1].at },
    end: if i == cuts.size { tip } else { cuts[i].at },
    continues: i > 0 or stretch.continues,
  }))
}
