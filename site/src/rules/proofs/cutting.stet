// The proof that `Web.new` cuts each stretch at its crossings, and finds each junction's two spans.
part of web

spec fn are_crossings_of(pan: Pan, crossings: [Crossing]) -> Bool {
  (every crossing in crossings { is_crossing(pan.stretches, crossing) })
    and every j in 0..crossings.size {
      every i in 0..j { crossings[i] != crossings[j] }
    }
}

// The stretch that heads leftward at a crossing, or the one that heads rightward.
spec fn host_of(pan: Pan, crossing: Crossing, is_leftward: Bool) -> Int {
  under = pan.stretches.get(crossing.under) else return 0
  over = pan.stretches.get(crossing.over) else return 0
  if (under.segment.side_of(over.segment.to) > 0) == is_leftward {
    crossing.over
  } else {
    crossing.under
  }
}

spec fn place_on_host(pan: Pan, crossing: Crossing, is_leftward: Bool) -> Fraction {
  host = pan.stretches.get(host_of(pan, crossing, is_leftward)) else return tail
  other = pan.stretches.get(host_of(pan, crossing, not is_leftward)) else return tail
  if host.segment.crosses(other.segment) { host.segment.meeting(other.segment) } else { tail }
}

spec fn cut_of(pan: Pan, crossing: Crossing, junction: Int, is_leftward: Bool) -> Cut {
  Cut { at: place_on_host(pan, crossing, is_leftward), junction, is_leftward }
}

// Each crossing cuts both of its stretches, and there are no other cuts.
spec fn has_cuts_of(pan: Pan, crossings: [Crossing], cuts: [List<Cut>]) -> Bool {
  cuts.size == pan.stretches.size
    and (every j, crossing in crossings {
      every is_leftward: Bool {
        cuts.get(host_of(pan, crossing, is_leftward)) is some(along_one)
          and along_one.has(cut_of(pan, crossing, j, is_leftward))
      }
    })
    and every index, along_one in cuts {
      every cut in along_one {
        crossings.get(cut.junction) is some(crossing)
          and host_of(pan, crossing, cut.is_leftward) == index
          and cut.at == place_on_host(pan, crossing, cut.is_leftward)
          and 0 < cut.at.part < cut.at.whole
      }
    }
}

spec fn are_apart(cuts: [Cut]) -> Bool {
  every j in 0..cuts.size {
    every i in 0..j { not cuts[i].at.is_level_with(cuts[j].at) }
  }
}

spec fn are_in_order(cuts: [Cut]) -> Bool {
  every i in 1..cuts.size { cuts[i - 1].at.is_less_than(cuts[i].at) }
}

proof fn cuts_are_apart(
  pan: Pan,
  a: Crossing,
  a_is_leftward: Bool,
  b: Crossing,
  b_is_leftward: Bool,
) {
  require is_crossing(pan.stretches, a), is_crossing(pan.stretches, b), a != b
  claim if host_of(pan, a, a_is_leftward) == host_of(pan, b, b_is_leftward) {
    not place_on_host(pan, a, a_is_leftward).is_level_with(place_on_host(pan, b, b_is_leftward))
  }

  (host, one, other) = (
    host_of(pan, a, a_is_leftward),
    host_of(pan, a, not a_is_leftward),
    host_of(pan, b, not b_is_leftward),
  )
  if one != other { no_three_meet(pan, host, min(one, other), max(one, other)) }
}

spec fn Junction.span(self, is_leftward: Bool) -> Int {
  if is_leftward { @leftward } else { @rightward }
}

spec fn are_attached(before: [Junction], after: [Junction], first: Int, cuts: [Cut]) -> Bool {
  after.size == before.size and every j, junction in after {
    junction.is_joined == before[j].is_joined and every is_leftward: Bool {
      if (any cut in cuts { cut.junction == j and cut.is_leftward == is_leftward }) {
        cuts.get(junction.span(is_leftward) - first) is some(own)
          and own.junction == j
          and own.is_leftward == is_leftward
      } else {
        junction.span(is_leftward) == before[j].span(is_leftward)
      }
    }
  }
}

// Whether the junction names the span that runs into the crossing from that side.
spec fn is_placed(
  pan: Pan,
  spans: [Span],
  crossing: Crossing,
  is_leftward: Bool,
  junction: Junction,
) -> Bool {
  span = spans.get(junction.span(is_leftward)) else return false
  span.stretch == host_of(pan, crossing, is_leftward)
    and span.end == place_on_host(pan, crossing, is_leftward)
}

spec fn are_placed_before(
  index: Int,
  pan: Pan,
  spans: [Span],
  crossings: [Crossing],
  junctions: [Junction],
) -> Bool {
  junctions.size == crossings.size and every j, junction in junctions {
    every is_leftward: Bool {
      host_of(pan, crossings[j], is_leftward) >= index
        or is_placed(pan, spans, crossings[j], is_leftward, junction)
    }
  }
}

proof fn stretch_is_placed(
  index: Int,
  pan: Pan,
  crossings: [Crossing],
  cuts: [List<Cut>],
  old_spans: [Span],
  old_junctions: [Junction],
  spans: [Span],
  junctions: [Junction],
) {
  require has_cuts_of(pan, crossings, cuts), 0 <= index < cuts.size
  require are_placed_before(index, pan, old_spans, crossings, old_junctions)
  require are_attached(old_junctions, junctions, old_spans.size, cuts[index])
  require spans.size > old_spans.size + cuts[index].size,
    every i, span in old_spans { spans[i] == span }
  require every i, cut in cuts[index] {
    spans[old_spans.size + i].stretch == index and spans[old_spans.size + i].end == cut.at
  }

  claim are_placed_before(index + 1, pan, spans, crossings, junctions)
}

proof fn placed_junctions_are_sound(
  pan: Pan,
  piece: Piece,
  spans: [Span],
  crossings: [Crossing],
  junctions: [Junction],
) {
  require are_crossings_of(pan, crossings), every span in spans { is_part_of(span, pan, piece) }
  require are_placed_before(pan.stretches.size, pan, spans, crossings, junctions)
  claim every j, junction in junctions {
    is_crossroads(spans, junction) and crossing_at(spans, junction) == crossings[j]
  }

  claim every j, later in junctions {
    every i in 0..j {
      not later.takes(junctions[i].leftward) and not later.takes(junctions[i].rightward)
    }
  }

  prove every j, junction in junctions {
    is_placed(pan, spans, crossings[j], true, junction)
      and is_placed(pan, spans, crossings[j], false, junction)
  }

  prove every j, later in junctions {
    every i in 0..j {
      not later.takes(junctions[i].leftward) and not later.takes(junctions[i].rightward)
    }
  } by {
    junctions_are_apart(pan, spans, crossings[i], junctions[i], crossings[j], later)
  }
}

proof fn junctions_are_apart(
  pan: Pan,
  spans: [Span],
  a: Crossing,
  at_a: Junction,
  b: Crossing,
  at_b: Junction,
) {
  require is_crossing(pan.stretches, a), is_crossing(pan.stretches, b), a != b
  require is_placed(pan, spans, a, true, at_a), is_placed(pan, spans, a, false, at_a)
  require is_placed(pan, spans, b, true, at_b), is_placed(pan, spans, b, false, at_b)
  claim not at_b.takes(at_a.leftward) and not at_b.takes(at_a.rightward)

  cuts_are_apart(pan, a, true, b, true)
  cuts_are_apart(pan, a, true, b, false)
  cuts_are_apart(pan, a, false, b, true)
  cuts_are_apart(pan, a, false, b, false)
}
