// Which of a web's spans wall nothing in.
part of web

// The spans that are part of no joined cycle, such as tails, and loops whose ends didn't join.
pub fn Web.loose_spans(self) -> List<Int> {
  claim every span in result { 0 <= span < @spans.size }
  claim every span in 0..@spans.size { result.has(span) == @is_loose(span) }

  // A span's number stands for its far end, so a span links the previous number to its own.
  var loose = List<Int>(), links = List<Link>()
  for index, span in @spans {
    invariant every other in 0..index { @spans[other].continues or loose.has(other) }

    if span.continues { links.push(Link { a: index - 1, b: index }) } else { loose.push(index) }
  }

  welds = @welds()
  proof links_are_different(self, links, welds)
  prove every i, link in links {
    is_on_cycle(@spans.size, links + welds, i) == not @is_loose(link.b)
  } by {
    cycle_holds_span(self, links, welds, i)
  }

  is_on_a_cycle = are_on_cycles(@spans.size, links + welds)
  for i, link in links {
    invariant every span in loose { 0 <= span < @spans.size and @is_loose(span) }
    invariant every earlier in links[..i] { loose.has(earlier.b) or not @is_loose(earlier.b) }

    if not is_on_a_cycle[i] { loose.push(link.b) }
  }

  loose
}

// A span is loose if it begins a strand, or if its two ends could go on different plates once it
// was snipped.
pub spec fn Web.is_loose(self, snipped: Int) -> Bool {
  span = @spans.get(snipped) else return false
  not span.continues or any plates: List<Int> {
    @tears_only(snipped, plates) and plates.get(snipped - 1) != plates.get(snipped)
  }
}

// Whether every joint and every other span stays whole if the far end of each span is put on the
// plate with its number.
spec fn Web.tears_only(self, snipped: Int, plates: [Int]) -> Bool {
  plates.size == @spans.size
    and (every i in 1..plates.size {
      if @spans[i].continues and i != snipped { plates[i - 1] == plates[i] }
    })
    and every junction in @junctions {
      if junction.is_joined { plates[junction.leftward] == plates[junction.rightward] }
    }
}

// A link for each joint.
fn Web.welds(self) -> List<Link> {
  claim are_welds_of(@junctions, result) and join_different_pairs(result)

  var welds = List<Link>()
  for at, junction in @junctions {
    invariant are_welds_of(@junctions[..at], welds) and join_different_pairs(welds)

    if junction.is_joined {
      welds.push(Link { a: junction.leftward, b: junction.rightward })
    }
  }

  welds
}
