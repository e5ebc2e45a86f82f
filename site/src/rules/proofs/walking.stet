// The proofs about a web's loose spans, and about the walk along its sides.
part of web

spec fn runs_on(spans: [Span], index: Int) -> Bool {
  0 <= index < spans.size - 1
    and spans[index + 1].continues
    and spans[index + 1].segment == spans[index].segment
    and spans[index + 1].start == spans[index].end
}

// The spans that run out of a junction are on the same two stretches as those that run into it.
proof fn spans_run_on(web: Web) {
  claim every junction in web.junctions {
    runs_on(web.spans, junction.leftward)
      and runs_on(web.spans, junction.rightward)
      and (junction.leftward - junction.rightward).abs() > 1
  } by {
    prove is_crossroads(web.spans, junction)
  }
}

spec fn are_links_of(spans: [Span], links: [Link]) -> Bool {
  (every link in links {
    0 < link.b < spans.size and link.a == link.b - 1 and spans[link.b].continues
  })
    and (every i, span in spans {
      if span.continues { links.has(Link { a: i - 1, b: i }) }
    })
    and every j, link in links {
      every i in 0..j { links[i].b < link.b }
    }
}

spec fn are_welds_of(junctions: [Junction], welds: [Link]) -> Bool {
  (every weld in welds {
    junctions.has(Junction { leftward: weld.a, rightward: weld.b, is_joined: true })
  })
    and every junction in junctions {
      if junction.is_joined {
        welds.has(Link { a: junction.leftward, b: junction.rightward })
      }
    }
}

proof fn links_are_different(web: Web, links: [Link], welds: [Link]) {
  require are_links_of(web.spans, links),
    are_welds_of(web.junctions, welds),
    join_different_pairs(welds)
  claim groups.are_among(web.spans.size, links + welds) and join_different_pairs(links + welds)

  spans_run_on(web)
}

proof fn cycle_holds_span(web: Web, links: [Link], welds: [Link], i: Int) {
  require are_links_of(web.spans, links), are_welds_of(web.junctions, welds), 0 <= i < links.size
  require groups.are_among(web.spans.size, links + welds)
  claim is_on_cycle(web.spans.size, links + welds, i) == not web.is_loose(links[i].b)
}

spec fn turns_at(junction: Junction, next: [Int]) -> Bool {
  (leftward, rightward) = (2 * junction.leftward, 2 * junction.rightward)
  next.get(rightward) == leftward + 2
    and next.get(leftward) == rightward + 1
    and next.get(rightward + 3) == leftward + 1
    and next.get(leftward + 3) == rightward + 2
}

spec fn Web.is_routed_by(self, next: [Int]) -> Bool {
  next.size == 2 * @spans.size
    and (every junction in @junctions { turns_at(junction, next) })
    and every side, after in next {
      after == @straight_on(side) or any junction in @junctions { junction.is_reached_by(side) }
    }
}

proof fn step_is_sound(web: Web, next: [Int], side: Int) {
  require web.is_routed_by(next), 0 <= side < next.size
  claim 0 <= next[side] < next.size and web.walks_on(side, next[side])

  spans_run_on(web)
  if web.junctions.first_where(junction => junction.is_reached_by(side)) is some(junction) {
    prove is_crossroads(web.spans, junction) and turns_at(junction, next)
    (leftward, rightward) =
      (web.spans[junction.leftward].segment, web.spans[junction.rightward].segment)
    meetings_agree(leftward, rightward)
    meetings_agree(rightward, leftward)
    prove turn(rightward, leftward) > 0 and turn(leftward, rightward) < 0
  }
}

proof fn steps_differ(web: Web, next: [Int], a: Int, b: Int) {
  require web.is_routed_by(next), 0 <= a < b < next.size
  claim next[a] != next[b]
}
