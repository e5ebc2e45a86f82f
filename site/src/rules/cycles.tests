type Member = Int where 0 <= it < 8

test "a link is on a cycle just if its ends stay connected without it" (
  pairs: List<(Member, Member)>,
) {
  distinct = Set.of(pairs.filter(((a, b)) => a != b).map(((a, b)) => (min(a, b), max(a, b))))
  var links = List<Link>()
  for (a, b) in distinct { links.push(Link { a, b }) }
  for i, is_on_cycle in are_on_cycles(8, links) {
    leaders = Groups(8, links.filter(link => link != links[i])).leaders
    expect is_on_cycle == (leaders[links[i].a] == leaders[links[i].b])
  }
}

test "the link between two triangles is on no cycle" {
  links = [(0, 1), (1, 2), (2, 0), (2, 3), (3, 4), (4, 5), (5, 3)].map(((a, b)) => Link { a, b })
  expect are_on_cycles(6, links) == [true, true, true, false, true, true, true]
}
