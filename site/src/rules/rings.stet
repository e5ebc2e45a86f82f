// Finds the links that are part of a ring. The others hang loose: breaking one would split its
// group.
import ./groups { Groups, Link }

// Returns a flag for each link. No two links may join the same pair.
pub fn are_on_rings(count: Size, links: [Link]) -> List<Bool> {
  Groups { parents, depths, .. } = Groups(count, links)

  // The links to parents form a tree. Any other link closes a ring, which goes up the tree from
  // both of that link's ends until they meet.
  var is_ring_above = List.filled(count, false)
  for link in links {
    if child_of(link, parents) is not none { continue }
    var a = link.a, b = link.b
    while a != b {
      edit deeper = if depths[a] > depths[b] { a } else { b }
      is_ring_above[deeper] = true
      deeper = parents[deeper]
    }
  }

  links.map(link => if child_of(link, parents) is some(child) {
    is_ring_above[child]
  } else {
    true
  })
}

// The lower end of a link that's in the tree.
fn child_of(link: Link, parents: [Int]) -> Int? {
  if parents[link.a] == link.b { link.a } else if parents[link.b] == link.a { link.b } else { none }
}
