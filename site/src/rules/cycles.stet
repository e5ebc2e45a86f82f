// Finds the links that are part of a cycle. The others hang loose: breaking one would split its
// group.
import ./groups { Groups, Link, are_among, are_trees, breaks_no_link, unreached }

part proofs/cycles

// A link is on a cycle if its ends can't be put in different heaps without breaking another link.
pub spec fn is_on_cycle(count: Int, links: [Link], index: Int) -> Bool {
  link = links.get(index) else return false
  every heaps: List<Int> {
    if heaps.size == count and breaks_no_other(heaps, links, index) {
      heaps[link.a] == heaps[link.b]
    }
  }
}

pub spec fn breaks_no_other(heaps: [Int], links: [Link], index: Int) -> Bool {
  are_among(heaps.size, links)
    and every i, link in links { i == index or heaps[link.a] == heaps[link.b] }
}

pub spec fn join_different_pairs(links: [Link]) -> Bool {
  every j, link in links {
    every i in 0..j {
      links[i] != link and links[i] != Link { a: link.b, b: link.a }
    }
  }
}

// Returns a flag for each link.
pub fn are_on_cycles(count: Size, links: [Link]) -> List<Bool> {
  proved require are_among(count, links) and join_different_pairs(links)
  claim result.size == links.size
  claim every index, flag in result { flag == is_on_cycle(count, links, index) }

  trees = Groups(count, links)
  Groups { parents, depths, .. } = trees

  // The links to parents form a tree. Any other link closes a cycle, which goes up the tree from
  // both of that link's ends until they meet.
  var is_cycle_above = List.filled(count, false)
  for at, link in links {
    invariant every member in 0..count {
      is_cycle_above[member] == is_bypassed(trees, links[..at], member)
    }

    if child_of(link, parents) is not none { continue }
    var a = link.a, b = link.b
    while a != b {
      invariant every member in 0..count {
        (is_cycle_above[member] or straddles(trees, a, b, member))
          == (is_bypassed(trees, links[..at], member) or straddles(trees, link.a, link.b, member))
      }

      edit deeper = if depths[a] > depths[b] { a } else { b }
      is_cycle_above[deeper] = true
      deeper = parents[deeper]
    }
  }

  prove every index, link in links {
    is_on_cycle(count, links, index)
      == if child_of(link, parents) is some(child) {
        is_bypassed(trees, links, child)
      } else {
        true
      }
  } by {
    cycles_bypass_the_trees(trees, links, index)
  }

  links.map(link => if child_of(link, parents) is some(child) {
    is_cycle_above[child]
  } else {
    true
  })
}

// The lower end of a link that's in the tree.
fn child_of(link: Link, parents: [Int]) -> Int? {
  if parents[link.a] == link.b { link.a } else if parents[link.b] == link.a { link.b } else { none }
}
