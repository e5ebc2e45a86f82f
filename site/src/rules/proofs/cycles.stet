// The proof that a link is on a cycle just if it's outside the trees, or such a link bypasses it.
part of cycles

// There's a tree for each group.
spec fn spans(trees: Groups, links: [Link]) -> Bool {
  are_trees(links, trees.leaders, trees.parents, trees.depths)
    and breaks_no_link(trees.leaders, links)
    and every leader in trees.leaders { 0 <= leader < trees.leaders.size }
}

// Whether `member` is `top`, or hangs below it in a tree.
spec fn is_under(trees: Groups, member: Int, top: Int) -> Bool {
  decreases max(trees.depths.get(member) else 0, 0)
  claim if result and member != top {
    (trees.depths.get(member) else 0) > (trees.depths.get(top) else 0)
  }

  if member == top { return true }
  parent = trees.parents.get(member) else return false
  depth = trees.depths.get(parent) else return false
  0 <= depth < (trees.depths.get(member) else 0) and is_under(trees, parent, top)
}

spec fn straddles(trees: Groups, a: Int, b: Int, top: Int) -> Bool {
  is_under(trees, a, top) != is_under(trees, b, top)
}

// Whether a link that isn't in a tree leads out of the branch that hangs from `top`.
spec fn is_bypassed(trees: Groups, links: [Link], top: Int) -> Bool {
  any link in links {
    trees.parents.get(link.a) != link.b
      and trees.parents.get(link.b) != link.a
      and straddles(trees, link.a, link.b, top)
  }
}

proof fn cycles_bypass_the_trees(trees: Groups, links: [Link], index: Int) {
  require spans(trees, links), join_different_pairs(links), 0 <= index < links.size

  spec count = trees.leaders.size
  spec link = links[index]
  claim is_on_cycle(count, links, index)
    == if child_of(link, trees.parents) is some(child) {
      is_bypassed(trees, links, child)
    } else {
      true
    }

  top = child_of(link, trees.parents) else unreached
  if top == unreached or is_bypassed(trees, links, top) {
    prove every heaps: List<Int> {
      if heaps.size == count and breaks_no_other(heaps, links, index) {
        heaps[link.a] == heaps[link.b]
      }
    } by {
      branches_stay_whole(trees, links, index, heaps, top, link.a)
      branches_stay_whole(trees, links, index, heaps, top, link.b)
      prove every other in links {
        if straddles(trees, other.a, other.b, top) and other != link {
          heaps[top] == heaps[trees.leaders[top]]
        }
      } by {
        branches_stay_whole(trees, links, index, heaps, top, other.a)
        branches_stay_whole(trees, links, index, heaps, top, other.b)
      }
    }
  } else {
    // The branch can go in a heap of its own.
    heaps = range_list(0, count).map(member => if is_under(trees, member, top) { 1 } else { 0 })
    prove every i, other in links { i == index or not straddles(trees, other.a, other.b, top) }
    prove breaks_no_other(heaps, links, index) and heaps[link.a] != heaps[link.b]
  }
}

// If only the link above `top` may break, its branch stays with it, and the rest with their
// leaders.
proof fn branches_stay_whole(
  trees: Groups,
  links: [Link],
  index: Int,
  heaps: [Int],
  top: Int,
  member: Int,
) {
  require spans(trees, links),
    0 <= index < links.size,
    0 <= member < heaps.size == trees.leaders.size
  require breaks_no_other(heaps, links, index),
    top == (child_of(links[index], trees.parents) else unreached)
  decreases trees.depths[member]
  claim if is_under(trees, member, top) {
    top >= 0 and heaps[member] == heaps[top] and trees.leaders[member] == trees.leaders[top]
  } else {
    heaps[member] == heaps[trees.leaders[member]]
  }

  if member != top and trees.parents[member] != unreached {
    branches_stay_whole(trees, links, index, heaps, top, trees.parents[member])
  }
}
