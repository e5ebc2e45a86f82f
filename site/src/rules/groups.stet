// Sorts numbered things into the groups that links hold together.

pub data Link { a: Int, b: Int }

// Each group is named after its first member, its leader. The search that found a group reached
// every other member from a parent, which is one link closer to the leader.
pub data Groups { leaders: List<Int>, parents: List<Int>, depths: List<Int> }

// This is also the parent of a leader.
pub const unreached = -1

pub spec fn are_among(count: Int, links: [Link]) -> Bool {
  every link in links { 0 <= link.a < count and 0 <= link.b < count }
}

// Whether things can be dealt into these heaps without breaking a link.
pub spec fn breaks_no_link(heaps: [Int], links: [Link]) -> Bool {
  are_among(heaps.size, links) and every link in links { heaps[link.a] == heaps[link.b] }
}

// Two things are connected if there's no way to put them in different heaps without breaking a
// link.
pub spec fn are_connected(count: Int, links: [Link], a: Int, b: Int) -> Bool {
  0 <= a < count and 0 <= b < count and every heaps: List<Int> {
    if heaps.size == count and breaks_no_link(heaps, links) { heaps[a] == heaps[b] }
  }
}

pub fn Groups.new(count: Size, links: [Link]) -> Groups {
  require links.all(link => 0 <= link.a < count and 0 <= link.b < count)
  claim result.leaders.size == count and breaks_no_link(result.leaders, links)
  claim every member, leader in result.leaders { are_connected(count, links, member, leader) }
  claim every member, leader in result.leaders {
    leader <= member and result.leaders[leader] == leader
  }

  claim are_trees(links, result.leaders, result.parents, result.depths)

  neighbors = neighbors_of(count, links)
  var leaders = List.filled(count, unreached)
  var parents = List.filled(count, unreached), depths = List.filled(count, 0)
  for leader in 0..count {
    invariant is_truthful(count, links, leaders) and has_spread(links, leaders, [])

    if leaders[leader] != unreached { continue }
    leaders[leader] = leader
    var waiting: List<Int> = [leader]
    while waiting.pop() is some(member) {
      invariant is_truthful(count, links, leaders) and has_spread(links, leaders, waiting)
      invariant are_trees(links, leaders, parents, depths)
      invariant every other in waiting { 0 <= other < count and leaders[other] == leader }

      for at, neighbor in neighbors[member] {
        invariant is_truthful(count, links, leaders)
          and has_spread(links, leaders, waiting + [member])
        invariant are_trees(links, leaders, parents, depths)
        invariant every earlier in 0..=leader { leaders[earlier] != unreached }
        invariant every other in waiting + [member] {
          0 <= other < count and leaders[other] == leader
        }

        invariant every other in neighbors[member][..at] { leaders[other] == leader }

        if leaders[neighbor] != unreached { continue }
        leaders[neighbor] = leader
        parents[neighbor] = member
        depths[neighbor] = depths[member] + 1
        waiting.push(neighbor)
      }
    }
  }

  Groups { leaders, parents, depths }
}

// Everything that the search has reached is connected to its leader.
spec fn is_truthful(count: Int, links: [Link], leaders: [Int]) -> Bool {
  leaders.size == count and every member, leader in leaders {
    leader == unreached
      or (are_connected(count, links, member, leader)
        and leader <= member
        and leaders[leader] == leader)
  }
}

// Each member that the search has reached is a leader, or is one link deeper than its parent.
pub spec fn are_trees(links: [Link], leaders: [Int], parents: [Int], depths: [Int]) -> Bool {
  parents.size == leaders.size == depths.size and every member, parent in parents {
    if leaders[member] == unreached or leaders[member] == member {
      parent == unreached and depths[member] == 0
    } else {
      0 <= parent < parents.size
        and leaders[parent] == leaders[member]
        and depths[member] == depths[parent] + 1 > 0
        and (links.has(Link { a: member, b: parent }) or links.has(Link { a: parent, b: member }))
    }
  }
}

// A link's ends have the same leader, unless the search is yet to go from one to the other.
spec fn has_spread(links: [Link], leaders: [Int], waiting: [Int]) -> Bool {
  are_among(leaders.size, links) and every link in links {
    leaders[link.a] == leaders[link.b]
      or (waiting.has(link.a) and leaders[link.b] == unreached)
      or (waiting.has(link.b) and leaders[link.a] == unreached)
  }
}

fn neighbors_of(count: Size, links: [Link]) -> List<List<Int>> {
  proved require are_among(count, links)
  claim result.size == count
  claim every link in links { result[link.a].has(link.b) and result[link.b].has(link.a) }
  claim every a, others in result {
    every b in others { links.has(Link { a, b }) or links.has(Link { a: b, b: a }) }
  }

  var neighbors = List.filled(count, List<Int>())
  for link in links {
    neighbors[link.a].push(link.b)
    neighbors[link.b].push(link.a)
  }

  neighbors
}

// Lists each group's members. Nothing is left out, and no group is listed twice.
pub fn list_groups(count: Size, links: [Link]) -> List<List<Int>> {
  require links.all(link => 0 <= link.a < count and 0 <= link.b < count)
  claim every member in 0..count {
    any group in result { group.has(member) }
  }

  claim every group in result { not group.is_empty() and is_rising(group) }
  claim every i, group in result {
    every j, other in result {
      every a in group {
        every b in other { are_connected(count, links, a, b) == (i == j) }
      }
    }
  }

  leaders = Groups(count, links).leaders
  var members = Map<Int, List<Int>>()
  for member, leader in leaders {
    invariant every key, group in members {
      not group.is_empty()
        and is_rising(group)
        and every other in group { 0 <= other < member and leaders[other] == key }
    }

    invariant every earlier in 0..member {
      members.get(leaders[earlier]) is some(group) and group.has(earlier)
    }

    members.get_or_insert(leader, []).push(member)
  }

  members.values()
}

pub spec fn is_rising(members: [Int]) -> Bool {
  every i in 1..members.size { members[i - 1] < members[i] }
}
