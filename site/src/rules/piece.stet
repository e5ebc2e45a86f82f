// What comes out of the oil when the tongs lift one spot.
import ./groups { Groups, Link }
import ./pan { Crossing, Pan, Stretch, are_whole_strands }
import ./vector { Vector }

// How far from the batter's edge the tongs can be, in millimeters, and still catch it.
const reach = 14.0

// `includes` has a flag for each stretch in the pan.
pub data Piece { includes: List<Bool> }

// The stretch that the tongs would take. Where one lies on another, that's the upper one.
pub fn stretch_at(pan: Pan, spot: Vector) -> Int? {
  claim (result is not none) == any stretch in pan.stretches { gap_to(stretch, spot) <= 14.0 }
  claim if result is some(index) { is_nearest(pan.stretches, spot, index) }

  var nearest: Int? = none, least_gap = reach
  for index, stretch in pan.stretches {
    invariant if nearest is some(best) {
      is_nearest(pan.stretches[..index], spot, best)
        and identical(least_gap, gap_to(pan.stretches[best], spot))
    } else {
      identical(least_gap, reach)
        and not any other in pan.stretches[..index] { gap_to(other, spot) <= reach }
    }

    gap = gap_to(stretch, spot)
    if gap <= least_gap {
      nearest = index
      least_gap = gap
    }
  }

  nearest
}

// How far the spot is from the batter's edge, or 0 if it's on the batter.
fn gap_to(stretch: Stretch, spot: Vector) -> F64 {
  max(stretch.segment.distance_to(spot) - stretch.batter.width / 2.0, 0.0)
}

// It's within 14 mm, nothing is nearer, and nothing that was laid later is as near.
spec fn is_nearest(stretches: [Stretch], spot: Vector, index: Int) -> Bool {
  stretch = stretches.get(index) else return false
  gap = gap_to(stretch, spot)
  gap <= 14.0 and every i, other in stretches {
    not (gap_to(other, spot) < gap or (i > index and gap_to(other, spot) <= gap))
  }
}

pub fn Piece.new(pan: Pan, gripped: Int) -> Piece {
  require 0 <= gripped < pan.stretches.size
  claim result.includes.size == pan.stretches.size

  // Lifting takes exactly the batter that's connected to the spot.
  claim every index, is_lifted in result.includes { is_lifted == is_attached(pan, index, gripped) }

  // So the spot itself comes up, and no strand or joint is torn.
  claim result.includes[gripped]
  claim every joint in pan.joints { result.includes[joint.under] == result.includes[joint.over] }
  claim every i in 1..pan.stretches.size {
    if pan.stretches[i].continues { result.includes[i] == result.includes[i - 1] }
  }

  links = bonds(pan)
  leaders = Groups(pan.stretches.size, links).leaders
  prove every plates: List<Int> {
    if tears_nothing(pan, plates) { groups.breaks_no_link(plates, links) }
  }

  Piece { includes: leaders.map(leader => leader == leaders[gripped]) }
}

// Two stretches are attached if they can't be put on different plates without tearing something.
pub spec fn is_attached(pan: Pan, a: Int, b: Int) -> Bool {
  0 <= a < pan.stretches.size and 0 <= b < pan.stretches.size and every plates: List<Int> {
    if tears_nothing(pan, plates) { plates[a] == plates[b] }
  }
}

// Whether every strand and joint stays whole if each stretch is put on the plate with its number.
spec fn tears_nothing(pan: Pan, plates: [Int]) -> Bool {
  plates.size == pan.stretches.size
    and (every joint in pan.joints { plates[joint.under] == plates[joint.over] })
    and (every i in 1..plates.size {
      if pan.stretches[i].continues { plates[i - 1] == plates[i] }
    })
}

// All that holds one stretch to another.
fn bonds(pan: Pan) -> List<Link> {
  claim groups.are_among(pan.stretches.size, result)
  claim every joint in pan.joints { result.has(Link { a: joint.under, b: joint.over }) }
  claim every i in 1..pan.stretches.size {
    if pan.stretches[i].continues { result.has(Link { a: i - 1, b: i }) }
  }

  claim every link in result {
    pan.joints.has(Crossing { under: link.a, over: link.b })
      or (link.a == link.b - 1 and pan.stretches[link.b].continues)
  }

  var links = pan.joints.map(joint => Link { a: joint.under, b: joint.over })
  for i in 1..pan.stretches.size {
    if pan.stretches[i].continues { links.push(Link { a: i - 1, b: i }) }
  }

  links
}

// Whether it has a flag for each of the pan's stretches, and takes whole strands.
pub spec fn Piece.is_whole(self, pan: Pan) -> Bool {
  @includes.size == pan.stretches.size and every i in 1..pan.stretches.size {
    if pan.stretches[i].continues { @includes[i] == @includes[i - 1] }
  }
}

pub fn Piece.has_both(self, crossing: Crossing) -> Bool {
  @includes[crossing.under] and @includes[crossing.over]
}

pub fn Piece.stretches(self, pan: Pan) -> List<Stretch> { @select(pan, true) }

pub fn Piece.left_behind(self, pan: Pan) -> List<Stretch> { @select(pan, false) }

// Where the stretches that are left behind are in the pan.
pub fn Piece.positions_left(self, pan: Pan) -> List<Int> {
  proved require @is_whole(pan)
  claim result == range_list(0, pan.stretches.size).filter(i => not @includes[i])
  claim are_whole_strands(pan.stretches, result)

  var left = List<Int>()
  for index in 0..pan.stretches.size {
    invariant left == range_list(0, index).filter(i => not @includes[i])
    invariant are_whole_strands(pan.stretches, left) and every i in left { i < index }

    if not @includes[index] { left.push(index) }
  }

  left
}

fn Piece.select(self, pan: Pan, is_included: Bool) -> List<Stretch> {
  claim @includes.size < pan.stretches.size
    or identical(
      result,
      range_list(0, pan.stretches.size)
        .filter(i => @includes[i] == is_included)
        .map(i => pan.stretches[i]),
    )

  var selected = List<Stretch>()
  for index, stretch in pan.stretches {
    if @includes[index] == is_included { selected.push(stretch) }
  }

  selected
}

// How many separate pieces the pan holds.
pub fn count_pieces(pan: Pan) -> Int {
  claim result == range_list(0, pan.stretches.size).count(index => begins_a_piece(pan, index))
  claim (result == 0) == pan.stretches.is_empty()
  claim (result <= 1) == every index in 0..pan.stretches.size { is_attached(pan, index, 0) }

  links = bonds(pan)
  leaders = Groups(pan.stretches.size, links).leaders
  prove every plates: List<Int> {
    if tears_nothing(pan, plates) { groups.breaks_no_link(plates, links) }
  }

  prove tears_nothing(pan, leaders)

  var count = 0
  for index, leader in leaders {
    invariant count == range_list(0, index).count(i => begins_a_piece(pan, i))

    invariant (count == 0) == (index == 0)
      and (count <= 1) == every i in 0..index { leaders[i] == 0 }

    prove is_attached(pan, index, leader)
    if leader == index { count += 1 }
  }

  prove every index, leader in leaders { is_attached(pan, index, 0) == (leader == 0) }
  count
}

// Each piece has just one stretch that's attached to no earlier one.
pub spec fn begins_a_piece(pan: Pan, index: Int) -> Bool {
  every earlier in 0..index { not is_attached(pan, index, earlier) }
}
