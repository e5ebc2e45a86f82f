// Checks openings against a slow model, on lattices of straight sticks with some crossings joined
// and some loose. The model floods the lattice's cells, and shares no code with the real search.
import graph { reachable }
import random
import ./helpers { pipe }
import ./openings { openings_in }
import ./pan { Pan }
import ./piece { Piece }

// Where the rows and the columns are. The gaps differ, so that cells have different areas.
const lines: List<Int> = [0, 10, 30, 60, 100]

// A stick covers the crossing lines from `first` to `last`, and sticks out a little at each end.
data Stick { is_row: Bool, line: Int, first: Int, last: Int, laid_at: Int }

// A place on a stick, as the stick's position in the list and the line that crosses there.
data Knot { stick: Int, line: Int }

fn random_sticks(seed: u32) -> List<Stick> {
  var rng = random.new(seed), sticks = List<Stick>(), now = 0
  var order = List.filled_by(2 * lines.size, i => i)
  rng.shuffle(edit order)
  for i in order {
    now += rng.below(2200)
    (first, last) = (rng.below(2), lines.size - 1 - rng.below(2))
    sticks.push(Stick { is_row: i % 2 == 0, line: i / 2, first, last, laid_at: now })
  }

  sticks
}

fn pan_of(sticks: [Stick]) -> Pan {
  var pan = Pan()
  for stick in sticks {
    pan.fry(stick.laid_at - pan.now)
    ends = [lines[stick.first] - 4, lines[stick.last] + 4]
    pipe(edit pan, ends.map(end => if stick.is_row {
      (end, lines[stick.line])
    } else {
      (lines[stick.line], end)
    }))
  }

  pan
}

fn neighbors(sticks: [Stick], knot: Knot) -> List<Knot> {
  own = sticks[knot.stick]
  var found = [knot.line - 1, knot.line + 1]
    .filter(line => own.first <= line <= own.last)
    .map(line => Knot { ..knot, line })
  for stick, other in sticks {
    crosses = other.is_row != own.is_row
      and other.line == knot.line
      and other.first <= own.line <= other.last
    if crosses and (other.laid_at - own.laid_at).abs() < 5000 {
      found.push(Knot { stick, line: own.line })
    }
  }

  found
}

// Whether a lifted cycle runs along this line, from one crossing line to the next.
fn is_wall(sticks: [Stick], lifted: Set<Knot>, is_row: Bool, line: Int, from: Int) -> Bool {
  stick =
    sticks.find_where(stick => stick.is_row == is_row and stick.line == line) else return false
  (a, b) = (Knot { stick, line: from }, Knot { stick, line: from + 1 })
  lifted.has(a)
    and lifted.has(b)
    and reachable([a], knot => neighbors(sticks, knot).filter(next => knot != a or next != b))
      .has(b)
}

// A cell is named by the lines at its low corner. Those beyond the lines are the outside.
fn flood(sticks: [Stick], lifted: Set<Knot>, start: (Int, Int)) -> Set<(Int, Int)> {
  reachable([start], ((x, y)) => {
    var next = List<(Int, Int)>()
    if x >= 0 and not is_wall(sticks, lifted, false, x, y) { next.push((x - 1, y)) }
    if x < 4 and not is_wall(sticks, lifted, false, x + 1, y) { next.push((x + 1, y)) }
    if y >= 0 and not is_wall(sticks, lifted, true, y, x) { next.push((x, y - 1)) }
    if y < 4 and not is_wall(sticks, lifted, true, y + 1, x) { next.push((x, y + 1)) }
    next
  })
}

fn model_areas(sticks: [Stick], gripped: Int) -> List<Int> {
  lifted = reachable([Knot { stick: gripped, line: 2 }], knot => neighbors(sticks, knot))
  var seen = flood(sticks, lifted, (-1, -1)), areas = List<Int>()
  for x in 0..4 {
    for y in 0..4 {
      if seen.has((x, y)) { continue }
      var area = 0
      for (column, row) in flood(sticks, lifted, (x, y)) {
        seen.add((column, row))
        area += (lines[column + 1] - lines[column]) * (lines[row + 1] - lines[row])
      }

      areas.push(area)
    }
  }

  areas
}

test "a lattice's openings agree with a flood of its cells" (seed: u32) {
  sticks = random_sticks(seed)
  pan = pan_of(sticks)
  gripped = Int(seed) % sticks.size
  found = openings_in(pan, Piece(pan, gripped)).map(opening => opening.area)
  expect found.sorted() == model_areas(sticks, gripped).sorted()
}
