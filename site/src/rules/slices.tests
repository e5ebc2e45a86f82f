// Checks whole sweets against a slow model, on batter of any shape, with crossings that joined and
// crossings that came too late. The model works from the stretches alone. It finds each cycle by
// snipping, and each opening by cutting the pan into slices and flooding them, so it never walks
// round a gap as the real search does.
import graph { reachable }
import math { tau }
import random
import ./geometry { Point }
import ./helpers { Scrawl, scribble }
import ./openings { closed_gaps }
import ./pan { Batter, Pan, Stretch }
import ./piece { Piece, stretch_at }
import ./spout { Spout }
import ./stove { Hand, Stove }
import ./sweet { Sweet, lift }
import ./vector { Vector }

// The model turns the pan by this angle, so that no batter runs along a slice.
const tilt = 0.3719

// A place on a stretch. Knots that hold together have the same name.
data Knot { name: Int, share: F64, place: Vector }

// The batter between one knot and the next.
data Bit { stretch: Int, from: Knot, to: Knot }

// The part of a slice that's between two walls, as its height at each of the slice's edges.
data Cell {
  slice: Int,
  edges: (F64, F64),
  left: (F64, F64),
  right: (F64, F64),
  middle: Vector,
  area: F64,
}

// `inside` is a place that's well within it.
data Room { area: F64, inside: Vector, cells: List<Cell> }

data Model {
  lifted: Set<Int>,
  joints: Int,
  late: List<(Int, Int)>,
  walls: List<Bit>,
  rooms: List<Room>,
}

fn turned(place: Vector, angle: F64) -> Vector {
  Vector {
    x: place.x * angle.cos() - place.y * angle.sin(),
    y: place.x * angle.sin() + place.y * angle.cos(),
  }
}

// How far along each of two stretches they cross, by Cramer's rule.
fn shares(one: Stretch, other: Stretch) -> (F64, F64)? {
  (a, b, c, d) = (one.segment.from, one.segment.to, other.segment.from, other.segment.to)
  whole = F64((b.x - a.x) * (d.y - c.y) - (b.y - a.y) * (d.x - c.x))
  t = F64((c.x - a.x) * (d.y - c.y) - (c.y - a.y) * (d.x - c.x)) / whole
  u = F64((c.x - a.x) * (b.y - a.y) - (c.y - a.y) * (b.x - a.x)) / whole
  if 0.0 < t < 1.0 and 0.0 < u < 1.0 { (t, u) } else { none }
}

fn model_of(stretches: [Stretch], gripped: Int) -> Model {
  var knots = List<List<Knot>>(), names = 2 * stretches.size
  var joints = List<Int>(), late = List<(Int, Int)>()
  for i, stretch in stretches {
    (from, to) =
      (turned(stretch.segment.from.place(), tilt), turned(stretch.segment.to.place(), tilt))
    knots.push([
      Knot { name: if stretch.continues { 2 * i - 1 } else { 2 * i }, share: 0.0, place: from },
      Knot { name: 2 * i + 1, share: 1.0, place: to },
    ])
    for j, earlier in stretches[..i] {
      (t, u) = shares(stretch, earlier) else continue
      place = from.toward(to, t)
      is_joined = stretch.laid_at - earlier.laid_at < 5000
      if is_joined { joints.push(i) } else { late.push((j, i)) }
      knots[i].push(Knot { name: names, share: t, place })
      knots[j].push(Knot { name: if is_joined { names } else { names + 1 }, share: u, place })
      names += 2
    }
  }

  var bits = List<Bit>()
  for stretch, edit along in knots {
    along.sort_with((a, b) => a.share < b.share)
    for i in 1..along.size { bits.push(Bit { stretch, from: along[i - 1], to: along[i] }) }
  }

  var bits_at = List.filled(names, List<Int>())
  for i, bit in bits {
    bits_at[bit.from.name].push(i)
    bits_at[bit.to.name].push(i)
  }

  held = held_by(bits, bits_at, 2 * gripped + 1, -1)
  var lifted = Set<Int>(), walls = List<Bit>()
  for i, bit in bits {
    if not held.has(bit.from.name) { continue }
    lifted.add(bit.stretch)
    if held_by(bits, bits_at, bit.from.name, i).has(bit.to.name) { walls.push(bit) }
  }

  Model {
    joints: joints.count(stretch => lifted.has(stretch)),
    late: late.filter(((a, b)) => lifted.has(a) or lifted.has(b)),
    rooms: rooms_in(cells_between(walls)),
    lifted,
    walls,
  }
}

// The knots that come up with this one, once a bit has been snipped.
fn held_by(bits: [Bit], bits_at: [List<Int>], start: Int, snipped: Int) -> Set<Int> {
  reachable([start], name => {
    bits_at[name].filter(i => i != snipped).map(i => bits[i].from.name + bits[i].to.name - name)
  })
}

fn height_at(wall: Bit, x: F64) -> F64 {
  (from, to) = (wall.from.place, wall.to.place)
  if x == to.x { to.y } else { from.y + (to.y - from.y) * (x - from.x) / (to.x - from.x) }
}

// There's a cut at each end of every wall, so within a slice, walls neither end nor cross. The
// first cell is outside all of them.
fn cells_between(walls: [Bit]) -> List<Cell> {
  var cuts = walls.flat_map(wall => [wall.from.place.x, wall.to.place.x]) + [-999.0, 999.0]
  cuts.sort_with((a, b) => a < b)
  var cells = List<Cell>(), slice = 0
  for i in 1..cuts.size {
    (left, right) = (cuts[i - 1], cuts[i])
    if left == right { continue }
    var floors = walls
      .filter(wall => (wall.from.place.x <= left) != (wall.to.place.x <= left))
      .map(wall => (height_at(wall, left), height_at(wall, right)))
    floors.extend([(-999.0, -999.0), (999.0, 999.0)])
    floors.sort_with((a, b) => a.0 + a.1 < b.0 + b.1)
    for j in 1..floors.size {
      (low, high) = (floors[j - 1], floors[j])
      cells.push(Cell {
        slice,
        edges: (left, right),
        left: (low.0, high.0),
        right: (low.1, high.1),
        middle: Vector { x: (left + right) / 2.0, y: (low.0 + low.1 + high.0 + high.1) / 4.0 },
        area: (right - left) * (high.0 - low.0 + high.1 - low.1) / 2.0,
      })
    }

    slice += 1
  }

  cells
}

fn rooms_in(cells: [Cell]) -> List<Room> {
  var doors = List.filled(cells.size, List<Int>())
  for i, cell in cells {
    for j in i + 1..cells.size {
      if cells[j].slice > cell.slice + 1 { break }
      (a, b) = (cell.right, cells[j].left)
      if cells[j].slice > cell.slice and max(a.0, b.0) < min(a.1, b.1) {
        doors[i].push(j)
        doors[j].push(i)
      }
    }
  }

  var seen = reachable([0], i => doors[i]), rooms = List<Room>()
  for start in 0..cells.size {
    if seen.has(start) { continue }
    var area = 0.0, largest = start, own = List<Cell>()
    for i in reachable([start], i => doors[i]) {
      seen.add(i)
      own.push(cells[i])
      area += cells[i].area
      if cells[i].area > cells[largest].area { largest = i }
    }

    rooms.push(Room { area, inside: turned(cells[largest].middle, -tilt), cells: own })
  }

  rooms.sort_with((a, b) => a.area < b.area)
  rooms
}

fn distance_to(wall: Bit, place: Vector) -> F64 {
  (from, to) = (wall.from.place, wall.to.place)
  if (place - from).dot(to - from) <= 0.0 { return place.distance_to(from) }
  if (place - to).dot(from - to) <= 0.0 { return place.distance_to(to) }
  (to - from).cross(place - from).abs() / from.distance_to(to)
}

// Tries centers all over the room, a twentieth of a millimeter apart, and skips only those that are
// too near a wall that it has measured. So it finds any circle that fits with 0.1 mm to spare.
fn holds_circle(room: Room, walls: [Bit], diameter: F64) -> Bool {
  step = 0.05
  for cell in room.cells {
    var column = (cell.edges.0 / step).ceil()
    while column * step < cell.edges.1 {
      share = (column * step - cell.edges.0) / (cell.edges.1 - cell.edges.0)
      top = cell.left.1 + (cell.right.1 - cell.left.1) * share - diameter / 2.0
      var y = cell.left.0 + (cell.right.0 - cell.left.0) * share + diameter / 2.0
      while y <= top {
        center = Vector { x: column * step, y }
        wall =
          walls.first_where(wall => distance_to(wall, center) < diameter / 2.0) else return true
        y += max(diameter / 2.0 - distance_to(wall, center), step)
      }

      column += 1.0
    }
  }

  false
}

// Lifts from the end of a stretch, and returns the model that the sweet agreed with.
fn compare(pan: Pan, choice: Int) -> Model {
  spot = pan.stretches[choice % pan.stretches.size].segment.to.place()
  sweet = lift(pan, spot) else panic("there's batter at the spot")
  gripped = stretch_at(pan, spot) else panic("the tongs held something")
  model = model_of(pan.stretches, gripped)
  expect sweet.stretches.size == model.lifted.size
  expect sweet.joints.size == model.joints and sweet.late_crossings == model.late.size

  areas = closed_gaps(pan, Piece(pan, gripped)).map(gap => gap.area).sorted()
  expect areas.size == model.rooms.size
  var openings_found = 0
  for i, room in model.rooms {
    expect room.area.is_near(F64(areas[i]), 0.501)

    // Syrup is drawn, and a size is shown, by an opening's outlines.
    if room.area < 1.0 { continue }
    around = sweet.openings.filter(opening => opening.contains(room.inside))
    if around.is_empty() {
      expect not holds_circle(room, model.walls, 4.1)
      continue
    }

    expect around.size == 1 and room.area.is_near(F64(around[0].area), 0.501)
    across = F64(around[0].across)
    expect across >= 4.0 and holds_circle(room, model.walls, across - 0.1)
    expect not holds_circle(room, model.walls, across + 1.1)
    openings_found += 1
  }

  expect openings_found == sweet.openings.size
  model
}

// A thread that coils round a wandering center. A turn takes a second or two, but now and then the
// thread waits until all of it has set, or breaks.
fn random_coils(seed: u32) -> Pan {
  var rng = random.new(seed), pan = Pan()
  var center = Vector {}, heading = 0.0, angle = 0.0, foot = Point { x: 0, y: 0 }
  for step in 0..20 + rng.below(40) {
    heading += rng.float() - 0.4
    center += Vector.polar(4.0 * rng.float(), heading)
    angle += tau * (0.1 + 0.1 * rng.float())
    next = Point.nearest(center + Vector.polar(10.0 + 8.0 * rng.float(), angle))
    if step == 0 or rng.chance(0.03) {
      expect pan.begin_strand(foot, next, Batter {})
    } else {
      expect pan.extend_strand(next, Batter {})
    }

    foot = next
    pan.fry(if rng.chance(0.07) { 5000 } else { rng.below(500) })
  }

  pan
}

test "a coiled thread's sweet agrees with the model" (seed: u32, choice: u8) {
  set_time_limit(2m)
  _ = compare(random_coils(seed), choice)
}

test "those coils have both cycles and late crossings of their own" {
  set_time_limit(2m)
  models = List.filled_by(20, seed => compare(random_coils(u32(seed)), seed))
  expect models.count(
    model => model.rooms.size >= 3
      and model.late.count(((a, b)) => model.lifted.has(a) and model.lifted.has(b)) >= 3
  ) >= 10
}

test "a scribble's sweet agrees with the model" (scrawls: List<Scrawl>, choice: u8) {
  set_time_limit(2m)
  pan = scribble(scrawls)
  if not pan.stretches.is_empty() { _ = compare(pan, choice) }
}

test "a real thread that comes round over its own set coils agrees with the model" {
  set_time_limit(2m)
  (height, radius) = each((25.0, 40.0), (60.0, 55.0))
  var stove = Stove { spout: Spout { height }, batter_left: 8000 }
  for i in 0..2000 {
    stove.advance(Hand { aim: Vector.polar(radius, tau * F64(i) / 1400.0), is_pouring: true })
  }

  model = compare(stove.pan, 0)
  expect model.lifted.size == stove.pan.stretches.size
  expect model.late.size >= 10 and model.rooms.size >= 10
}
