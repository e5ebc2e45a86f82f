import ./goals { Goal, percent_followed, stars_for }
import ./helpers { cooked }
import ./openings { Kind }
import ./orders { Order, goals_of }
import ./sweet { Sweet, lift }

fn stars(order: Order, strokes: [Stroke]) -> Int {
  sweet = cooked(strokes, order.batter)
  goals = goals_of(order) else panic("that order has no goals")
  stars_for(percent_followed(order.strokes(), sweet), goals, sweet)
}

test "every order can be made for three stars with its own batter" {
  order = Order.all[each(0..9)]
  expect stars(order, order.strokes()) == 3
}

test "an order that's piped at the wrong speed earns nothing" {
  order = each(Order.first_coils, Order.sugar_stick)
  expect stars(order, order.strokes().map(stroke => Stroke { ..stroke, fall: :waves })) == 0
}

test "the extra syrup needs the spout raised, but not all the way" {
  height = each(40.0, 100.0)
  order = Order.syrup_lover
  expect stars(order, order.strokes().map(stroke => Stroke { ..stroke, height })) < 3
}

// How many openings are too small, hold syrup, and are too wide.
fn tallies(sweet: Sweet) -> List<Int> { Kind.all.map(kind => sweet.count(kind)) }

fn made(order: Order) -> Sweet { cooked(order.strokes(), order.batter) }

test "the cook's sweets have the openings that show" {
  expect tallies(made(:classic)) == [0, 0, 4]
  expect tallies(made(:first_coils)) == [3, 12, 0] and made(:first_coils).syrup() / 100 == 118
  expect tallies(made(:syrup_lover)) == [0, 11, 0]
}

test "the knot where a spiral began doesn't stand in for the stroke that ties it" {
  spiral = Order.classic.strokes()[0]
  var stove = Stove { spout: Spout { height: spiral.height }, batter_left: 12_000 }
  for _ in 0..400 / tick {
    stove.advance(Hand { aim: spiral.path[0], is_pouring: true })
  }

  for pose in follow(spiral) { stove.advance(pose.hand) }
  stove.cut_thread()
  sweet = lift(stove.pan, spiral.path[0]) else panic("the spiral is there")
  expect sweet.joints.size >= 2 and not Goal.openings(2).is_met_by(sweet)
}

test "no flick changes the cook's sweets" {
  pans = Order.all[..9].map(order => piped(order.strokes(), order.batter).pan)
  expect pans.map(pan => pan.stretches.size) == [362, 76, 147, 182, 432, 343, 262, 390, 916]
  expect pans.map(pan => pan.joints.size) == [18, 0, 0, 1, 11, 5, 9, 22, 60]
}
