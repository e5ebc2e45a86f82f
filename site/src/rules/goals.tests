import ./helpers { at, ladder, pipe }
import ./pan { Pan }
import ./pattern { through }
import ./sweet { lift }

test "each goal is met up to its limit, and no further" {
  met: List<Goal> = [:openings(3), :pockets(2), :syrup(2), :window(8)]
  missed: List<Goal> = [
    :openings(4), :pockets(3), :syrup(3), :window(9), :one_piece, :no_openings, :no_windows,
  ]
  expect met.all(goal => goal.is_met_by(ladder()))
  expect not missed.any(goal => goal.is_met_by(ladder()))
}

test "an opening that's too small counts for no goal and against none, whatever its area" {
  var pan = Pan()
  pipe(edit pan, [(-5, 0), (100, 0), (100, 7), (0, 7), (0, -5)])
  slot = lift(pan, at(0, 0)) else panic("the slot is there")
  expect slot.openings.map(opening => opening.area) == [700] and slot.widest_opening() == 0
  met: List<Goal> = [:no_openings, :no_windows]
  missed: List<Goal> = [:openings(1), :pockets(1), :syrup(1), :window(1)]
  expect met.all(goal => goal.is_met_by(slot)) and not missed.any(goal => goal.is_met_by(slot))
}

test "batter that's left in the oil doesn't follow the pattern" {
  strokes = [0, 80].map(y => Stroke { path: through([(0, y), (80, y)]), fall: :line, height: 10.0 })
  expect percent_followed(strokes, ladder()) == 50
}

test "goals only earn stars once the pattern is followed" {
  expect stars_for(69, [:pockets(1), :pockets(2)], ladder()) == 0
  expect stars_for(70, [:one_piece, :pockets(3)], ladder()) == 1
  expect stars_for(70, [:one_piece, :pockets(2)], ladder()) == 2
  expect stars_for(70, [:pockets(1), :pockets(2)], ladder()) == 3
}
