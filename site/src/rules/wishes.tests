import ./helpers { cooked, with_openings }
import ./orders { Order }

fn met_by(sweet: Sweet) -> List<Wish> { Wish.all.filter(wish => wish.is_met_by(sweet)) }

fn met(areas: [Int], too_small: [Int] = []) -> List<Wish> {
  met_by(with_openings(areas, too_small))
}

test "each wish is met up to its limits, and no further" {
  expect met([200, 200], List.filled(5, 60)) == []
  expect met(List.filled(5, 150), List.filled(5, 60)) == [:twist]
  expect met(List.filled(6, 150) + [2999]) == [:lace]
  expect met(List.filled(6, 150) + [151]) == []
  expect met([400, 400, 400, 100]) == [:twist, :dripper]
  expect met([400, 400, 399, 601]) == [:twist]
  expect met([601, 601, 601, 3000]) == [:hoop, :wheel]
  expect met([601, 601, 601, 600]) == []
  expect met(List.filled(10, 500)) == [:dripper, :feast]
  expect met(List.filled(9, 500) + [499]) == [:dripper]
  expect met([]) == []
}

test "an opening that's too small counts for no wish and against none, whatever its area" {
  expect met([], [3000, 700, 700, 700, 500, 500, 500]) == []
  expect met(List.filled(6, 100), [200]) == [:lace]
}

test "the cook's first coils meet no wish, and his extra syrup meets two" {
  expect met_by(cooked(Order.first_coils.strokes(), 20)) == []
  expect met_by(cooked(Order.syrup_lover.strokes(), 20)) == [:dripper, :feast]
}

test "each recipe makes its wish, quickly enough to set before it burns" {
  wish = Wish.all[each(0..Wish.all.size)]
  expect wish.is_met_by(cooked([wish.recipe()], 12))
}

expect Wish.all.map(wish => wish.price) == [5, 10, 15, 20, 25, 40]
