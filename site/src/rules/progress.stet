// The best that the player has done.
import json { Json }
import ./goals { Stars }
import ./orders { Order }

// Stars are kept by the order's name, and `most_syrup` is in cubic millimeters.
pub data Progress { stars: Map<Text, Stars> = Map(), most_syrup: Size = 0 }
Progress is Json

pub fn Progress.stars_for(self, order: Order) -> Stars { @stars.get(order.name) else 0 }

pub fn Progress.record(edit self, order: Order, stars: Stars, syrup: Int) {
  claim @stars_for(order) == max(stars, old @stars_for(order))
  claim every other: Order {
    other == order or @stars_for(other) == (old self).stars_for(other)
  }

  claim @most_syrup == max(syrup, old @most_syrup)

  // A poor sweet never costs the player anything that they'd earned.
  claim every other: Order { @stars_for(other) >= (old self).stars_for(other) }
  claim @most_syrup >= old @most_syrup

  @stars[order.name] = max(stars, @stars_for(order))
  @most_syrup = max(@most_syrup, syrup)
}

pub fn Progress.total(self) -> Int { Order.all.sum(order => @stars_for(order)) }

// The first order that has no star yet. The free pan never has one.
pub fn Progress.next_order(self) -> Order {
  claim result == :free_pan or @stars_for(result) == 0
  claim every earlier: Order {
    if Int(earlier) < Int(result) { @stars_for(earlier) > 0 }
  }

  Order.all.first_where(order => @stars_for(order) == 0) else :free_pan
}

// The most rupees that a finished day at the stall has taken, or none before the first.
pub data BestDay { takings: Size? = none }
BestDay is Json

pub fn BestDay.record(edit self, takings: Size) {
  claim @takings == if old @takings is some(best) and best > takings { best } else { takings }

  @takings = max(takings, @takings else 0)
}

test "only the best is kept" {
  var progress = Progress {}
  progress.record(:first_coils, 2, 900)
  progress.record(:first_coils, 1, 500)
  progress.record(:river, 3, 0)
  expect progress.total() == 5 and progress.most_syrup == 900
  expect progress.next_order() == :sugar_stick
}
