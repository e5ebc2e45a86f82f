// What the browser remembers between visits.
import storage
import ./rules/goals { Stars }
import ./rules/orders { Order }
import ./rules/progress { Progress }

live slot = storage.slot("progress", Progress {})

pub live best = @slot.value

pub fn record(order: Order, stars: Stars, syrup: Int) {
  @slot.change(it => it.record(order, stars, syrup))
}
