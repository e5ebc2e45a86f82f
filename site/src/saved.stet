// What the browser remembers between visits.
import storage
import ./rules/progress { Progress }
import ./rules/round { Round }

live slot = storage.slot("progress", Progress {})

pub live best = @slot.value

pub fn record(round: Round) {
  // Only a sweet that the player has lifted is recorded, and never the cook's.
  proved require round.phase is :lifted(_) and not round.is_cooks()

  (order, score) = (round.order, round.score)
  @slot.change(it => it.record(order, score.stars, score.syrup))
}
