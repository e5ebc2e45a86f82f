// What the browser remembers between visits.
import storage
import ./rules/attempt { Attempt }
import ./rules/day { Day }
import ./rules/progress { BestDay, Progress }

live slot = storage.slot("progress", Progress {})

pub live best = @slot.value

// This has its own slot, so that the stall never writes to the one that has the stars.
live day_slot = storage.slot("best_day", BestDay {})

pub live best_day = @day_slot.value.takings

pub fn record(attempt: Attempt) {
  // Only a sweet that the player has lifted is recorded, and never the cook's.
  proved require attempt.round.phase is :lifted(_) and not attempt.round.is_cooks()

  (order, score) = (attempt.order, attempt.score)
  @slot.change(it => it.record(order, score.stars, score.syrup))
}

pub fn record_day(day: Day) {
  // A day that's abandoned is never recorded.
  proved require day.is_closed()

  takings = day.takings()
  @day_slot.change(it => it.record(takings))
}
