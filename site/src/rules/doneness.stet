// How well a piece has fried. Only the stall asks, so nothing burns anywhere else.
import ./pan { Stretch, soft_time }

// In milliseconds after batter lands.
pub const darkening_time = 15_000
pub const burning_time = 20_000

pub type Doneness = raw | ready | burnt

// `now` is on the pan's clock.
pub fn doneness_of(piece: [Stretch], now: Int) -> Doneness {
  claim (result == :burnt) == any stretch in piece { now - stretch.laid_at >= 20_000 }
  claim (result == :ready) == every stretch in piece { 5000 <= now - stretch.laid_at < 20_000 }

  if piece.any(stretch => now - stretch.laid_at >= burning_time) {
    :burnt
  } else if piece.any(stretch => now - stretch.laid_at < soft_time) {
    :raw
  } else {
    :ready
  }
}
