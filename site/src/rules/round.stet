// One pan, from the first drop to the lift. A fresh pan is a new round, so the claims here hold
// whatever a handler does with one.
import ./cook { Cook, spot_to_lift }
import ./pan { Stretch, has_same_batter }
import ./stove { Hand, Stove, only_adds_batter, stays_idle, tick }
import ./sweet { Sweet, batter_at, is_lifted_from, lift, time_moves_no_batter }
import ./vector { Vector }

// While choosing, `chosen` is the batter that the tongs would lift from where they are.
pub type Phase = piping | choosing(chosen: List<Stretch>) | lifted(sweet: Sweet)

// What the player can do that takes no time, and lifts nothing.
pub type Move = set_height(F64) | cut_thread | take_tongs(Vector) | move_tongs(Vector) | keep_piping

// A round that has a cook is his demonstration, and any other is the player's.
pub type Round {
  pub readonly stove: Stove,
  pub readonly phase: Phase = :piping,
  pub readonly tongs: Vector = Vector {},
  cook: Cook?,
}
  // What glows is the batter that's attached to the spot.
  claim if @phase is :choosing(chosen) { identical(chosen, batter_at(@stove.pan, @tongs)) }
  claim @phase is :piping or @stove.flow is :stopped
  claim if @cook is some(cook) {
    @phase is :piping or (@phase is :lifted(_) and cook.is_finished())
  }
  // A round stays whose it was.
  claim every method { @is_cooks() == (old self).is_cooks() }
  // Batter stays where it fell, and none falls once the tongs are out.
  claim every method { only_adds_batter(old @stove, @stove) }
  claim every method {
    old @phase is :piping or has_same_batter(old @stove.pan, @stove.pan)
  }
  // A lifted sweet never changes.
  claim every method {
    if old @phase is :lifted(_) { identical(@phase, old @phase) }
  }

// It goes on from the stove as it is.
pub fn Round.new(take stove: Stove, take cook: Cook? = none) -> Round {
  claim result.phase is :piping and identical(result.stove, old stove)
  claim result.is_cooks() == (old cook is not none)

  Round { stove, cook }
}

pub fn Round.is_cooks(self) -> Bool { @cook is not none }

// Lets one tick of the player's round pass.
pub fn Round.follow(edit self, hand: Hand) {
  claim identical(@phase, old @phase)
  claim @is_cooks()
    or hand.is_pouring
    or (@stove.flow is :stopped and stays_idle(old @stove, @stove))

  // Batter goes on setting, even while the tongs are out.
  claim @is_cooks() or @stove.pan.now == old @stove.pan.now + tick

  if @is_cooks() { return }
  spec before = @stove.pan
  @stove.advance(Hand { ..hand, is_pouring: hand.is_pouring and @phase is :piping })

  // Time has passed, but the same batter should still glow.
  proof time_moves_no_batter(before, @stove.pan, @tongs)
}

// Lets one tick of the cook's round pass. He lifts his sweet when he has finished.
pub fn Round.let_cook_work(edit self) {
  claim if not (old self).is_cooks() { identical(self, old self) }

  edit cook = @cook else return
  cook.work(edit @stove)
  if cook.is_finished() and @phase is :piping {
    @stove.cut_thread()
    spot = spot_to_lift(@stove) else return
    sweet = lift(@stove.pan, spot) else return
    @phase = :lifted(sweet)
  }
}

pub fn Round.make(edit self, move: Move) {
  match move {
    :set_height(height) => @stove.spout.set_height(height)
    :cut_thread => @cut_thread()
    :take_tongs(spot) => @take_tongs(spot)
    :move_tongs(spot) => @move_tongs(spot)
    :keep_piping => @keep_piping()
  }
}

pub fn Round.cut_thread(edit self) {
  if @phase is :piping and not @is_cooks() { @stove.cut_thread() }
}

// Hurries the color of a lifted sweet.
pub fn Round.finish_frying(edit self, milliseconds: Size) {
  if @phase is :lifted(_) { @stove.pan.fry(milliseconds) }
}

pub fn Round.can_take_tongs(self) -> Bool {
  @phase is :piping and not @is_cooks() and not @stove.pan.stretches.is_empty()
}

pub fn Round.take_tongs(edit self, spot: Vector) {
  claim if (old self).can_take_tongs() {
    @phase is :choosing(_) and identical(@tongs, spot)
  } else {
    identical(self, old self)
  }

  if not @can_take_tongs() { return }
  @stove.cut_thread()
  @tongs = spot
  @phase = :choosing(batter_at(@stove.pan, spot))
}

pub fn Round.move_tongs(edit self, spot: Vector) {
  claim if old @phase is :choosing(_) {
    @phase is :choosing(_) and identical(@tongs, spot)
  } else {
    identical(self, old self)
  }

  if @phase is not :choosing(_) { return }
  @tongs = spot
  @phase = :choosing(batter_at(@stove.pan, spot))
}

pub fn Round.can_keep_piping(self) -> Bool { @phase is :choosing(_) and @stove.batter_left > 0 }

pub fn Round.keep_piping(edit self) {
  claim if (old self).can_keep_piping() { @phase is :piping } else { identical(self, old self) }

  if @can_keep_piping() { @phase = :piping }
}

// Returns false if nothing was lifted.
pub fn Round.close_tongs(edit self) -> Bool {
  // It lifts just when some batter glows, and then exactly that batter.
  claim result == (old @phase is :choosing(chosen) and not chosen.is_empty())
  claim if result {
    old @phase is :choosing(chosen)
      and @phase is :lifted(sweet)
      and identical(sweet.stretches, chosen)
      and is_lifted_from(@stove.pan, old @tongs, sweet)
  } else {
    identical(self, old self)
  }

  // The player can't lift the cook's sweet, or lift their own twice.
  claim if (old self).is_cooks() or old @phase is :lifted(_) { not result }

  if @phase is not :choosing(_) { return false }
  sweet = lift(@stove.pan, @tongs) else return false
  @phase = :lifted(sweet)
  true
}
