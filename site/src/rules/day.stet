// A day at the stall, where a lift takes its piece out of the pan and play goes on.
import ./counter { Counter, Customer }
import ./doneness { doneness_of }
import ./pan { Pan, oil_radius }
import ./round { Move, Round }
import ./spout { Spout }
import ./stove { Hand, Stove, tick }
import ./sweet { Sweet, left_after_lift }
import ./vector { Vector }

// In milliseconds.
pub const day_length = 180_000
const full_cone = 20_000

// `pan` is as it was when the tongs closed, with the sweet still in it.
pub data Lift { pan: Pan, sweet: Sweet }

pub type Fate = burnt | raw | unwanted | sold(buyer: Customer)
pub data Sale { buyer: Customer, lift: Lift }

// `elapsed` is the day's own clock. The pan's starts sooner, and runs on after closing time.
pub type Day {
  pub readonly round: Round,
  pub readonly counter: Counter,
  pub readonly has_begun: Bool = false,
  pub readonly elapsed: Int = 0,
  pub readonly sales: List<Sale> = [],
  pub readonly latest: (Lift, Fate)? = none,
}

pub fn Day.new(spout: Spout, seed: Int) -> Day {
  Day { round: Round.at_stove(Stove { spout, batter_left: full_cone }), counter: Counter(seed) }
}

pub fn Day.is_closed(self) -> Bool { @elapsed >= day_length }

// In rupees.
pub fn Day.takings(self) -> Int { @sales.sum(sale => sale.buyer.wish.price) }

// The first press over the oil begins the day.
pub fn Day.press(edit self, place: Vector) {
  if place.length() <= oil_radius { @has_begun = true }
}

// Lets one tick pass.
pub fn Day.follow(edit self, hand: Hand) {
  if hand.is_pouring { @press(hand.aim) }
  if @has_begun and not @is_closed() {
    @elapsed += tick
    @counter.wait_until(@elapsed)
  }

  @round.follow(Hand { ..hand, is_pouring: hand.is_pouring and @has_begun and not @is_closed() })
}

pub fn Day.make(edit self, move: Move) { @round.make(move) }

// Throws out what's in the oil.
pub fn Day.take_fresh_pan(edit self) {
  var pan = Pan()
  pan.fry(@round.stove.pan.now)
  @round = Round.at_stove(Stove { pan, spout: @round.stove.spout, batter_left: full_cone })
}

// Lifts the batter that glows, if there's any, and sells it or throws it away.
pub fn Day.close_tongs(edit self) {
  if @is_closed() or not @round.close_tongs() { return }
  :lifted(sweet) = @round.phase else panic("the tongs have closed")
  lift = Lift { pan: @round.stove.pan, sweet }
  fate: Fate = match doneness_of(sweet.stretches, lift.pan.now) {
    :burnt => :burnt
    :raw => :raw
    :ready => if @counter.sell(sweet, @elapsed) is some(buyer) { :sold(buyer) } else { :unwanted }
  }

  if fate is :sold(buyer) { @sales.push(Sale { buyer, lift }) }
  @latest = (lift, fate)
  @round = after_lift(@round.stove, @round.tongs)
}

// The player has the cone back, refilled if the pan is empty, or the tongs if the cone is.
fn after_lift(take stove: Stove, spot: Vector) -> Round {
  pan = left_after_lift(stove.pan, spot)
  batter_left = if pan.stretches.is_empty() { full_cone } else { stove.batter_left }
  var round = Round.at_stove(Stove { ..stove, pan, batter_left })
  if batter_left == 0 { round.take_tongs(spot) }
  round
}
