// A day at the stall, where a lift takes its piece out of the pan and play goes on.
import ./counter { Counter, Customer, is_best_buyer }
import ./doneness { doneness_of }
import ./pan { Pan, Stretch, has_same_batter, oil_radius }
import ./piece { is_attached, stretch_at }
import ./round { Move, Round }
import ./spout { Spout }
import ./stove { Hand, Stove, only_adds_batter, tick }
import ./sweet { Sweet, is_left_as_it_was, is_lifted_from, left_after_lift }
import ./vector { Vector }

// In milliseconds.
pub const day_length = 180_000
pub const full_cone = 20_000
const closing_pause = 2000

// `pan` is as it was when the tongs closed, with the sweet still in it.
pub data Lift { pan: Pan, sweet: Sweet }

pub type Fate = burnt | raw | unwanted | sold(buyer: Customer)
pub data Sale { buyer: Customer, lift: Lift }

// `elapsed` is the day's own clock, and `closed_for` takes over when it stops. The pan's starts
// sooner, and runs on after closing time.
pub type Day {
  pub readonly round: Round,
  pub readonly counter: Counter,
  pub readonly has_begun: Bool = false,
  pub readonly elapsed: Int = 0,
  closed_for: Int = 0,
  pub readonly sales: List<Sale> = [],
  pub readonly latest: (Lift, Fate)? = none,
}
  // Play goes on after a lift, but batter only falls between the first press and closing time.
  claim not @round.is_cooks() and @round.phase is not :lifted(_)
  claim 0 <= @elapsed <= 180_000 and @elapsed % tick == 0 and (@has_begun or @elapsed == 0)
  claim if not @has_begun or @elapsed == 180_000 { @round.stove.flow is :stopped }
  claim @closed_for == 0 or @elapsed == 180_000
  // Nobody stays for more than 45 seconds.
  claim every customer in @counter.customers { 0 <= @elapsed - customer.came_at < 45_000 }
  // Nothing raw, burnt or unwanted is paid for.
  claim every sale in @sales { is_fair(sale) and sale.lift.pan.now <= @round.stove.pan.now }
  // No customer pays twice, since one who has paid has left for good.
  claim every j, sale in @sales {
    every i in 0..j { @sales[i].buyer.number != sale.buyer.number }
  }
  claim every sale in @sales {
    sale.buyer.number < @counter.next_number
      and every customer in @counter.customers { customer.number != sale.buyer.number }
  }
  // No batter is sold twice, since what has been sold is out of the pan for good.
  claim every j, sale in @sales {
    every i in 0..j {
      share_no_batter(@sales[i].lift.sweet.stretches, sale.lift.sweet.stretches)
    }
  }
  claim every sale in @sales {
    share_no_batter(sale.lift.sweet.stretches, @round.stove.pan.stretches)
  }
  // Only the tongs make a sale, and only a tick moves the clock.
  claim every method except [close_tongs] { identical(@sales, old @sales) }
  claim every method except [follow] { @elapsed == old @elapsed and @closed_for == old @closed_for }
  claim every method except [close_tongs, follow] { identical(@counter, old @counter) }
  // Only the tongs and a fresh pan take batter out, or refill the cone.
  claim every method except [close_tongs, take_fresh_pan] {
    only_adds_batter(old @round.stove, @round.stove)
      and if not @has_begun or old @elapsed == 180_000 {
        has_same_batter(old @round.stove.pan, @round.stove.pan)
      }
  }

spec fn is_fair(sale: Sale) -> Bool {
  sale.buyer.wish.is_met_by(sale.lift.sweet) and every stretch in sale.lift.sweet.stretches {
    5000 <= sale.lift.pan.now - stretch.laid_at < 20_000
  }
}

// A bit of batter is known by where and when it landed.
spec fn share_no_batter(these: [Stretch], those: [Stretch]) -> Bool {
  every a in these {
    every b in those { a.segment != b.segment or a.laid_at != b.laid_at }
  }
}

pub fn Day.new(spout: Spout, seed: Int) -> Day {
  claim not result.has_begun and result.sales.is_empty() and has_fresh_pan(result.round)

  Day { round: Round(Stove { spout, batter_left: full_cone }), counter: Counter(seed) }
}

spec fn has_fresh_pan(round: Round) -> Bool {
  round.phase is :piping
    and round.stove.pan.stretches.is_empty()
    and round.stove.batter_left == 20_000
}

pub fn Day.is_closed(self) -> Bool { @elapsed >= day_length }

// Whether a press could still have been meant for the pan.
pub fn Day.has_just_closed(self) -> Bool { @is_closed() and @closed_for < closing_pause }

// In rupees.
pub fn Day.takings(self) -> Int { @sales.sum(sale => sale.buyer.wish.price) }

// The first press over the oil begins the day.
pub fn Day.press(edit self, place: Vector) {
  if place.length() <= oil_radius { @has_begun = true }
}

// Lets one tick pass.
pub fn Day.follow(edit self, hand: Hand) {
  claim @round.stove.pan.now == old @round.stove.pan.now + tick
  claim @elapsed == if @has_begun { min(old @elapsed + tick, 180_000) } else { 0 }
  claim @closed_for == if old @elapsed == 180_000 { old @closed_for + tick } else { 0 }

  // Nobody leaves early without buying.
  claim every place, was in old @counter.customers {
    @elapsed - was.came_at >= 45_000 or @counter.customers[place] == was
  }

  if hand.is_pouring { @press(hand.aim) }
  if @is_closed() { @closed_for += tick }
  if @has_begun and not @is_closed() {
    @elapsed += tick
    @counter.wait_until(@elapsed)
  }

  is_open = @has_begun and @elapsed < day_length
  @round.follow(Hand { ..hand, is_pouring: hand.is_pouring and is_open })
}

pub fn Day.make(edit self, move: Move) { @round.make(move) }

// Throws out what's in the oil.
pub fn Day.take_fresh_pan(edit self) {
  claim has_fresh_pan(@round)

  var pan = Pan()
  pan.fry(@round.stove.pan.now)
  @round = Round(Stove { pan, spout: @round.stove.spout, batter_left: full_cone })
}

// Lifts the batter that glows, if there's any, and sells it or throws it away. Returns false if
// nothing was lifted.
pub fn Day.close_tongs(edit self) -> Bool {
  spec pan = old @round.stove.pan
  spec spot = old @round.tongs
  spec lifts =
    old @elapsed < 180_000 and old @round.phase is :choosing(chosen) and not chosen.is_empty()
  claim result == lifts
  claim if not lifts { identical(self, old self) }

  // What glowed comes out, and every other piece is just as it was.
  claim if lifts {
    @latest is some((lifted, _))
      and identical(lifted.pan, pan)
      and is_lifted_from(pan, spot, lifted.sweet)
      and stretch_at(pan, spot) is some(gripped)
      and is_left_as_it_was(pan, gripped, @round.stove.pan)
  }

  // Only a sale pays, and it pays the buyer's price.
  claim if lifts and @latest is some((lifted, fate)) {
    is_deserved(fate, lifted, old @counter.customers)
      and if fate is :sold(buyer) {
        identical(@sales, old @sales + [Sale { buyer, lift: lifted }])
          and @takings() == (old self).takings() + buyer.wish.price
      } else {
        identical(@sales, old @sales) and identical(@counter, old @counter)
      }
  }

  claim every place, was in old @counter.customers {
    @counter.customers[place] == was or @sales.last()?.buyer == was
  }

  claim if lifts { is_ready_to_go_on(@round, old @round.stove.batter_left) }

  if @is_closed() or not @round.close_tongs() { return false }
  :lifted(sweet) = @round.phase else panic("the tongs have closed")
  lift = Lift { pan: @round.stove.pan, sweet }
  proof lift_takes_its_batter_away(lift.pan, @round.tongs, sweet)
  fate: Fate = match doneness_of(sweet.stretches, lift.pan.now) {
    :burnt => :burnt
    :raw => :raw
    :ready => if @counter.sell(sweet, @elapsed) is some(buyer) { :sold(buyer) } else { :unwanted }
  }

  if fate is :sold(buyer) { @sales.push(Sale { buyer, lift }) }
  @latest = (lift, fate)
  @round = after_lift(@round.stove, @round.tongs)
  true
}

spec fn is_deserved(fate: Fate, lift: Lift, customers: [Customer]) -> Bool {
  doneness = doneness_of(lift.sweet.stretches, lift.pan.now)
  match fate {
    :burnt => doneness == :burnt
    :raw => doneness == :raw
    :unwanted => doneness == :ready and not any it in customers { it.wish.is_met_by(lift.sweet) }
    :sold(buyer) => doneness == :ready and is_best_buyer(buyer, customers, lift.sweet)
  }
}

// The player has the cone back, refilled if the pan is empty, or the tongs if the cone is.
spec fn is_ready_to_go_on(round: Round, batter_left: Int) -> Bool {
  if round.stove.pan.stretches.is_empty() { return has_fresh_pan(round) }
  round.stove.batter_left == batter_left
    and if batter_left == 0 { round.phase is :choosing(_) } else { round.phase is :piping }
}

spec fn is_among(part: [Stretch], whole: [Stretch]) -> Bool {
  every a in part {
    any b in whole { identical(a, b) }
  }
}

// No two stretches in a pan lie in the same place, so none of the sweet's is among those left.
proof fn lift_takes_its_batter_away(pan: Pan, spot: Vector, sweet: Sweet) {
  require is_lifted_from(pan, spot, sweet)

  spec left = left_after_lift(pan, spot)
  claim share_no_batter(sweet.stretches, left.stretches) and left.now == pan.now
  claim is_among(sweet.stretches, pan.stretches) and is_among(left.stretches, pan.stretches)

  gripped = stretch_at(pan, spot) else return
  prove every a in sweet.stretches {
    any i in 0..pan.stretches.size {
      identical(a, pan.stretches[i]) and is_attached(pan, i, gripped)
    }
  }

  prove every b in left.stretches {
    any i in 0..pan.stretches.size {
      identical(b, pan.stretches[i]) and not is_attached(pan, i, gripped)
    }
  }

  prove every j, later in pan.stretches {
    every i in 0..j { pan.stretches[i].segment != later.segment }
  }
}

fn after_lift(take stove: Stove, spot: Vector) -> Round {
  proved require stove.flow is :stopped
  claim identical(result.stove.pan, left_after_lift(old stove.pan, spot))
  claim not result.is_cooks() and is_ready_to_go_on(result, old stove.batter_left)

  pan = left_after_lift(stove.pan, spot)
  batter_left = if pan.stretches.is_empty() { full_cone } else { stove.batter_left }
  var round = Round(Stove { ..stove, pan, batter_left, late_ring: none })
  if batter_left == 0 { round.take_tongs(spot) }
  round
}
