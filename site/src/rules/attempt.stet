// A round that's piped for an order, and judged by it. The stall's rounds have no order.
import ./cook { Cook }
import ./goals { Stars, percent_followed, stars_for }
import ./orders { Order, goals_of }
import ./pattern { Pattern }
import ./round { Move, Round }
import ./spout { Spout }
import ./stove { Hand, Stove }
import ./sweet { Sweet }

// `followed` is how much of the pattern the sweet covers, in percent.
pub data Score { followed: Int = 0, stars: Stars = 0, syrup: Int = 0 }

// `pattern` is covered by all of the batter in the pan, whether or not it would come out together.
pub type Attempt {
  pub readonly order: Order,
  pub readonly round: Round,
  pub readonly pattern: Pattern,
  pub readonly score: Score = Score {},
}
  // Only a lifted sweet scores.
  claim @score == if @round.phase is :lifted(sweet) { score_of(@order, sweet) } else { Score {} }
  // An attempt stays whose it was, and for the same order.
  claim every method {
    @round.is_cooks() == (old @round).is_cooks() and @order == old @order
  }
  // A lifted sweet and its score never change.
  claim every method {
    if old @round.phase is :lifted(_) {
      identical(@round.phase, old @round.phase) and @score == old @score
    }
  }

pub fn Attempt.new(order: Order, spout: Spout, is_cooks: Bool) -> Attempt {
  claim result.round.phase is :piping and result.round.stove.pan.stretches.is_empty()
  claim result.order == order and result.round.is_cooks() == is_cooks
  claim result.round.stove.batter_left == 1000 * order.batter

  strokes = order.strokes()
  cook = if is_cooks { some(Cook(strokes, spout)) } else { none }
  Attempt {
    order,
    round: Round(Stove { spout, batter_left: order.full_cone() }, cook: cook),
    pattern: Pattern(strokes),
  }
}

fn score_of(order: Order, sweet: Sweet) -> Score {
  claim result.syrup == sweet.syrup()
  claim result.followed == percent_followed(order.strokes(), sweet)
  claim result.stars
    == if goals_of(order) is some(goals) { stars_for(result.followed, goals, sweet) } else { 0 }

  followed = percent_followed(order.strokes(), sweet)
  stars = if goals_of(order) is some(goals) { stars_for(followed, goals, sweet) } else { 0 }
  Score { followed, stars, syrup: sweet.syrup() }
}

// All of the batter counts until the lift, and then only what came out.
pub fn Attempt.percent_followed(self) -> Int {
  if @round.phase is :lifted(_) { @score.followed } else { @pattern.percent_covered() }
}

// Lets one tick of the player's attempt pass.
pub fn Attempt.follow(edit self, hand: Hand) {
  laid = @round.stove.pan.stretches.size
  @round.follow(hand)
  cover_from(laid, @round, edit @pattern)
}

// Lets one tick of the cook's attempt pass.
pub fn Attempt.let_cook_work(edit self) {
  (laid, was_piping) = (@round.stove.pan.stretches.size, @round.phase is :piping)
  @round.let_cook_work()
  cover_from(laid, @round, edit @pattern)
  if was_piping and @round.phase is :lifted(sweet) { @score = score_of(@order, sweet) }
}

pub fn Attempt.make(edit self, move: Move) {
  laid = @round.stove.pan.stretches.size
  @round.make(move)
  cover_from(laid, @round, edit @pattern)
}

// Covers the pattern with the batter that has fallen since the pan had this many stretches.
fn cover_from(laid: Int, round: Round, edit pattern: Pattern) {
  fallen = round.stove.pan.stretches[laid..]
  if not fallen.is_empty() { pattern.cover(fallen) }
}

// Lifts the batter that glows, and scores it. Returns false if nothing was lifted.
pub fn Attempt.close_tongs(edit self) -> Bool {
  claim result == (old @round.phase is :choosing(chosen) and not chosen.is_empty())
  claim if result { @round.phase is :lifted(_) } else { identical(self, old self) }

  if not @round.close_tongs() { return false }
  :lifted(sweet) = @round.phase else panic("the tongs have closed")
  @score = score_of(@order, sweet)
  true
}

pub fn Attempt.finish_frying(edit self, milliseconds: Size) { @round.finish_frying(milliseconds) }
