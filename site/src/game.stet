// The state of play, and all that the player can do to it.
import ./rules/cook { Cook, spot_to_lift }
import ./rules/goals { Stars, stars_for }
import ./rules/orders { Order, goals_of }
import ./rules/pan { Stretch }
import ./rules/pattern { Pattern }
import ./rules/stove { Hand, Stove, tick }
import ./rules/sweet { Sweet, batter_at, lift }
import ./rules/vector { Vector }
import ./saved

// How fast a held key moves the spout up or down, in millimeters a second.
const climb_speed = 70.0

// A hidden tab gets no frames, so a longer gap than this, in milliseconds, counts as this long.
const longest_frame = 100.0

// While choosing, `chosen` is the batter that the tongs would lift from where they are.
pub type Phase = piping | choosing(chosen: List<Stretch>) | lifted(sweet: Sweet)

pub var order: Order = saved.best.next_order()
pub var phase = Phase.piping
pub var stove = Stove { batter_left: @order.batter * 1000 }

// What all of the batter in the pan covers, whether or not it would come out together.
pub var pattern = Pattern(@order.strokes())
var stretches_seen = 0

pub var hand = Hand {}
pub var seconds_lifted = 0.0

// Whether the pointer has moved over the sweet since it was lifted, and is still there.
pub var is_inspecting = false

// For a new player, the page opens with the cook making the first order.
var cook: Cook? = if saved.best.total() == 0 { Cook(@order.strokes(), @stove.spout) } else { none }

pub live is_watching = @cook is not none

// Whether the tongs will close when the pointer is released. A press that began as a pour can't
// lift anything, even if the batter runs out before it ends.
var is_gripping = false

pub live can_lift = not @stove.pan.stretches.is_empty()

pub live percent_followed = match @phase {
  :lifted(sweet) => goals.percent_followed(@order.strokes(), sweet)
  else => @pattern.percent_covered()
}

pub live stars: Stars = if @phase is :lifted(sweet) and goals_of(@order) is some(asked) {
  stars_for(@percent_followed, asked, sweet)
} else {
  0
}

// Where the hand was at the last frame.
var last_aim = Vector {}

// The milliseconds that were too few to make a tick.
var spare_time = 0.0

// `climb` is 1 to raise the spout, -1 to lower it, or 0.
pub fn advance(milliseconds: F64, climb: F64) {
  elapsed = milliseconds.clamp(0.0, longest_frame)
  set_height(@stove.spout.height + climb * climb_speed * elapsed / 1000.0)
  ticks = ((@spare_time + elapsed) / F64(tick)).floor().to_int_clamped()
  @spare_time += elapsed - F64(ticks * tick)
  if @is_watching { let_cook_work(ticks) } else { follow_hand(ticks) }
  cover_pattern()
  if @phase is :lifted(_) {
    @seconds_lifted += elapsed / 1000.0

    // Whatever is still pale finishes frying on its way up.
    if @seconds_lifted < 1.0 { @stove.pan.fry(10 * ticks * tick) }
  }
}

fn cover_pattern() {
  if @stretches_seen == @stove.pan.stretches.size { return }
  @pattern.cover(@stove.pan.stretches[@stretches_seen..])
  @stretches_seen = @stove.pan.stretches.size
}

// The hand is taken to have moved steadily since the last frame.
fn follow_hand(ticks: Int) {
  for i in 1..=ticks {
    @stove.advance(Hand { ..@hand, aim: @last_aim.toward(@hand.aim, F64(i) / F64(ticks)) })
  }

  if ticks > 0 { @last_aim = @hand.aim }
  if @stove.batter_left == 0 { take_tongs() }
}

fn let_cook_work(ticks: Int) {
  edit halwai = @cook else return
  for _ in 0..ticks { halwai.work(edit @stove) }
  if halwai.is_finished() and @phase is :piping and spot_to_lift(@stove) is some(spot) {
    lift_at(spot)
  }
}

fn lift_at(spot: Vector) {
  sweet = lift(@stove.pan, spot) else return
  @phase = :lifted(sweet)
  @seconds_lifted = 0.0
  @is_inspecting = false
  if not @is_watching { saved.record(@order, @stars, sweet.syrup()) }
}

pub fn set_height(height: F64) { @stove.spout.set_height(height) }

pub fn point_at(place: Vector) {
  @hand.aim = place
  @is_inspecting = true
  if @phase is :choosing(_) { @phase = :choosing(batter_at(@stove.pan, place)) }
}

pub fn look_away() { @is_inspecting = false }

pub fn press(place: Vector) {
  if @is_watching { start_over() }
  point_at(place)
  @last_aim = place
  @hand.is_pouring = @phase is :piping
  @is_gripping = @phase is :choosing(_)
}

pub fn release(place: Vector) {
  if @is_gripping { lift_at(place) }
  let_go()
}

// Ends a press without lifting anything.
pub fn let_go() {
  if @hand.is_pouring { @stove.cut_thread() }
  @hand.is_pouring = false
  @is_gripping = false
  cover_pattern()
}

pub fn take_tongs() {
  if @phase is not :piping or not @can_lift { return }
  let_go()
  @phase = :choosing(batter_at(@stove.pan, @hand.aim))
}

pub fn keep_piping() {
  if @phase is not :choosing(_) or @stove.batter_left == 0 { return }
  let_go()
  @phase = :piping
}

// The spout stays where it is, and as high.
pub fn start_over() {
  let_go()
  @stove = Stove { spout: @stove.spout, batter_left: @order.batter * 1000 }
  @pattern = Pattern(@order.strokes())
  @stretches_seen = 0
  @phase = :piping
  @cook = none
}

pub fn watch_cook() {
  start_over()
  @cook = Cook(@order.strokes(), @stove.spout)
}

pub fn take_order(next: Order) {
  if next == @order { return }
  @order = next
  start_over()
}
