// The state of play, and all that the player can do to it.
import ./rules/attempt { Attempt }
import ./rules/day { Day, full_cone }
import ./rules/doneness { Doneness, doneness_of }
import ./rules/orders { Order }
import ./rules/press { LastLift, Press }
import ./rules/round { Move }
import ./rules/spout { Spout }
import ./rules/stove { Hand, tick }
import ./rules/vector { Vector }
import ./saved

// How fast a held key moves the spout up or down, in millimeters a second.
const climb_speed = 70.0

// What the menu offers.
pub type Card = order(Order) | stall

// What's being played. All that differs between an order and the stall follows from this.
pub type Play = order(Attempt) | stall(Day)

pub var play = Play.order(first_attempt())

live round = match @play {
  :order(attempt) => attempt.round
  :stall(day) => day.round
}

pub live card: Card = match @play {
  :order(attempt) => :order(attempt.order)
  :stall(_) => :stall
}

// In milliseconds of pouring.
pub live cone_size = match @play {
  :order(attempt) => attempt.order.full_cone()
  :stall(_) => full_cone
}

pub live phase = @round.phase
pub live stove = @round.stove
pub live is_watching = @round.is_cooks()

// Where the pointer is on the oil, and where it was at the last tick.
pub var aim = Vector {}
var last_aim = Vector {}

var press = Press.idle
var last_lift: LastLift? = none

pub var seconds_lifted = 0.0

// Whether the pointer has moved over the sweet since it was lifted, and is still there.
pub var is_inspecting = false

pub live can_lift = not @stove.pan.stretches.is_empty()

// How well the glowing piece has fried, which only matters at the stall.
pub live doneness: Doneness? = match @phase {
  :choosing(chosen) if @play is :stall(_) and not chosen.is_empty() =>
    doneness_of(chosen, @stove.pan.now)
  else => none
}

// For a new player, the page opens with the cook making the first order.
fn first_attempt() -> Attempt {
  Attempt(saved.best.next_order(), Spout {}, saved.best.total() == 0)
}

// Lets `elapsed` milliseconds pass, in which this many ticks fall due.
pub fn advance(elapsed: F64, ticks: Int, climb: F64) {
  set_height(@stove.spout.height + climb * climb_speed * elapsed / 1000.0)
  was_open = @play is :stall(day) and not day.is_closed()
  if @is_watching { let_cook_work(ticks) } else { follow_hand(ticks) }
  if was_open and @play is :stall(day) and day.is_closed() { saved.record_day(day) }
  if @phase is :lifted(_) {
    @seconds_lifted += elapsed / 1000.0

    // Whatever is still pale finishes frying on its way up.
    if @seconds_lifted < 1.0 and edit @play is :order(attempt) {
      attempt.finish_frying(10 * ticks * tick)
    }
  }
}

// The hand is taken to have moved steadily since the last tick.
fn follow_hand(ticks: Int) {
  for i in 1..=ticks {
    hand = Hand { aim: @last_aim.toward(@aim, F64(i) / F64(ticks)), is_pouring: @press is :pouring }
    match edit @play {
      :order(attempt) => attempt.follow(hand)
      :stall(day) => day.follow(hand)
    }

    hold_press(hand.aim, tick)
  }

  // The pointer can move in less than a tick.
  hold_press(@aim, 0)
  if ticks > 0 { @last_aim = @aim }
  if @stove.batter_left == 0 { take_tongs() }
}

// Only a second click changes as it's held.
fn hold_press(place: Vector, milliseconds: Size) {
  if @press is :second_click(..) { @press.hold(@phase, place, milliseconds) }
}

fn let_cook_work(ticks: Int) {
  was_piping = @phase is :piping
  if edit @play is :order(attempt) {
    for _ in 0..ticks { attempt.let_cook_work() }
  }

  if was_piping and @phase is :lifted(_) { show_lift() }
}

fn lift_at(spot: Vector, now: F64) {
  move_tongs(spot)
  is_lifted = match edit @play {
    :order(attempt) => attempt.close_tongs()
    :stall(day) => day.close_tongs()
  }

  if not is_lifted { return }
  match @play {
    :order(attempt) => {
      saved.record(attempt)
      show_lift()
    }
    :stall(_) => @last_lift = LastLift { spot, at: now }
  }
}

fn show_lift() {
  @seconds_lifted = 0.0
  @is_inspecting = false
}

fn make(move: Move) {
  match edit @play {
    :order(attempt) => attempt.make(move)
    :stall(day) => day.make(move)
  }
}

fn move_tongs(spot: Vector) {
  if spot != @round.tongs { make(:move_tongs(spot)) }
}

pub fn set_height(height: F64) { make(:set_height(height)) }

pub fn point_at(place: Vector) {
  @aim = place
  @is_inspecting = true
  move_tongs(place)
}

pub fn look_away() { @is_inspecting = false }

// `now` is the event's own time, since a big lift can hold up the events that follow it.
pub fn begin_press(place: Vector, now: F64) {
  if @is_watching { start_over() }
  if edit @play is :stall(day) { day.press(place) }
  point_at(place)
  @last_aim = place
  @press = Press.begin(@phase, place, now, edit @last_lift)
}

pub fn end_press(place: Vector, now: F64) {
  match replace(edit @press, :idle) {
    :pouring => make(:cut_thread)
    :gripping => lift_at(place, now)
    :idle | :second_click(..) => {}
  }
}

// The player has turned to something else. A press that's under way is cut short without lifting
// anything, and the next one is no part of a double click.
pub fn interrupt() {
  if replace(edit @press, :idle) is :pouring { make(:cut_thread) }
  @last_lift = none
}

pub fn take_tongs() {
  if not @round.can_take_tongs() { return }
  interrupt()
  make(:take_tongs(@aim))
}

pub fn keep_piping() {
  if not @round.can_keep_piping() { return }
  interrupt()
  make(:keep_piping)
}

// The spout stays where it is, and as high.
fn start_attempt(order: Order, is_cooks: Bool) {
  interrupt()
  @play = :order(Attempt(order, @stove.spout, is_cooks))
}

pub fn start_day() {
  interrupt()
  @play = :stall(Day(@stove.spout, Random.below(1 << 32)))
}

pub fn start_over() {
  interrupt()
  match edit @play {
    :order(attempt) => start_attempt(attempt.order, false)
    :stall(day) => day.take_fresh_pan()
  }
}

pub fn watch_cook() {
  if @play is :order(attempt) { start_attempt(attempt.order, true) }
}

pub fn start_next_order() {
  if @play is :order(attempt) and attempt.order.next() is some(next) { start_attempt(next, false) }
}

pub fn choose(next: Card) {
  match next {
    _ if next == @card => {}
    :order(order) => start_attempt(order, false)
    :stall => start_day()
  }
}
