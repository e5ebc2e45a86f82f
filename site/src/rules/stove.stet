// A pan, a spout and the batter for one order, as time passes.
import ./flick { close_ring }
import ./geometry { Point }
import ./homing { is_ring, latest_strand_at }
import ./pan { Batter, Pan, has_same_batter }
import ./spout { Spout }
import ./thread { Thread }
import ./vector { Vector }

// Time passes in ticks of this many milliseconds, so batter falls alike at any frame rate.
pub const tick = 4
const tick_seconds = F64(tick) / 1000.0

// In millimeters. A strand that has got `longest_wait` away and still hasn't begun may be stuck.
const stretch_length = 2.5
const longest_wait = 7.5

// A stuck strand's beginning moves at least this share of the way to the thread's foot. It may have
// some room where it is, and then a search from there would find the same place again.
const least_shift = 0.1

// A search for room tries this many places on its way. Even along a trailing thread, which can be
// 60 mm long, they're then under a millimeter apart, so it stops only a hair past a full spot.
const places_to_try = 100

// What the cook is doing with the spout.
pub data Hand { aim: Vector = Vector {}, is_pouring: Bool = false }

pub type Flow = stopped | dropping(seconds: F64) | landed(thread: Thread, strand: Strand)

// A strand waits for its first stretch, which will start from `beginning`. That's where the thread
// came down, unless it got stuck there. After that, it's in the pan as far as `laid_to`.
pub type Strand = waiting(beginning: Vector) | begun(laid_to: Vector)

pub data Snap { place: Vector, at: Int }

// A ring that was let go `at` a time when its start had set, and so stayed open.
pub data LateRing { beginning: Vector, at: Int }

// Batter is measured by how many milliseconds it pours for.
pub data Stove {
  pan: Pan = Pan(),
  spout: Spout = Spout {},
  flow: Flow = :stopped,
  batter_left: Size,
  snaps: List<Snap> = [],
  late_ring: LateRing? = none,
}

// The batter that had fallen is where it was, any more is fresh, and none has gone back into the
// cone.
pub spec fn only_adds_batter(before: Stove, after: Stove) -> Bool {
  after.batter_left <= before.batter_left
    and after.pan.stretches.size >= before.pan.stretches.size
    and (every i, stretch in before.pan.stretches { identical(after.pan.stretches[i], stretch) })
    and after.pan.now >= before.pan.now
    and every i, stretch in after.pan.stretches {
      i < before.pan.stretches.size or stretch.laid_at >= before.pan.now
    }
}

pub spec fn stays_idle(before: Stove, after: Stove) -> Bool {
  if before.flow is :stopped {
    after.flow is :stopped
      and has_same_batter(before.pan, after.pan)
      and after.batter_left == before.batter_left
  }
}

// Lets one tick pass.
pub fn Stove.advance(edit self, hand: Hand) {
  claim only_adds_batter(old self, self) and @pan.now == old @pan.now + tick
  claim if not hand.is_pouring or old @batter_left == 0 { stays_idle(old self, self) }
  claim hand.is_pouring or @flow is :stopped

  @pan.fry(tick)
  is_pouring = hand.is_pouring and @batter_left > 0

  // A finger can come down anywhere, and shouldn't drag batter there from where it last was.
  if is_pouring and @flow is :stopped { @spout.jump_to(hand.aim) }
  @spout.follow(hand.aim, tick_seconds)
  if is_pouring { @pour() } else { @cut_thread() }
}

fn Stove.pour(edit self) {
  @batter_left -= min(tick, @batter_left)
  @flow = match copy @flow {
    :stopped => :dropping(0.0)
    :dropping(seconds) => @drop(seconds + tick_seconds)
    :landed(thread, ..) if @spout.is_too_fast() => {
      @snaps.push(Snap { place: thread.foot, at: @pan.now })
      :dropping(0.0)
    }
    :landed(thread, strand) => @lay(thread, strand)
  }
}

fn Stove.drop(self, seconds: F64) -> Flow {
  if seconds < @spout.drop_seconds() or @spout.is_too_fast() { return :dropping(seconds) }
  thread = Thread(@spout)
  :landed(thread, :waiting(thread.foot))
}

fn Stove.lay(edit self, take thread: Thread, strand: Strand) -> Flow {
  thread.advance(@spout, tick_seconds)
  laid = match strand {
    :waiting(beginning) => @begin_strand(beginning, thread.foot)
    :begun(laid_to) => @extend_strand(laid_to, thread.foot)
  }

  :landed(thread, laid)
}

// These two lay a stretch once the foot has gone far enough for one.
fn Stove.begin_strand(edit self, beginning: Vector, foot: Vector) -> Strand {
  if foot.distance_to(beginning) < stretch_length { return :waiting(beginning) }
  is_laid = @pan.begin_strand(Point.nearest(beginning), Point.nearest(foot), @batter())
  if is_laid { :begun(foot) } else { :waiting(@next_beginning(beginning, foot)) }
}

fn Stove.extend_strand(edit self, laid_to: Vector, foot: Vector) -> Strand {
  if foot.distance_to(laid_to) < stretch_length { return :begun(laid_to) }
  is_laid = @pan.extend_strand(Point.nearest(foot), @batter())
  :begun(if is_laid { foot } else { laid_to })
}

// A stretch that's refused is mostly laid a tick later, once the foot has moved on. But no wait
// helps a strand that has no room at its beginning, or only room that's in line with other batter's
// ends.
fn Stove.next_beginning(self, refused: Vector, foot: Vector) -> Vector {
  is_stuck = @pan.room_at(Point.nearest(refused)) == :full
    or (@pan.room_at(Point.nearest(foot)) == :open and refused.distance_to(foot) > longest_wait)
  if is_stuck { @first_room(refused.toward(foot, least_shift), foot) } else { refused }
}

// The first place on the way from one to the other that isn't full, or else the other.
fn Stove.first_room(self, from: Vector, to: Vector) -> Vector {
  places = List.filled_by(places_to_try, i => from.toward(to, F64(i) / F64(places_to_try)))
  places.first_where(place => @pan.room_at(Point.nearest(place)) != :full) else to
}

// Every pour ends here. A strand that snapped has ended already, and is left as it is.
pub fn Stove.cut_thread(edit self) {
  claim only_adds_batter(old self, self) and stays_idle(old self, self) and @flow is :stopped
  claim @batter_left == old @batter_left

  // A strand that has snapped gets no more batter, and any other but a ring gets only its thread.
  claim if old @flow is :landed(thread, :begun(_)) {
    fallen = with_thread_fallen(old self, thread)
    is_ring(fallen.stretches[latest_strand_at(fallen)..]) or identical(@pan, fallen)
  } else {
    identical(@pan, old @pan)
  }

  if @flow is :landed(thread, :begun(_)) {
    @let_fall(thread)
    if close_ring(edit @pan) is :too_late(beginning) {
      @late_ring = LateRing { beginning, at: @pan.now }
    }
  }

  @flow = :stopped
}

spec fn with_thread_fallen(stove: Stove, thread: Thread) -> Pan {
  var pan = stove.pan
  if stove.spout.fall() != :loops and thread.is_behind(stove.spout) {
    _ = pan.extend_strand(
      Point.nearest(stove.first_room(stove.spout.place, thread.foot)),
      stove.batter(),
    )
  }

  pan
}

// A thread that was trailing behind the spout falls where it hung, so a stroke doesn't end short.
// One that had swung ahead ends where it is, since it would have to double back over its own wave.
fn Stove.let_fall(edit self, thread: Thread) {
  if @spout.fall() != :loops and thread.is_behind(@spout) {
    _ = @pan.extend_strand(Point.nearest(@first_room(@spout.place, thread.foot)), @batter())
  }
}

fn Stove.batter(self) -> Batter { Batter { fall: @spout.fall(), width: @spout.thread_width() } }
