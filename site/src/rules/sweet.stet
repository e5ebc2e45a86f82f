// A piece that has been lifted out and dipped in syrup.
import ./bounds { Bounds }
import ./openings { Kind, Opening, openings_in }
import ./pan { Crossing, Pan, Stretch, has_same_batter, is_renumbered }
import ./piece { Piece, begins_a_piece, count_pieces, is_attached, stretch_at }
import ./vector { Vector }

// Syrup fills a pocket this many millimeters deep.
const syrup_depth = 4

// `grip` is where the tongs hold it. `late_crossings` counts the places where it crossed itself, or
// batter that stayed behind, too late to join.
pub data Sweet {
  grip: Vector,
  stretches: List<Stretch>,
  joints: List<Crossing>,
  openings: List<Opening>,
  left_behind: List<Stretch>,
  pieces_left: Int,
  late_crossings: Int,
}

// Returns none if there's no batter at the spot.
pub fn lift(pan: Pan, spot: Vector) -> Sweet? {
  claim (result is none) == (stretch_at(pan, spot) is none)
  claim if result is some(sweet) { is_lifted_from(pan, spot, sweet) }

  // No batter is lost or made, some always comes out, and what glowed is what's lifted.
  claim if result is some(sweet) {
    is_permutation(sweet.stretches + sweet.left_behind, pan.stretches) and sweet.stretches.size > 0
  }

  claim if result is some(sweet) { identical(sweet.stretches, batter_at(pan, spot)) }

  // The player is told that it came out in one piece just when nothing stayed in the oil.
  claim if result is some(sweet) { (sweet.pieces_left == 0) == sweet.left_behind.is_empty() }

  gripped = try stretch_at(pan, spot)
  piece = Piece(pan, gripped)
  proof batter_is_shared_out(pan, gripped)
  Sweet {
    grip: pan.stretches[gripped].segment.nearest_to(spot),
    stretches: piece.stretches(pan),
    joints: pan.joints.filter(joint => piece.has_both(joint)),
    openings: openings_in(pan, piece),
    left_behind: piece.left_behind(pan),
    pieces_left: count_pieces(pan) - 1,
    late_crossings: pan.loose_crossings.count(
      late => piece.includes[late.under] or piece.includes[late.over]
    ),
  }
}

// The batter that the tongs would lift from the spot, without the work of finding its openings.
pub fn batter_at(pan: Pan, spot: Vector) -> List<Stretch> {
  claim if stretch_at(pan, spot) is some(gripped) {
    identical(result, batter_of(pan, gripped, true))
  } else {
    result.is_empty()
  }

  gripped = stretch_at(pan, spot) else return []
  Piece(pan, gripped).stretches(pan)
}

// The pan once the batter at the spot has been taken out of it for good.
pub fn left_after_lift(pan: Pan, spot: Vector) -> Pan {
  claim if stretch_at(pan, spot) is some(gripped) {
    is_left_as_it_was(pan, gripped, result)
  } else {
    identical(result, pan)
  }

  gripped = stretch_at(pan, spot) else return pan
  pan.keeping(Piece(pan, gripped).positions_left(pan))
}

// Whether the pan has just the batter that wasn't attached to the gripped stretch, with the same
// place, age and joints.
pub spec fn is_left_as_it_was(before: Pan, gripped: Int, after: Pan) -> Bool {
  left = range_list(0, before.stretches.size).filter(i => is_attached(before, i, gripped) == false)
  after.now == before.now
    and identical(after.stretches, batter_of(before, gripped, false))
    and is_renumbered(after.joints, before.joints, left)
    and is_renumbered(after.loose_crossings, before.loose_crossings, left)
}

// Whether the sweet is the batter that's attached to the spot, with that batter's figures.
pub spec fn is_lifted_from(pan: Pan, spot: Vector, sweet: Sweet) -> Bool {
  gripped = stretch_at(pan, spot) else return false
  identical(sweet.stretches, batter_of(pan, gripped, true))
    and identical(sweet.left_behind, batter_of(pan, gripped, false))
    and identical(sweet.grip, pan.stretches[gripped].segment.nearest_to(spot))
    and identical(sweet.openings, openings_in(pan, Piece(pan, gripped)))
    and sweet.joints == pan.joints.filter(joint => is_attached(pan, joint.under, gripped))
    and sweet.pieces_left
      == range_list(0, pan.stretches.size).count(i => begins_a_piece(pan, i)) - 1
    and sweet.late_crossings == pan.loose_crossings.count(
      late => is_attached(pan, late.under, gripped) or is_attached(pan, late.over, gripped)
    )
}

// The stretches that are attached to the gripped one, or those that aren't, in the order they fell.
spec fn batter_of(pan: Pan, gripped: Int, is_lifted: Bool) -> [Stretch] {
  range_list(0, pan.stretches.size)
    .filter(i => is_attached(pan, i, gripped) == is_lifted)
    .map(i => pan.stretches[i])
}

// Waiting doesn't change what the tongs would lift.
pub proof fn time_moves_no_batter(before: Pan, after: Pan, spot: Vector) {
  claim if has_same_batter(before, after) {
    identical(batter_at(before, spot), batter_at(after, spot))
  }
}

proof fn batter_is_shared_out(pan: Pan, gripped: Int) {
  require 0 <= gripped < pan.stretches.size

  spec (lifted, left) = (batter_of(pan, gripped, true), batter_of(pan, gripped, false))
  claim is_permutation(lifted + left, pan.stretches)
  claim left.is_empty() == every i in 0..pan.stretches.size { is_attached(pan, i, 0) }

  all = range_list(0, pan.stretches.size)
  ins = all.filter(i => is_attached(pan, i, gripped) == true)
  outs = all.filter(i => is_attached(pan, i, gripped) == false)
  permutation_partition(
    all,
    i => is_attached(pan, i, gripped) == true,
    i => is_attached(pan, i, gripped) == false,
  )
  permutation_map(ins + outs, all, i => pan.stretches[i])
  map_join(ins, outs, i => pan.stretches[i])
  prove identical(all.map(i => pan.stretches[i]), pan.stretches)
  prove outs.is_empty() == every i in 0..pan.stretches.size { is_attached(pan, i, gripped) }
}

pub fn Sweet.count(self, kind: Kind) -> Int { @openings.count(opening => opening.kind() == kind) }

// In square millimeters.
pub fn Sweet.areas(self, kind: Kind) -> List<Int> {
  @openings.filter(opening => opening.kind() == kind).map(opening => opening.area)
}

pub proof fn each_opening_is_tallied_once(sweet: Sweet) {
  claim sweet.count(:pinhole) + sweet.count(:pocket) + sweet.count(:window) == sweet.openings.size
}

// The openings that count toward a goal, which are all but those that are too small.
pub fn Sweet.judged_openings(self) -> List<Opening> {
  claim identical(result, @openings.filter(opening => opening.across >= 8))

  @openings.filter(opening => opening.kind() != :pinhole)
}

// The largest area of those, in square millimeters.
pub fn Sweet.widest_opening(self) -> Int {
  spec judged = @judged_openings()
  claim every opening in judged { opening.area <= result }
  claim if judged.is_empty() { result == 0 } else { judged.any(it => it.area == result) }

  @judged_openings().map(opening => opening.area).max() else 0
}

// In cubic millimeters, of which a thousand make a milliliter.
pub fn Sweet.syrup(self) -> Int {
  claim result == @openings.sum(opening => if opening.across >= 8 and opening.area <= 600 {
    4 * opening.area
  } else {
    0
  })

  // Only a pocket holds any, and each holds some.
  claim 200 * @count(:pocket) <= result <= 2400 * @count(:pocket)

  pockets = @judged_openings().filter(opening => opening.kind() == :pocket)
  pockets.sum(opening => opening.area) * syrup_depth
}

// The box that its batter fits in.
pub fn Sweet.bounds(self) -> Bounds {
  Bounds.around(@stretches.flat_map(it => [it.segment.from.place(), it.segment.to.place()]))
}

// How much of the batter came out, by length. It's only 100 if nothing was left behind.
pub fn Sweet.percent_lifted(self) -> Int {
  claim (result == 100) == @left_behind.is_empty()

  if @left_behind.is_empty() { return 100 }
  (lifted, left) = (length_of(@stretches), length_of(@left_behind))
  (100.0 * lifted / (lifted + left)).round().to_int_clamped(0, 99)
}

fn length_of(stretches: [Stretch]) -> F64 { stretches.sum(stretch => stretch.segment.length()) }
