// A piece that has been lifted out and dipped in syrup.
import ./openings { Kind, Opening, openings_in }
import ./pan { Crossing, Pan, Stretch }
import ./piece { Piece, count_pieces, stretch_at }
import ./vector { Vector }

// Syrup fills a pocket this many millimeters deep.
const syrup_depth = 4

// `grip` is where the tongs hold it. `late_crossings` counts those of its own that didn't join.
pub data Sweet {
  grip: Vector,
  stretches: List<Stretch>,
  joints: List<Crossing>,
  openings: List<Opening>,
  left_behind: List<Stretch>,
  pieces_left: Int,
  late_crossings: Int,
}

// Returns none if there's no batter at the spot.
pub fn lift(pan: Pan, spot: Vector) -> Sweet? {
  gripped = try stretch_at(pan, spot)
  piece = Piece(pan, gripped)
  Sweet {
    grip: pan.stretches[gripped].segment.nearest_to(spot),
    stretches: piece.stretches(pan),
    joints: pan.joints.filter(joint => piece.has_both(joint)),
    openings: openings_in(pan, piece),
    left_behind: piece.left_behind(pan),
    pieces_left: count_pieces(pan) - 1,
    late_crossings: pan.loose_crossings.count(
      late => piece.includes[late.under] or piece.includes[late.over]
    ),
  }
}

pub fn Sweet.count(self, kind: Kind) -> Int { @openings.count(opening => opening.kind() == kind) }

pub proof fn each_opening_is_tallied_once(sweet: Sweet) {
  claim sweet.count(:pinhole) + sweet.count(:pocket) + sweet.count(:window) == sweet.openings.size
}

// In square millimeters.
pub fn Sweet.widest_opening(self) -> Int {
  claim every opening in @openings { opening.area <= result }
  claim if @openings.is_empty() { result == 0 } else { @openings.any(it => it.area == result) }

  @openings.map(opening => opening.area).max() else 0
}

// In cubic millimeters, of which a thousand make a milliliter.
pub fn Sweet.syrup(self) -> Int {
  claim result
    == @openings.sum(opening => if 50 <= opening.area <= 600 { 4 * opening.area } else { 0 })

  // Only a pocket holds any, and each holds some.
  claim 200 * @count(:pocket) <= result <= 2400 * @count(:pocket)

  @openings.filter(opening => opening.kind() == :pocket).sum(opening => opening.area) * syrup_depth
}

// How much of the batter came out, by length. It's only 100 if nothing was left behind.
pub fn Sweet.percent_lifted(self) -> Int {
  claim (result == 100) == @left_behind.is_empty()

  if @left_behind.is_empty() { return 100 }
  (lifted, left) = (length_of(@stretches), length_of(@left_behind))
  (100.0 * lifted / (lifted + left)).round().to_int_clamped(0, 99)
}

fn length_of(stretches: [Stretch]) -> F64 { stretches.sum(stretch => stretch.segment.length()) }
