// What a customer asks of a sweet, and the stars that it earns.
import ./pattern { Pattern, Stroke, is_covered_by }
import ./sweet { Sweet }

// How much of its pattern a sweet has to cover, in percent.
pub const passing_cover = 70

pub type Stars = Int where 0 <= it <= 3

// `syrup` is in milliliters, and `window` in square centimeters.
pub type Goal =
  | one_piece
  | no_openings
  | no_windows
  | openings(Int)
  | pockets(Int)
  | syrup(Int)
  | window(Int)

pub fn Goal.is_met_by(self, sweet: Sweet) -> Bool {
  // Each goal means what its ticket says, in terms of the batter and the openings' sizes.
  claim result == match self {
    :one_piece => sweet.left_behind.size == 0
    :no_openings => every opening in sweet.openings { opening.across < 8 }
    :no_windows => every opening in sweet.openings { opening.across < 8 or opening.area <= 600 }
    :openings(least) => sweet.openings.count(opening => opening.across >= 8) >= least
    :pockets(least) =>
      sweet.openings.count(opening => opening.across >= 8 and opening.area <= 600) >= least
    :syrup(least) => sweet.syrup() >= 1000 * least
    :window(least) => sweet.widest_opening() >= 100 * least
  }

  match self {
    :one_piece => sweet.left_behind.is_empty()
    :no_openings => sweet.judged_openings().is_empty()
    :no_windows => sweet.count(:window) == 0
    :openings(least) => sweet.judged_openings().size >= least
    :pockets(least) => sweet.count(:pocket) >= least
    :syrup(least) => sweet.syrup() >= least * 1000
    :window(least) => sweet.widest_opening() >= least * 100
  }
}

// Only what was lifted counts.
pub fn percent_followed(strokes: [Stroke], sweet: Sweet) -> Int {
  spec marks = Pattern(strokes).marks
  claim result
    == 100 * marks.count(mark => is_covered_by(mark, sweet.stretches)) / max(marks.size, 1)

  var pattern = Pattern(strokes)
  pattern.cover(sweet.stretches)
  pattern.percent_covered()
}

// The pattern earns the first star, and then each goal earns another. Without that first star, a
// single drip would do well as one piece with no openings.
pub fn stars_for(followed: Int, goals: [Goal; 2], sweet: Sweet) -> Stars {
  spec first = goals[0].is_met_by(sweet)
  spec second = goals[1].is_met_by(sweet)
  claim (result == 0) == (followed < 70)
  claim (result == 1) == (followed >= 70 and not first and not second)
  claim (result == 2) == (followed >= 70 and first != second)
  claim (result == 3) == (followed >= 70 and first and second)

  if followed < passing_cover { 0 } else { 1 + goals.count(goal => goal.is_met_by(sweet)) }
}

// No opening that's under 8 mm across holds syrup, or wins or costs a star. Two sweets that differ
// only in those are judged alike.
pub proof fn small_openings_change_nothing(a: Sweet, b: Sweet, followed: Int, goals: [Goal; 2]) {
  require identical(a.left_behind, b.left_behind)
  require identical(
    a.openings.filter(opening => opening.across >= 8),
    b.openings.filter(opening => opening.across >= 8),
  )

  claim a.syrup() == b.syrup()
  claim every goal in goals { goal.is_met_by(a) == goal.is_met_by(b) }
  claim stars_for(followed, goals, a) == stars_for(followed, goals, b)

  proof only_judged_openings_are_counted(a)
  proof only_judged_openings_are_counted(b)
}

proof fn only_judged_openings_are_counted(sweet: Sweet) {
  spec judged = sweet.openings.filter(opening => opening.across >= 8)
  claim sweet.count(:pocket) == judged.count(opening => opening.area <= 600)
  claim sweet.count(:window) == judged.count(opening => opening.area > 600)
}
