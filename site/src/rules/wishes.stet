// What the stall's customers wish for, and what they pay.
import ./pattern { Stroke, crossed_circle, line, loops, spiral, through }
import ./sweet { Sweet }

// In square millimeters.
const smallest_hoop = 3000
pub const smallest_dripper = 400
const largest_lace = 150

// Prices are in rupees.
pub table Wish | title: Str | price: Size | wording: Str {
  hoop         | "Hoop"     | 5           | "An opening of 30 cm² or more"
  twist        | "Twist"    | 10          | "3 to 5 openings with syrup"
  wheel        | "Wheel"    | 15          | "4 or more openings too wide"
  dripper      | "Dripper"  | 20          | "3 or more with syrup, each at least 4 cm²"
  lace         | "Lace"     | 25          | "6 or more with syrup, none over 1.5 cm²"
  feast        | "Feast"    | 40          | "20 ml of syrup or more"
}

pub fn Wish.is_met_by(self, sweet: Sweet) -> Bool {
  // Each wish means what it says, and no opening under 8 mm across counts for it or against it.
  spec openings = sweet.openings
  spec with_syrup = openings.count(it => it.across >= 8 and it.area <= 600)
  claim result == match self {
    :hoop => any it in openings { it.across >= 8 and it.area >= 3000 }
    :twist => 3 <= with_syrup <= 5
    :wheel => openings.count(it => it.across >= 8 and it.area > 600) >= 4
    :dripper => openings.count(it => it.across >= 8 and 400 <= it.area <= 600) >= 3
    :lace => with_syrup >= 6 and not any it in openings { it.across >= 8 and 150 < it.area <= 600 }
    :feast => sweet.syrup() >= 20_000
  }

  pockets = sweet.areas(:pocket)
  match self {
    :hoop => sweet.widest_opening() >= smallest_hoop
    :twist => 3 <= pockets.size <= 5
    :wheel => sweet.count(:window) >= 4
    :dripper => pockets.count(area => area >= smallest_dripper) >= 3
    :lace => pockets.size >= 6 and pockets.all(area => area <= largest_lace)
    :feast => sweet.syrup() >= 20_000
  }
}

// One way to make it, for its sketch and its hint.
pub fn Wish.recipe(self) -> Stroke {
  match self {
    :hoop => line(crossed_circle(45.0))
    :twist => loops(through([(-40, 0), (40, 0)]), 40.0)
    :wheel => loops(through([(-100, 0), (100, 0)]), 80.0)
    :dripper => loops(through([(-75, 0), (75, 0)]), 55.0)
    :lace => loops(through([(-70, 0), (70, 0)]), 25.0)
    :feast => loops(spiral(90.0, 90.0, -0.08, 0.58).reversed(), 60.0)
  }
}
