// The orders, from the simplest to the hardest.
import ./goals { Goal }
import ./pattern { Stroke, crossed_circle, line, loops, spiral, through, waves }

// `batter` is how many seconds of pouring the cone holds.
pub table Order | title: Str       | batter: Size {
  first_coils   | "First coils"    | 12
  sugar_stick   | "Sugar stick"    | 4
  river         | "River ribbon"   | 6
  bangle        | "Bangle"         | 7
  syrup_lover   | "Extra syrup"    | 8
  classic       | "The classic"    | 12
  jaali         | "Jaali screen"   | 9
  kite          | "Festival kite"  | 12
  imarti        | "Wedding imarti" | 20
  free_pan      | "Your own pan"   | 20
}

pub table request(order: Order) -> Str {
  :first_coils => "A row of little loops, please. Go slowly, and the thread will coil by itself."
  :sugar_stick => "One straight stick. Move as you press, fast enough to pull the thread taut."
  :river       => "A ribbon like the river. Somewhere between slow and fast, the thread sways."
  :bangle      => "A bangle for my sister. Get back to your start before it sets, or it won't close."
  :syrup_lover => "All the syrup you can! Raise the spout for wider loops, but not too wide."
  :classic     => "The way my grandfather made it: a spiral, and then a stroke to tie its turns."
  :jaali       => "A lattice like the palace windows. Be quick, while the first bars are soft."
  :kite        => "A kite with a taut frame, a waving tail, and curls at the end of it."
  :imarti      => "A flower for the wedding. Close a quick ring, and then coil all the way round it."
  :free_pan    => "No one's waiting. Pipe your name, a creature, or the most syrup that you can catch."
}

// In milliseconds.
pub fn Order.full_cone(self) -> Size { 1000 * @batter }

pub fn Order.strokes(self) -> List<Stroke> {
  match self {
    :first_coils => [loops(through([(-110, 0), (110, 0)]), 40.0)]
    :sugar_stick => [line(through([(-110, 55), (110, -55)]))]
    :river => [waves(through(river_bed), 30.0)]
    :bangle => [line(crossed_circle(78.0))]
    :syrup_lover => [loops(spiral(85.0, 85.0, -0.02, 0.52).reversed(), 60.0)]
    :classic => [line(spiral(12.0, 88.0, 0.0, 2.6)), line(through([(-120, -28), (105, 24)]))]
    :jaali => [line(through(switchback)), line(through(switchback.map(((x, y)) => (y, x))))]
    :kite => [
      line(through(kite_frame)),
      waves(through(kite_tail), 20.0),
      loops(through(kite_curls), 30.0),
    ]
    :imarti => [line(crossed_circle(66.0)), loops(spiral(76.0, 76.0, -0.22, 0.76), 50.0)]
    :free_pan => []
  }
}

const river_bed: List<(Int, Int)> = [
  (-125, 30), (-70, -20), (-20, -25), (25, 20), (70, 25), (125, -25),
]

const switchback: List<(Int, Int)> = [(-85, -21), (55, -21), (55, 0), (-55, 0), (-55, 21), (75, 21)]
const kite_frame: List<(Int, Int)> = [(-40, 12), (80, -8), (90, -98), (0, -88), (-18, 35)]
const kite_tail: List<(Int, Int)> = [(40, -48), (-20, 12), (-55, 75)]
const kite_curls: List<(Int, Int)> = [(-62, 52), (-20, 85), (45, 90)]

// The free pan has no goals, and earns no stars.
pub table goals_of(order: Order) -> [Goal; 2]? {
  :first_coils => [:pockets(6), :one_piece]
  :sugar_stick => [:no_openings, :one_piece]
  :river       => [:no_openings, :one_piece]
  :bangle      => [:window(120), :one_piece]
  :syrup_lover => [:syrup(18), :no_windows]
  :classic     => [:openings(2), :one_piece]
  :jaali       => [:pockets(2), :one_piece]
  :kite        => [:window(50), :pockets(3)]
  :imarti      => [:window(60), :pockets(20)]
  :free_pan    => none
}

pub fn Order.next(self) -> Order? { Order.all.get(Int(self) + 1) }
