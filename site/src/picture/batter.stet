// Strands of batter, which are pale while they're soft and turn orange as they set. At the stall,
// they go on to burn.
import browser
import math { tau }
import ../rules/doneness { burning_time, darkening_time }
import ../rules/pan { Crossing, Pan, Stretch, soft_time }
import ../rules/vector { Vector }
import ./camera { Pen, add_circle, add_line, scatter, stroke, stroke_circle, stroke_line }
import ./runs { runs_of }

// The stretches are whole strands from the pan, in the order that they fell.
pub fn draw_strands(pen: Pen, pan: Pan, stretches: [Stretch], can_burn: Bool = false) {
  runs = runs_of(pan, stretches)
  oldest_look = if can_burn { burning_time } else { darkening_time }

  // A run's dark edge goes over all earlier batter, except at a joint. There it goes under the
  // batter that was soft when it landed, so that the two melt together.
  var melted = 0
  for run in runs {
    while runs.get(melted) is some(later) and later.laid_at < run.laid_at + soft_time {
      draw_edge(pen, later.melted, min(pan.now - later.laid_at, oldest_look), later.width)
      melted += 1
    }

    age = min(pan.now - run.laid_at, oldest_look)
    draw_edge(pen, run.bare, age, run.width)

    // Each layer starts further back than the last, and covers its round end, so no seam shows.
    overlap = if run.bare.is_empty() { 0 } else { 1 }
    stroke_line(pen, run.led_in(overlap), color(age, 0.0), run.width - 0.3)
    pen.begin_path()
    add_line(pen, run.led_in(overlap + 1).map(point => point - run.width * 0.15))
    stroke_roughly(pen, color(age, 17.0), run.width * 0.26)
  }
}

fn draw_edge(pen: Pen, lines: [List<Vector>], age: Int, width: F64) {
  if lines.is_empty() { return }
  pen.begin_path()
  for line in lines { add_line(pen, line) }

  stroke(pen, if age < soft_time { "hsl(36 75% 33%)" } else { color(age, -26.0) }, width + 1.3)
}

// The color jumps as the batter sets, and again as it burns, so that the player can see what will
// still join, and what will still sell.
fn color(age: Int, lighter: F64) -> Text {
  share = F64(age) / F64(soft_time)
  if share < 1.0 {
    return hsl(48.0 - 2.0 * share, 70.0 + 30.0 * share, min(88.0 - 14.0 * share + lighter, 99.0))
  }

  // Nothing is darker than burnt batter, so its edge is ashen, like its shine.
  if age >= burning_time { return hsl(0.0, 0.0, 4.0 + 0.9 * lighter.abs()) }

  fried = min(share - 1.0, 1.0)
  scorched = F64(max(age - darkening_time, 0)) / F64(burning_time - darkening_time)
  hsl(
    34.0 - 6.0 * fried - 10.0 * scorched + lighter * 0.5,
    100.0,
    (54.0 - 3.0 * fried + lighter) * (1.0 - 0.65 * scorched),
  )
}

// A frame has hundreds of these, and whole numbers are much quicker to write and to read back.
fn hsl(hue: F64, saturation: F64, lightness: F64) -> Text {
  whole = [hue, saturation, lightness].map(figure => figure.round().to_int_clamped())
  "hsl({whole[0]} {whole[1]}% {whole[2]}%)"
}

// Strokes all of the batter in one flat color, for a shadow or a glow.
pub fn draw_silhouette(pen: Pen, stretches: [Stretch], offset: Vector, shade: Str, thickness: F64) {
  pen.begin_path()
  for stretch in stretches {
    (from, to) = (stretch.segment.from.place() + offset, stretch.segment.to.place() + offset)
    if not stretch.continues { pen.move_to(from.x, from.y) }
    pen.line_to(to.x, to.y)
  }

  stroke_roughly(pen, shade, thickness)
}

// Rounding the thousands of corners in a heap is slow, and in a shadow or a shine it wouldn't show.
fn stroke_roughly(pen: Pen, shade: Str, thickness: F64) {
  pen.line_join = :miter
  pen.miter_limit = 1.2
  stroke(pen, shade, thickness)
  pen.line_join = :round
}

// Each joint has a bead, and a new one sends out a ripple. A bead is dark with a white glint, so
// that it shows on both pale and orange batter.
pub fn draw_joints(pen: Pen, pan: Pan, joints: [Crossing]) {
  beads = thin_out(joints[max(joints.size - 600, 0)..].map(joint => pan.place_of(joint)))
  fill_circles(pen, beads, 1.8, "#5e1200")
  fill_circles(pen, beads.map(bead => bead - 0.7), 0.5, "white")
  for joint in joints[max(joints.size - 12, 0)..] {
    age = F64(pan.age_of(pan.stretches[joint.over])) / 450.0
    if age < 1.0 {
      stroke_circle(
        pen,
        pan.place_of(joint),
        3.0 + 7.0 * age,
        "rgb(255 255 255 / {1.0 - age})",
        0.8,
      )
    }
  }
}

// A heap can have thousands of joints, whose beads would blot it out. So any 8 mm square that has
// more than six shows only its latest.
fn thin_out(beads: [Vector]) -> List<Vector> {
  var squares = Map<(Int, Int), List<Vector>>()
  for bead in beads {
    square = ((bead.x / 8.0).floor().to_int_clamped(), (bead.y / 8.0).floor().to_int_clamped())
    squares.get_or_insert(square, []).push(bead)
  }

  squares.values().flat_map(own => if own.size > 6 { own[own.size - 1..] } else { own[..] })
}

fn fill_circles(pen: Pen, centers: [Vector], radius: F64, shade: Str) {
  pen.begin_path()
  for center in centers { add_circle(pen, center, radius) }

  pen.fill_style = shade
  pen.fill()
}

// Soft batter fizzes.
pub fn draw_fizz(pen: Pen, pan: Pan) {
  pen.begin_path()
  for i, stretch in pan.stretches {
    if not pan.is_soft(stretch) { continue }
    age = F64(pan.age_of(stretch))
    life = age / 600.0 + scatter(i)
    seed = i * 9 + life.floor().to_int_clamped()
    drift = Vector.polar(3.0 + 3.5 * life.floor_mod(1.0), tau * scatter(seed))
    size = (0.4 + scatter(seed + 1)) * (1.0 - 0.6 * age / F64(soft_time))
    add_circle(pen, stretch.segment.to.place() + drift, size)
  }

  stroke(pen, "rgb(255 232 170 / 0.5)", 0.4)
}
