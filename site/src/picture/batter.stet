// Strands of batter, which are pale while they're soft and turn orange as they set.
import browser
import math { tau }
import ../rules/pan { Crossing, Pan, Stretch, soft_time }
import ../rules/vector { Vector }
import ./camera { Pen, add_circle, add_line, scatter, stroke, stroke_circle, stroke_line }

// Stretches that were laid within this many milliseconds are drawn in one stroke.
const run_time = 80

// `lead_in` is the point before the run, if its strand has one.
data Run { points: List<Vector>, lead_in: Vector?, laid_at: Int, width: F64 }

// `now` is the pan's time, which sets their color.
pub fn draw_strands(pen: Pen, stretches: [Stretch], now: Int) {
  runs = runs_of(stretches)

  // A run's dark edge goes under the batter that was soft when it landed, and over what had set.
  // So strands melt together where they've joined, and overlap where they haven't.
  var edged = 0
  for run in runs {
    while runs.get(edged) is some(later) and later.laid_at < run.laid_at + soft_time {
      stroke_line(pen, later.points, color(now - later.laid_at, -24.0), later.width + 1.3)
      edged += 1
    }

    stroke_line(pen, run.points, color(now - run.laid_at, 0.0), run.width - 0.3)
    shine = (if run.lead_in is some(point) { [point] + run.points } else { run.points }).map(
      point => point - run.width * 0.15
    )
    stroke_line(pen, shine, color(now - run.laid_at, 17.0), run.width * 0.26)
  }
}

fn runs_of(stretches: [Stretch]) -> List<Run> {
  var runs = List<Run>()
  for i, stretch in stretches {
    if stretch.continues
        and edit runs.last() is some(run)
        and stretch.laid_at < run.laid_at + run_time {
      run.points.push(stretch.segment.to.place())
      continue
    }

    runs.push(Run {
      points: [stretch.segment.from.place(), stretch.segment.to.place()],
      lead_in: if stretch.continues { stretches[i - 1].segment.from.place() } else { none },
      laid_at: stretch.laid_at,
      width: stretch.batter.width,
    })
  }

  runs
}

// The color jumps as the batter sets, so that the player can see what will still join.
fn color(age: Int, lighter: F64) -> Text {
  share = F64(age) / F64(soft_time)
  if share < 1.0 {
    return "hsl({48.0 - 2.0 * share} {70.0 + 30.0 * share}% {min(88.0 - 14.0 * share + lighter, 99.0)}%)"
  }

  fried = min(share - 1.0, 1.0)
  "hsl({34.0 - 6.0 * fried + lighter * 0.5} 100% {54.0 - 3.0 * fried + lighter}%)"
}

// Strokes all of the batter in one flat color, for a shadow or a glow.
pub fn draw_silhouette(pen: Pen, stretches: [Stretch], offset: Vector, shade: Str, thickness: F64) {
  pen.begin_path()
  for stretch in stretches {
    (from, to) = (stretch.segment.from.place() + offset, stretch.segment.to.place() + offset)
    if not stretch.continues { pen.move_to(from.x, from.y) }
    pen.line_to(to.x, to.y)
  }

  stroke(pen, shade, thickness)
}

// Each joint has a bead, and a new one sends out a ring. A heap can have thousands, and then only
// the latest are drawn.
pub fn draw_joints(pen: Pen, pan: Pan, joints: [Crossing]) {
  pen.begin_path()
  for joint in joints[max(joints.size - 600, 0)..] { add_circle(pen, pan.place_of(joint), 1.0) }
  pen.fill_style = "rgb(176 62 0 / 0.7)"
  pen.fill()
  for joint in joints[max(joints.size - 12, 0)..] {
    age = F64(pan.age_of(pan.stretches[joint.over])) / 450.0
    if age < 1.0 {
      stroke_circle(
        pen,
        pan.place_of(joint),
        3.0 + 7.0 * age,
        "rgb(255 255 255 / {1.0 - age})",
        0.8,
      )
    }
  }
}

// Soft batter fizzes.
pub fn draw_fizz(pen: Pen, pan: Pan) {
  pen.begin_path()
  for i, stretch in pan.stretches {
    if not pan.is_soft(stretch) { continue }
    age = F64(pan.age_of(stretch))
    life = age / 600.0 + scatter(i)
    seed = i * 9 + life.floor().to_int_clamped()
    drift = Vector.polar(3.0 + 3.5 * life.floor_mod(1.0), tau * scatter(seed))
    size = (0.4 + scatter(seed + 1)) * (1.0 - 0.6 * age / F64(soft_time))
    add_circle(pen, stretch.segment.to.place() + drift, size)
  }

  stroke(pen, "rgb(255 232 170 / 0.5)", 0.4)
}
