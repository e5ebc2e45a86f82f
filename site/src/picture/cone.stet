// The cloth cone that the batter comes from, its thread, and the dial on the oil below it.
import browser
import math { pi, tau }
import ../bands { Band, dial_share }
import ../rules/bounds { Bounds }
import ../rules/spout { Spout }
import ../rules/stove { Stove }
import ../rules/vector { Vector }
import ./camera {
  Pen, draw_label, fill_circle, on_oil, seen_at, stroke, stroke_circle, stroke_line,
}

pub const raw_batter = "#f9f0d2"

// Where the cone's tip is in the picture.
pub fn tip_of(spout: Spout) -> Vector { seen_at(spout.place, spout.height) }

pub fn draw_cone(pen: Pen, stove: Stove) {
  spout = stove.spout
  tip = tip_of(spout)
  on_oil(pen, () => draw_dial(pen, spout))
  draw_thread(pen, stove, tip)
  pen.save()
  pen.translate(tip.x, tip.y)
  pen.rotate(0.3 + (spout.velocity.x / 1200.0).clamp(-0.3, 0.3))
  draw_cloth(pen)
  pen.restore()
  if stove.flow is not :stopped {
    current = Band.of(spout)
    draw_label(pen, current.label, tip + Vector { x: -24.0, y: -10.0 }, current.color)
  }
}

// The circle is as wide as the coils would be, and the arc on it fills as the spout speeds up.
fn draw_dial(pen: Pen, spout: Spout) {
  radius = spout.coil_radius() + 4.0
  pen.fill_style = "rgb(0 0 0 / 0.18)"
  fill_circle(pen, spout.place, 3.0)
  stroke_circle(pen, spout.place, radius, "rgb(255 255 255 / 0.22)", 0.6)
  pen.begin_path()
  pen.arc(spout.place.x, spout.place.y, radius, -pi / 2.0, tau * dial_share(spout) - pi / 2.0)
  stroke(pen, Band.of(spout).color, 1.4)
}

fn draw_thread(pen: Pen, stove: Stove, tip: Vector) {
  spout = stove.spout
  below = seen_at(spout.place)
  match stove.flow {
    :stopped => {
      pen.set_line_dash([0.5, 3.0])
      stroke_line(pen, [tip, below], "rgb(255 255 255 / 0.35)", 0.7)
      pen.set_line_dash([])
    }
    :dropping(seconds) => {
      end = tip.toward(below, 0.85 * min(seconds / spout.drop_seconds(), 1.0))
      stroke_line(pen, [tip, end], raw_batter, 2.4)
      pen.fill_style = raw_batter
      fill_circle(pen, end, 2.2)
    }
    :landed(thread, ..) => {
      (foot, bend) = (seen_at(thread.foot), tip.toward(below, 0.8))
      pen.begin_path()
      pen.move_to(tip.x, tip.y)
      pen.quadratic_curve_to(bend.x, bend.y, foot.x, foot.y)
      stroke(pen, "#d9bf72", spout.thread_width() * 0.8)
      stroke(pen, raw_batter, spout.thread_width() * 0.55)
    }
  }
}

// How far the cloth below can reach from its tip, with a little to spare. It's 55 mm tall and 14 to
// each side, and `draw_cone` leans it to the right by up to 0.6 radians.
const cloth_reach = Bounds { low: Vector { x: -18.0, y: -58.0 }, high: Vector { x: 42.0, y: 3.0 } }

pub fn cone_bounds(tip: Vector) -> Bounds {
  Bounds { low: tip + cloth_reach.low, high: tip + cloth_reach.high }
}

// The cone's tip is at the pen's origin.
fn draw_cloth(pen: Pen) {
  cloth = pen.create_linear_gradient(-14, 0, 14, 0)
  cloth.add_color_stop(0, "#fffaf0")
  cloth.add_color_stop(1, "#c9b493")
  pen.fill_style = cloth
  pen.fill(
    Path2D(
      "M-3 -6 C-8 -16 -16 -26 -12 -35 C-10 -40 -5 -41 -3 -43 L-8 -53 Q-3 -50 0 -55 Q4 -50 9 -52 L3 -43 C5 -41 10 -40 12 -35 C16 -26 8 -16 3 -6 Z"
    )
  )
  pen.stroke_style = "rgb(120 90 50 / 0.35)"
  pen.line_width = 0.6
  pen.stroke(Path2D("M-1 -42 Q-8 -34 -5 -22 M1 -42 Q7 -34 4 -18 M0 -44 L-2 -50 M1 -44 L4 -49"))
  pen.fill_style = "#c9303e"
  pen.fill(Path2D("M-4.5 -45 H4.5 V-41.5 H-4.5 Z"))
  pen.fill_style = "#dca63c"
  pen.fill(Path2D("M-1.6 0.5 L-4 -8 H4 L1.6 0.5 Z"))
}
