// An order's pattern, as a faint stripe on the oil with a dot at each mark that's still to cover.
import browser
import ../bands { band_for }
import ../rules/pattern { Pattern, Stroke, leeway }
import ../rules/vector { Vector }
import ./camera { Pen, draw_label, fill_circle, on_oil, seen_at, stroke_line }

pub fn draw_guide(pen: Pen, strokes: [Stroke], pattern: Pattern) {
  on_oil(pen, () => {
    pen.global_alpha = 0.11
    for stroke in strokes {
      stroke_line(pen, stroke.path, band_for(stroke.fall).color, 1.4 * leeway(stroke.fall))
    }

    pen.global_alpha = 0.85
    for stroke in strokes { draw_arrow(pen, stroke) }
    for mark in pattern.marks {
      pen.fill_style = band_for(mark.fall).color
      if not mark.is_covered { fill_circle(pen, mark.place, 1.2) }
    }
  })
}

fn draw_arrow(pen: Pen, stroke: Stroke) {
  start = stroke.path[0]
  heading = (stroke.path[1] - start).angle()
  tip = start + Vector.polar(3.0, heading)
  wings = [2.5, -2.5].map(turn => tip + Vector.polar(8.0, heading + turn))
  stroke_line(pen, [wings[0], tip, wings[1]], band_for(stroke.fall).color, 2.0)
}

// Says how each stroke should fall, and from how high.
pub fn draw_captions(pen: Pen, strokes: [Stroke]) {
  for i, stroke in strokes {
    band = band_for(stroke.fall)
    number = if strokes.size > 1 { "{i + 1}. " } else { "" }
    caption = "{number}{band.label}, {(stroke.height / 10.0).to_fixed(0)} cm up"
    draw_label(pen, caption, caption_place(stroke), band.color)
  }
}

pub fn caption_place(stroke: Stroke) -> Vector {
  seen_at(stroke.path[0]) - Vector { y: 5.0 + 0.6 * leeway(stroke.fall) }
}
