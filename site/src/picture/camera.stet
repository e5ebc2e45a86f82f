// The picture is measured in millimeters, like the pan, which it shows from a little in front.
import browser
import math { tau }
import ../rules/vector { Vector }

pub type Pen = CanvasRenderingContext2D

pub const width = 400.0
pub const height = 350.0
pub const middle = Vector { x: 200.0, y: 188.0 }

// Distances into the picture look shorter by `tilt`, and heights by `rise`.
pub const tilt = 0.86
const rise = 0.6

// The place on the oil that's under a pixel of a canvas that's this many pixels wide.
pub fn place_under(pixel: Vector, canvas_width: F64) -> Vector {
  place_seen_at(pixel * (width / canvas_width), 0.0)
}

// Where something that's this far above a place on the oil is in the picture.
pub fn seen_at(place: Vector, above: F64 = 0.0) -> Vector {
  middle + Vector { x: place.x, y: place.y * tilt - above * rise }
}

// This undoes `seen_at`.
pub fn place_seen_at(seen: Vector, above: F64) -> Vector {
  Vector { x: seen.x - middle.x, y: (seen.y - middle.y + above * rise) / tilt }
}

// Runs `draw` with a pen that takes places on the oil, or on a level that's `above` it.
pub fn on_oil(pen: Pen, draw: fn(), above: F64 = 0.0) {
  origin = seen_at(Vector {}, above)
  pen.save()
  pen.translate(origin.x, origin.y)
  pen.scale(1.0, tilt)
  draw()
  pen.restore()
}

// These add to the pen's path.
pub fn add_circle(pen: Pen, center: Vector, radius: F64) {
  pen.move_to(center.x + radius, center.y)
  pen.arc(center.x, center.y, radius, 0.0, tau)
}

pub fn add_line(pen: Pen, points: [Vector]) {
  for i, point in points {
    if i == 0 { pen.move_to(point.x, point.y) } else { pen.line_to(point.x, point.y) }
  }
}

// This uses the pen's fill style.
pub fn fill_circle(pen: Pen, center: Vector, radius: F64) {
  pen.begin_path()
  add_circle(pen, center, radius)
  pen.fill()
}

pub fn stroke_circle(pen: Pen, center: Vector, radius: F64, color: Str, thickness: F64) {
  pen.begin_path()
  add_circle(pen, center, radius)
  stroke(pen, color, thickness)
}

pub fn stroke_line(pen: Pen, points: [Vector], color: Str, thickness: F64) {
  pen.begin_path()
  add_line(pen, points)
  stroke(pen, color, thickness)
}

pub fn stroke(pen: Pen, color: Str, thickness: F64) {
  pen.stroke_style = color
  pen.line_width = thickness
  pen.stroke()
}

// Sets the pen's font, and gives the text's width, with its margins, and its height.
pub fn label_size(pen: Pen, text: Str) -> Vector {
  // However small the canvas is, its words are at least 11 pixels high.
  size = max(7.5, 11.0 * width / F64(max(pen.canvas.client_width, 1)))
  pen.font = "700 {size}px system-ui, sans-serif"
  Vector { x: pen.measure_text(text).width + 4.0, y: size }
}

// A label is moved sideways to stay in the picture.
pub fn label_middle(x: F64, size: Vector) -> F64 { min(max(x, size.x / 2.0), width - size.x / 2.0) }

pub fn draw_label(pen: Pen, text: Str, center: Vector, color: Str) {
  size = label_size(pen, text)
  pen.text_align = :center
  pen.stroke_style = "rgb(25 12 4 / 0.8)"
  pen.line_width = 0.3 * size.y
  x = label_middle(center.x, size)
  pen.stroke_text(text, x, center.y)
  pen.fill_style = color
  pen.fill_text(text, x, center.y)
}

// A number from 0 to 1 that looks random, and is the same in every frame.
pub fn scatter(seed: Int) -> F64 {
  ((F64(seed % 10_007) * 12.9898).sin() * 43_758.5453).floor_mod(1.0)
}
