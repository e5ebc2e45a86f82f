// The kadai, an iron pan with two handles, and the oil in it.
import browser
import math { pi, tau }
import ../rules/pan { oil_radius }
import ../rules/vector { Vector }
import ./camera { Pen, add_circle, fill_circle, on_oil, scatter, stroke, stroke_circle }

const center = Vector {}
const rim_radius = 168.0
const rim_height = 14.0

pub fn draw_kadai(pen: Pen) {
  on_oil(pen, () => draw_glow(pen), above: -8.0)
  on_oil(pen, () => draw_iron(pen), above: rim_height)
  on_oil(pen, () => draw_oil(pen))
}

fn draw_glow(pen: Pen) {
  glow = pen.create_radial_gradient(0, 0, 150, 0, 0, 183)
  glow.add_color_stop(0, "rgb(255 110 20 / 0.9)")
  glow.add_color_stop(0.5, "rgb(230 70 20 / 0.28)")
  glow.add_color_stop(1, "rgb(200 40 20 / 0)")
  pen.fill_style = glow
  fill_between(pen, 150.0, 183.0)
}

// A gradient is slow to paint, so this leaves out a middle that the next layer would hide.
fn fill_between(pen: Pen, inner: F64, outer: F64) {
  pen.begin_path()
  for radius in [inner, outer] { add_circle(pen, center, radius) }

  pen.fill(:evenodd)
}

fn draw_iron(pen: Pen) {
  for side in [-1.0, 1.0] {
    pen.begin_path()
    pen.ellipse(side * 166.0, 0, 27, 36, 0, 0, tau)
    stroke(pen, "#120d0c", 8.0)
    stroke(pen, "#54463f", 5.0)
    stroke(pen, "#7d6a5e", 1.2)
  }

  wall = pen.create_linear_gradient(0, -rim_radius, 0, rim_radius)
  wall.add_color_stop(0, "#4a382c")
  wall.add_color_stop(0.5, "#261b15")
  wall.add_color_stop(1, "#130d0a")
  pen.fill_style = wall
  fill_between(pen, 140.0, rim_radius)

  // The dents were left by the hammer that shaped it.
  pen.begin_path()
  for i in 0..90 {
    add_circle(
      pen,
      Vector.polar(149.0 + 13.0 * scatter(i), pi + pi * F64(i) / 90.0),
      1.5 + 2.0 * scatter(i + 90),
    )
  }

  pen.fill_style = "rgb(255 220 170 / 0.045)"
  pen.fill()
  stroke_circle(pen, center, rim_radius, "#120d0c", 8.0)
  stroke_circle(pen, center, rim_radius, "#5e4e45", 5.0)
  stroke_circle(pen, Vector { y: -0.9 }, rim_radius, "#a08a78", 1.0)
}

fn draw_oil(pen: Pen) {
  oil = pen.create_radial_gradient(-25, -30, 10, 0, 0, oil_radius + 3.0)
  oil.add_color_stop(0, "#6e3f0b")
  oil.add_color_stop(0.7, "#4b2707")
  oil.add_color_stop(0.96, "#331903")
  oil.add_color_stop(1, "#7c4c14")
  pen.fill_style = oil
  fill_circle(pen, center, oil_radius + 3.0)

  // The stall's lamp is reflected at the back.
  for (radius, thickness) in [(137.0, 7.0), (126.0, 2.5)] {
    pen.begin_path()
    pen.arc(0, 0, radius, 1.13 * pi, 1.38 * pi)
    stroke(pen, "rgb(255 226 160 / 0.1)", thickness)
  }
}

// Small ripples spread where bubbles come up. The pen has to be on the oil.
pub fn draw_simmer(pen: Pen, seconds: F64) {
  for i in 0..22 {
    life = seconds * 0.45 + scatter(i)
    seed = i + 22 * life.floor().to_int_clamped()
    age = life.floor_mod(1.0)
    place = Vector.polar(138.0 * scatter(seed).sqrt(), tau * scatter(seed + 500))
    stroke_circle(pen, place, 0.6 + 7.0 * age, "rgb(255 205 120 / {0.2 * (1.0 - age)})", 0.6)
  }
}
