// Puts the whole picture together.
import browser
import ../rules/stove { Stove }
import ../rules/vector { Vector }
import ./batter { draw_fizz, draw_joints, draw_silhouette, draw_strands }
import ./camera { Pen, on_oil }
import ./cone { draw_cone, draw_snaps }
import ./kadai { draw_kadai, draw_simmer }

// Wipes the canvas, gives it a pixel for each of the screen's, and sets its pen to millimeters.
pub fn prepare(canvas: HTMLCanvasElement, pen: Pen) {
  pixels = (F64(canvas.client_width) * min(window.device_pixel_ratio, 2.0)).round()
  scale = pixels / camera.width
  if F64(canvas.width) != pixels {
    canvas.width = pixels
    canvas.height = (camera.height * scale).round()
  }

  pen.set_transform(scale, 0.0, 0.0, scale, 0.0, 0.0)
  pen.clear_rect(0, 0, camera.width, camera.height + 1.0)
  pen.line_cap = :round
  pen.line_join = :round
}

pub fn draw_frying(pen: Pen, stove: Stove) {
  pan = stove.pan
  draw_kadai(pen)
  on_oil(pen, () => {
    draw_simmer(pen, F64(pan.now) / 1000.0)
    draw_silhouette(pen, pan.stretches, Vector { x: 1.0, y: 2.5 }, "rgb(20 8 0 / 0.4)", 6.0)
    draw_fizz(pen, pan)
    draw_strands(pen, pan.stretches, pan.now)
    draw_joints(pen, pan, pan.joints)
  })

  draw_cone(pen, stove)
  draw_snaps(pen, stove)
}
