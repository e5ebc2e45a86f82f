// Puts the whole picture together.
import browser
import ../game
import ../rules/day { Day }
import ../rules/pan { Pan, Stretch }
import ../rules/pattern { Stroke }
import ../rules/vector { Vector }
import ./batter { draw_fizz, draw_joints, draw_silhouette, draw_strands }
import ./camera { Pen, on_oil, seen_at }
import ./cone { draw_cone, tip_of }
import ./guide { caption_place, draw_captions, draw_guide }
import ./kadai { draw_kadai, draw_simmer }
import ./lifting { draw_doneness, draw_leaving, draw_lift, draw_measure, draw_tongs }
import ./notices { draw_late_crossing, draw_late_ring, draw_snaps }
import ./tray { draw_tray }

// A tray can hold a whole day's batter, which is too much to draw in every frame.
var drawn_tray: OffscreenCanvas? = none

// Wipes the canvas, gives it a pixel for each of the screen's, and sets its pen to millimeters.
pub fn prepare(canvas: HTMLCanvasElement, pen: Pen) {
  pixels = (F64(canvas.client_width) * min(window.device_pixel_ratio, 2.0)).round()
  scale = pixels / camera.width
  rows = (camera.height * scale).round()
  if F64(canvas.width) != pixels { canvas.width = pixels }
  if F64(canvas.height) != rows { canvas.height = rows }

  pen.set_transform(scale, 0.0, 0.0, scale, 0.0, 0.0)
  pen.clear_rect(0, 0, camera.width, camera.height + 1.0)
  pen.line_cap = :round
  pen.line_join = :round
}

pub fn draw(pen: Pen) {
  if game.play is :stall(day) and day.is_closed() {
    show_tray(pen, day)
  } else {
    if @drawn_tray is not none { @drawn_tray = none }
    draw_pan(pen)
  }
}

fn show_tray(pen: Pen, day: Day) {
  if @drawn_tray is some(drawn) and drawn.width == pen.canvas.width {
    pen.reset_transform()
    pen.draw_image(drawn, 0, 0)
    return
  }

  draw_tray(pen, day)
  drawn = OffscreenCanvas(pen.canvas.width, pen.canvas.height)
  copier = drawn.get_context("2d") else return
  copier.draw_image(pen.canvas, 0, 0)
  @drawn_tray = drawn
}

fn draw_pan(pen: Pen) {
  stove = game.stove
  aim = game.aim
  draw_kadai(pen)
  on_oil(pen, () => draw_simmer(pen, F64(stove.pan.now) / 1000.0))

  // This goes under the rest, so that it never hides the next move.
  if game.play is :stall(day) and day.latest is some((lift, _)) {
    draw_leaving(pen, lift, stove.pan.now)
  }

  match game.phase {
    :piping => {
      var strokes = List<Stroke>()
      if game.play is :order(attempt) {
        strokes = attempt.order.strokes()
        draw_guide(pen, strokes, attempt.pattern)
      }

      on_oil(pen, () => draw_frying(pen, stove.pan, []))
      draw_cone(pen, stove)
      if stove.flow is :stopped { draw_captions(pen, strokes) }
      draw_snaps(pen, stove)
      draw_late_crossing(pen, stove.pan)
      draw_late_ring(pen, stove, tip_of(stove.spout), strokes.map(caption_place))
    }
    :choosing(chosen) => {
      on_oil(pen, () => draw_frying(pen, stove.pan, chosen))
      draw_tongs(pen, seen_at(aim), if chosen.is_empty() { 7.0 } else { 4.0 })
      if game.doneness is some(doneness) { draw_doneness(pen, seen_at(aim), doneness) }
      draw_late_ring(pen, stove, seen_at(aim), [])
    }
    :lifted(sweet) => {
      draw_lift(pen, stove.pan, sweet, game.seconds_lifted)
      if game.seconds_lifted > 1.0 and game.is_inspecting { draw_measure(pen, sweet, aim) }
    }
  }
}

// The stretches that are `chosen` glow.
fn draw_frying(pen: Pen, pan: Pan, chosen: [Stretch]) {
  draw_silhouette(pen, pan.stretches, Vector { x: 1.0, y: 2.5 }, "rgb(20 8 0 / 0.4)", 6.0)
  draw_silhouette(pen, chosen, Vector {}, "rgb(255 255 255 / 0.45)", 11.0)
  draw_fizz(pen, pan)
  draw_strands(pen, pan, pan.stretches, can_burn: game.play is :stall(_))
  draw_joints(pen, pan, pan.joints)
}
