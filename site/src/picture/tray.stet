// The tray at closing time, with each sweet that was sold.
import browser
import ../rules/day { Day, Sale }
import ../rules/vector { Vector }
import ./camera { Pen, draw_label, stroke }
import ./lifting { draw_settled }

// The part of the picture that the sweets are laid out in.
const origin = Vector { x: 20.0, y: 44.0 }
const room = Vector { x: 360.0, y: 288.0 }

// The height of a price, and the least width that a wish's name fits in beside it.
const label_height = 14.0
const named_width = 85.0

pub fn draw_tray(pen: Pen, day: Day) {
  pen.begin_path()
  pen.round_rect(9.0, 9.0, camera.width - 18.0, camera.height - 18.0, 22.0)
  pen.fill_style = "#1f3d22"
  pen.fill()
  stroke(pen, "#7a5518", 10.0)
  stroke(pen, "#dca63c", 6.0)
  sold = day.sales.size.with_noun("sweet", "sweets")
  draw_label(pen, "{sold} sold, for ₹{day.takings()}", Vector { x: 200.0, y: 32.0 }, "#ffb347")

  // There are about as many rows as columns.
  columns = F64(day.sales.size).sqrt().round().to_int_clamped()
  for i, sale in day.sales {
    cell = Vector { x: room.x / F64(columns), y: room.y / F64(day.sales.size.ceil_div(columns)) }
    corner = origin + Vector { x: cell.x * F64(i % columns), y: cell.y * F64(i / columns) }
    draw_sale(pen, sale, corner + cell / 2.0, cell)
  }
}

// A sweet is life size, unless it has to shrink to fit its cell.
fn draw_sale(pen: Pen, sale: Sale, center: Vector, cell: Vector) {
  bounds = sale.lift.sweet.bounds()
  (size, middle) = (bounds.size() + 12.0, bounds.middle())
  scale = min(1.0, min(cell.x / size.x, (cell.y - label_height) / size.y))
  pen.save()
  pen.translate(center.x, center.y - label_height / 2.0)
  pen.scale(scale, scale)
  pen.translate(-middle.x, -middle.y)
  draw_settled(pen, sale.lift)
  pen.restore()

  wish = sale.buyer.wish
  label = if cell.x < named_width { "₹{wish.price}" } else { "{wish.title} ₹{wish.price}" }
  draw_label(pen, label, center + Vector { y: scale * size.y / 2.0 + 3.0 }, "white")
}
