// The tongs, and a sweet as it rises from the oil and takes its syrup.
import browser
import ../rules/bounds { Bounds }
import ../rules/day { Lift }
import ../rules/doneness { Doneness }
import ../rules/openings { Opening, narrowest_pocket }
import ../rules/pan { Pan }
import ../rules/sweet { Sweet }
import ../rules/vector { Vector }
import ../units { exact_area }
import ./batter { draw_joints, draw_silhouette, draw_strands }
import ./camera { Pen, add_line, draw_label, fill_circle, on_oil, scatter, seen_at, stroke_line }

// How high the sweet is held, in millimeters.
pub const held_at = 42.0

// When each part of the lift begins, in seconds.
const rise_ends = 0.8
pub const syrup_arrives = 0.7
const draining_begins = 1.5

// Goes smoothly from 0 to 1 over `length` seconds.
fn ease(seconds: F64, length: F64) -> F64 {
  share = (seconds / length).clamp(0.0, 1.0)
  share * share * (3.0 - 2.0 * share)
}

pub fn draw_lift(pen: Pen, pan: Pan, sweet: Sweet, seconds: F64) {
  risen = ease(seconds, rise_ends)
  on_oil(pen, () => {
    draw_silhouette(
      pen,
      sweet.stretches,
      Vector { x: 6.0 * risen, y: 2.5 },
      "rgb(15 6 0 / 0.4)",
      6.0,
    )
    draw_strands(pen, pan, sweet.left_behind)
  })

  // The pan dims, so that what's left in it stands apart from what came out.
  pen.global_composite_operation = :source_atop
  pen.fill_style = "rgb(20 8 10 / {0.55 * risen})"
  pen.fill_rect(0, 0, camera.width, camera.height)
  pen.global_composite_operation = :source_over
  on_oil(pen, () => draw_sweet(pen, pan, sweet, seconds), above: held_at * risen)
  draw_tongs(pen, seen_at(sweet.grip, held_at * risen), 2.6)
}

// At the stall, a sweet rises at twice the speed, and then dwindles away to the picture's corner.
pub fn draw_leaving(pen: Pen, lift: Lift, now: Int) {
  seconds = 2.0 * F64(now - lift.pan.now) / 1000.0
  gone = ease(seconds - draining_begins, 1.0)
  if gone == 1.0 { return }
  pen.save()
  pen.translate(gone * (camera.width - 20.0), gone * 20.0)
  pen.scale(1.0 - gone, 1.0 - gone)
  on_oil(
    pen,
    () => draw_sweet(pen, lift.pan, lift.sweet, seconds, can_burn: true),
    above: held_at * ease(seconds, rise_ends),
  )
  pen.restore()
}

// A sweet that has long since drained.
pub fn draw_settled(pen: Pen, lift: Lift) { draw_sweet(pen, lift.pan, lift.sweet, 60.0) }

fn draw_sweet(pen: Pen, pan: Pan, sweet: Sweet, seconds: F64, can_burn: Bool = false) {
  for i, opening in sweet.openings {
    corner = opening.outlines[0][0]

    // The syrup sweeps across from the left.
    draw_filling(pen, opening, seconds - (corner.x + 150.0) / 600.0, scatter(i))
  }

  draw_drips(pen, sweet, seconds)
  draw_strands(pen, pan, sweet.stretches, can_burn)
  draw_joints(pen, pan, sweet.joints)
}

fn draw_filling(pen: Pen, opening: Opening, seconds: F64, chance: F64) {
  filled = ease(seconds - syrup_arrives, 0.3)
  drained = if opening.kind() == :window { ease(seconds - draining_begins, 0.8) } else { 0.0 }
  if filled == 0.0 or drained == 1.0 { return }
  pen.save()
  pen.global_alpha = filled
  pen.begin_path()
  for outline in opening.outlines { add_line(pen, outline) }
  if opening.kind() == :pinhole {
    pen.fill_style = "#b84a00"
    pen.fill()
  } else {
    pen.clip()
    draw_syrup(pen, Bounds.around(opening.outlines.flat_map(outline => outline)), drained, chance)
  }

  pen.restore()
}

// The pen is clipped to the opening that has these bounds.
fn draw_syrup(pen: Pen, bounds: Bounds, drained: F64, chance: F64) {
  (low, high, size) = (bounds.low, bounds.high, bounds.size())
  syrup = pen.create_linear_gradient(low.x, low.y, low.x + 0.4 * size.x, high.y)
  syrup.add_color_stop(0, "#8e0a1c")
  syrup.add_color_stop(0.55, "#d2201e")
  syrup.add_color_stop(1, "#ff7a28")
  pen.fill_style = syrup
  pen.fill_rect(low.x, low.y + drained * size.y, size.x, size.y)
  if drained > 0.0 { return }
  pen.fill_style = "rgb(255 255 255 / 0.8)"
  fill_circle(pen, low.toward(high, 0.36), 0.8 + 0.5 * chance)
}

// What the sweet can't hold drips from it for a few seconds.
fn draw_drips(pen: Pen, sweet: Sweet, seconds: F64) {
  for i in 0..min(24, sweet.stretches.size / 6) {
    fallen = (seconds - syrup_arrives - 0.4 - 2.2 * scatter(i)) / 0.45
    if not 0.0 < fallen < 1.0 { continue }
    source = sweet.stretches[i * 7919 % sweet.stretches.size].segment.to.place()
    drop = source + Vector { y: 3.0 + 26.0 * fallen * fallen }
    stroke_line(pen, [drop - Vector { y: 3.0 * fallen }, drop], "#f0481e", 2.0)
  }
}

// `tip` is a place in the picture, and `gap` is how far each jaw is from it.
pub fn draw_tongs(pen: Pen, tip: Vector, gap: F64) {
  hinge = tip + Vector { x: 34.0, y: -66.0 }
  for side in [-1.0, 1.0] {
    jaw = tip + Vector { x: side * gap }
    arm = [jaw, jaw.toward(hinge, 0.3) + Vector { x: side * 3.5 }, hinge]
    stroke_line(pen, arm, "#22252b", 3.6)
    stroke_line(pen, arm, if side < 0.0 { "#dfe4ea" } else { "#9aa3ae" }, 2.2)
  }

  camera.stroke_circle(pen, hinge + Vector { x: 2.0, y: -4.0 }, 4.2, "#dca63c", 1.8)
}

// This goes well above the tongs' tip, where a finger won't hide it.
pub fn draw_doneness(pen: Pen, tip: Vector, doneness: Doneness) {
  (word, color) = match doneness {
    :raw => ("Raw", "#fff3c9")
    :ready => ("Ready", "#b9e678")
    :burnt => ("Burnt", "#ff7a66")
  }

  draw_label(pen, word, Vector { x: tip.x - 12.0, y: max(tip.y - 36.0, 14.0) }, color)
}

pub fn draw_measure(pen: Pen, sweet: Sweet, aim: Vector) {
  if measure(sweet, aim) is some(text) {
    draw_label(pen, text, seen_at(aim) + Vector { y: 22.0 }, "white")
  }
}

// Describes the opening that the pointer is over. `aim` is the place on the oil that's behind it.
fn measure(sweet: Sweet, aim: Vector) -> Text? {
  place = camera.place_seen_at(seen_at(aim), held_at)
  opening = try sweet.openings.first_where(opening => opening.contains(place))
  verdict = match opening.kind() {
    :pinhole => "too small: under {narrowest_pocket} mm across"
    :pocket => "holds syrup"
    :window => "too wide"
  }

  "{exact_area(opening.area)}, {verdict}"
}
