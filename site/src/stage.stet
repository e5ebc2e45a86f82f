// The canvas, which runs the game a frame at a time and takes the pointer.
import browser
import ./frames
import ./game
import ./keys
import ./picture/camera
import ./picture/scene
import ./rules/vector { Vector }

// The pointer that's pressed on the pan. Any other is ignored until it lets go.
var pressed: Int? = none

live description: Text = match game.play {
  :stall(day) if day.is_closed() and day.sales.is_empty() => "An empty tray"
  :stall(day) if day.is_closed() => {
    sweets = day.sales.map(sale => "{sale.buyer.wish.title} ₹{sale.buyer.wish.price}")
    "A tray: {sweets.join(", ")}"
  }
  else => "A pan of hot oil"
}

pub view Stage() {
  <canvas
    role="img"
    aria-label={@description}
    on.mount={await run(element)}
    on.pointerdown={press(event)}
    on.pointermove={if @pressed is none or @pressed == event.id { follow(event) }}
    on.pointerup={release(event)}
    on.pointerleave={if not event.touch { game.look_away() }}
    on.contextmenu={if @pressed is not none { event.prevent_default() }}
    on.pointercancel={if @pressed == event.id { interrupt() }}
  ></canvas>
}

fn run(canvas: HTMLCanvasElement) {
  pen = canvas.get_context("2d") else return
  loop {
    now = await Window.next_frame()
    frames.advance_to(now, keys.climb)
    scene.prepare(canvas, pen)
    scene.draw(pen)
  }
}

fn place_of(event: PointerEvent) -> Vector {
  camera.place_under(Vector { x: event.x, y: event.y }, event.width)
}

// The hand is timed by its own events, since the first frame after a stall can have a time from
// before it.
fn follow(event: PointerEvent) {
  game.point_at(place_of(event))
  frames.advance_to(event.time_stamp, keys.climb)
}

fn press(event: PointerEvent) {
  if event.button != 0 or (@pressed is some(id) and id != event.id) { return }
  @pressed = event.id
  follow(event)
  game.begin_press(place_of(event), event.time_stamp)
}

fn release(event: PointerEvent) {
  if @pressed != event.id { return }
  @pressed = none
  follow(event)
  game.end_press(place_of(event), event.time_stamp)
}

fn interrupt() {
  @pressed = none
  game.interrupt()
}

task let_go_when_left {
  loop {
    await Window.wait_for(["blur"])
    interrupt()
    keys.release_all()
  }
}

// A hidden tab gets no frames, and its pan waits for the player to come back.
task pause_when_hidden {
  loop {
    await Window.wait_for(["visibilitychange"])
    frames.pause()
  }
}
