// The row of orders, each with a sketch of its pattern, and then the stall.
import browser
import icons { Icon }
import math { pi }
import page
import widgets/tabs
import ./bands { band_for }
import ./game { Card }
import ./rules/orders { Order }
import ./rules/pattern { Stroke }
import ./rules/vector { Vector }
import ./saved

const cards: List<Card> = Order.all.map(order => Card.order(order)) + [Card.stall]

pub view Menu() {
  var row: HTMLElement? = none
  var is_crowded = false
  var is_at_end = false

  // The row is compared with all of the menu's room, or the button could keep itself needed.
  fn measure() {
    shown = @row else return
    room = page.rect("#menu")?.width else return
    @is_crowded = F64(shown.scroll_width) > room + 1.0
    @is_at_end = shown.scroll_left + F64(shown.client_width) >= F64(shown.scroll_width) - 8.0
  }

  fn turn() {
    shown = @row else return
    shown.scroll_by(
      left: if @is_at_end { -shown.scroll_width } else { shown.client_width },
      behavior: :smooth,
    )
  }

  fn watch(element: HTMLElement) {
    @row = element
    await page.watch_rect("#orders", _ => measure())
  }

  <div id="menu" class="menu" class.has-more={@is_crowded and not @is_at_end}>
    <tabs.Tabs
      id="orders"
      aria-label="Orders"
      items={cards}
      selected={game.card}
      on.select={game.choose(value)}
      on.mount={await watch(element)}
      on.scroll={measure()}
    >
      view label(card) {
        if card is :order(order) { <OrderCard order={order}/> } else { <StallCard/> }
      }
    </tabs.Tabs>
    if @is_crowded {
      <button
        class="plain turn"
        aria-label={if @is_at_end { "Back to the first cards" } else { "More cards" }}
        on.click={turn()}
      >
        <Icon name={if @is_at_end { icons.chevrons_left } else { icons.chevrons_right }}/>
        if @is_at_end { "back" } else { "more" }
      </button>
    }
  </div>
}

view StallCard() {
  <span class="order" data-tip="The stall">
    <span class="sr-only">
      "The stall" if saved.best_day is some(best) { ", best day ₹{best}" }
    </span>
    <Icon name={icons.store}/>
    <span class="stars" aria-hidden="true">
      if saved.best_day is some(best) { <b>"₹{best}"</b> } else { "stall" }
    </span>
  </span>
}

view OrderCard(order: Order) {
  live earned = saved.best.stars_for(order)

  <span class="order" data-tip={order.title}>
    <span class="sr-only">
      {order.title} if @earned > 0 { ", {@earned.with_noun("star", "stars")}" }
    </span>
    if order == :free_pan {
      <Icon name={icons.sparkles}/>
      <span class="stars" aria-hidden="true">"free"</span>
    } else {
      <Sketch strokes={order.strokes()} box="-135 -125 270 250"/>
      <span class="stars" aria-hidden="true">
        <b>{"★".repeat(@earned)}</b>{"★".repeat(3 - @earned)}
      </span>
    }
  </span>
}

pub view Sketch(strokes: [Stroke], box: Literal) {
  <svg viewBox={box} aria-hidden="true">
    for i, stroke in strokes key i {
      <polyline points={sketch(stroke)} stroke={band_for(stroke.fall).color}/>
    }
  </svg>
}

// Loops and waves are drawn larger than life, so that they show in a small picture.
fn sketch(stroke: Stroke) -> Text {
  places = stroke.places(3.0)
  var points = List<Text>()
  for i in 1..places.size {
    heading = (places[i] - places[i - 1]).angle()
    phase = 0.4 * F64(i)
    swing = match stroke.fall {
      :loops => Vector.polar(22.0, heading + phase)
      :waves => Vector.polar(15.0 * phase.sin(), heading + pi / 2.0)
      :line => Vector {}
    }

    point = places[i] + swing
    points.push("{point.x.round()},{point.y.round()}")
  }

  points.join(" ")
}
