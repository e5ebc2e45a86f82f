// The stall's clock and takings, and the customers at its counter.
import icons { Icon }
import ./bands { band_for }
import ./rules/counter { Customer, patience }
import ./rules/day { Day, day_length }
import ./rules/pattern { Stroke }
import ./saved
import ./sketches { WishSketch }

// From here on, a time is shown as running out.
const last_moments = 10_000

pub view Stall(day: Day) {
  <section class="stall" aria-label="The stall">
    <Till time_left={day_length - day.elapsed} takings={day.takings()}/>
    if day.is_closed() {
      <Closing takings={day.takings()}/>
    } else {
      <ul aria-label="Customers">
        for customer in day.counter.customers {
          <Waiting customer={customer} time_left={customer.time_left(day.elapsed)}/>
        }
      </ul>
    }
  </section>
}

view Till(time_left: Int, takings: Int) {
  live seconds = time_left.ceil_div(1000)

  <div class="till">
    <h2>"The stall"</h2>
    <span class.late={time_left <= last_moments}>
      <Icon name={icons.clock}/>
      <b id="clock" role="timer" aria-label="Time left">
        "{@seconds / 60}:{(@seconds % 60).zero_pad(2)}"
      </b>
    </span>
    <span>"Takings " <b id="takings">"₹{takings}"</b></span>
  </div>
}

view Closing(takings: Int) {
  <div class="closing">
    <h3>"Closing time"</h3>
    <p>"Today's takings " <b>"₹{takings}"</b></p>
    if saved.best_day is some(best) { <p>"Best day " <b>"₹{best}"</b></p> }
  </div>
}

view Waiting(customer: Customer, time_left: Int) {
  live wish = customer.wish
  live recipe = @wish.recipe()

  <li class="customer" class.late={time_left <= last_moments}>
    <WishSketch wish={@wish}/>
    <h3>{@wish.title}</h3>
    <span class="wording">{@wish.wording}</span>
    <span class="hint" style.color={band_for(@recipe.fall).color}>{hint(@recipe)}</span>
    <b class="price">"₹{@wish.price}"</b>
    <span class="time-left">"{time_left.ceil_div(1000)} s"</span>
    <i style.width="{100 * time_left / patience}%"></i>
  </li>
}

fn hint(recipe: Stroke) -> Text {
  speed = if recipe.fall == :loops { "Slow loops" } else { "Fast line" }
  "{speed}, {(recipe.height / 5.0).round() / 2.0} cm up"
}
