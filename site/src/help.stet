// How to play.
import icons { Icon }
import widgets/dialog
import ./menu { Sketch }
import ./rules/counter { patience }
import ./rules/day { day_length }
import ./rules/doneness { burning_time, darkening_time }
import ./rules/homing { least_span, widest_gap }
import ./rules/openings { largest_pocket, narrowest_opening, narrowest_pocket }
import ./rules/pan { Fall, soft_time }
import ./rules/pattern { Stroke, through }
import ./rules/wishes { Wish }
import ./units { area }

pub view Help() {
  var is_open = false

  <button
    class="ghost icon"
    aria-label="How to play"
    data-tip="How to play"
    on.click={@is_open = true}
  >
    <Icon name={icons.circle_question_mark}/>
  </button>
  if @is_open {
    <dialog.Dialog aria-label="How to make jalebi" on.close={@is_open = false}>
      <Instructions/>
      <StallInstructions/>
      <footer><button class="primary" on.click={@is_open = false}>"To the pan"</button></footer>
    </dialog.Dialog>
  }
}

view Instructions() {
  <h2>"How to make jalebi"</h2>
  <p>
    "Press and hold over the oil to pour. Your speed decides how the thread falls, and if you go too fast, it snaps."
  </p>
  <div class="falls">
    for fall in Fall.all {
      <figure>
        <Sketch
          strokes={[Stroke { path: through([(-110, 0), (110, 0)]), fall, height: 0.0 }]}
          box="-135 -35 270 70"
        />
        <figcaption>{caption(fall)}</figcaption>
      </figure>
    }
  </div>
  <dl>
    <dt>"Height"</dt>
    <dd>
      "Hold "
      <kbd>"W"</kbd>
      " or "
      <kbd>"↑"</kbd>
      " to raise the spout, and "
      <kbd>"S"</kbd>
      " or "
      <kbd>"↓"</kbd>
      " to lower it. A higher thread makes wider loops and waves, and snaps sooner."
    </dd>
    <dt>"Joining"</dt>
    <dd>
      "Batter is pale and soft for {soft_time / 1000} seconds. Strands join only where they cross while both are soft. A strand has to cross right over, since touching isn't enough. A joint has a bead, and a dark edge shows where there's none."
    </dd>
    <dt>"Rings"</dt>
    <dd>
      "Go {least_span} mm or more from where a strand begins, come back, and let go within {widest_gap} mm of there. If it hasn't crossed its start, and that's still soft, a flick of the wrist joins its ends, at no cost in batter. Only a strand's own start closes it, and one that snaps stays open."
    </dd>
    <dt>"Lifting"</dt>
    <dd>"The tongs take what's joined to the spot that you choose. The rest stays in the oil."</dd>
    <dt>"Syrup"</dt>
    <dd>
      "Joined batter closes openings. One holds syrup if a circle {narrowest_pocket} mm across fits inside it, and it's no more than {area(largest_pocket)}. Point at one after the lift to see its size."
    </dd>
    <dt>"Too small"</dt>
    <dd>
      "An opening that's under {narrowest_pocket} mm across holds no syrup, and never wins or costs a star. Under {narrowest_opening} mm, the batter fills it, and it's no opening at all."
    </dd>
  </dl>
}

view StallInstructions() {
  <h2>"The stall"</h2>
  <p>
    "Fry several sweets in one pan, and sell all that you can. A day lasts {day_length / 60_000} minutes from your first press over the oil, and the browser remembers your best."
  </p>
  <dl>
    <dt>"Customers"</dt>
    <dd>"Three wait at the counter, each for {patience / 1000} seconds, or until they buy."</dd>
    <dt>"Lifting"</dt>
    <dd>
      "A lift takes its piece out for good, and play goes on. The cone is refilled when you lift the last piece, or take a fresh pan."
    </dd>
    <dt>"Selling"</dt>
    <dd>
      "A sweet is raw while any of it is pale. Batter darkens from {darkening_time / 1000} seconds, and at {burning_time / 1000} it's black, and the sweet is burnt. In between, it goes to the best-paying customer whose wish it meets. Anything else is thrown away, at no charge."
    </dd>
    for wish in Wish.all {
      <dt>"{wish.title} ₹{wish.price}"</dt>
      <dd>"{wish.wording}"</dd>
    }
  </dl>
}

table caption(fall: Fall) -> Str {
  :loops => "Slow: loops"
  :waves => "Faster: waves"
  :line  => "Fastest: a line"
}
