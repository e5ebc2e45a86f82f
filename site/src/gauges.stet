// The spout's speed and height, and the batter that's left.
import ./bands { Band, dial_share }
import ./game
import ./rules/spout { highest, lowest }

pub view Gauges() {
  live current = Band.of(game.stove.spout)
  live height = game.stove.spout.height.round().to_int_clamped()
  live seconds_left = F64(game.stove.batter_left) / 1000.0

  <section class="gauges" aria-label="The spout">
    <div class="gauge">
      <span>"Speed"</span>
      <div class="speed">
        for band in Band.all {
          <span class.current={band == @current} style.color={band.color}>{band.label}</span>
        }
        <i style.left="{(100.0 * dial_share(game.stove.spout)).round()}%"></i>
      </div>
    </div>
    <div class="gauge">
      <label for="height">"Height"</label>
      <input
        id="height"
        type="range"
        min={lowest}
        max={highest}
        value={@height}
        on.input={game.set_height(F64(value))}
      />
      <span id="height-figure">"{(F64(@height) / 10.0).to_fixed(1)} cm"</span>
    </div>
    <p class="keys">"Hold " <kbd>"W"</kbd> " to raise the spout, " <kbd>"S"</kbd> " to lower it"</p>
    <div class="gauge">
      <label for="batter">"Batter"</label>
      <progress id="batter" max={game.cone_size} value={game.stove.batter_left}></progress>
      <span id="batter-figure">"{@seconds_left.to_fixed(1)} s"</span>
    </div>
  </section>
}
