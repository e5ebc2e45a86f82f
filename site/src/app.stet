// Coils of Jalebi, a game of piping batter into hot oil.
import ./controls { Advice, Buttons }
import ./game
import ./gauges { Gauges }
import ./keys
import ./stage { Stage }
import ./tally { Tally }

view Page() {
  <main
    class="dark"
    on.keydown={
      keys.hold(event)
      controls.press_key(event)
    }
    on.keyup={keys.release(event)}
  >
    <header><h1>"Coils of Jalebi"</h1></header>
    <div class="stage"><Stage/></div>
    <Advice/>
    <div class="panel">
      if game.phase is :lifted(sweet) { <Tally sweet={sweet}/> } else { <Gauges/> }
      <Buttons/>
    </div>
  </main>
}
