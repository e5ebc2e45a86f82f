// Coils of Jalebi, a game of piping batter into hot oil.
import ./game
import ./gauges { Gauges }
import ./keys
import ./stage { Stage }

view Page() {
  <main class="dark" on.keydown={keys.hold(event)} on.keyup={keys.release(event)}>
    <h1>"Coils of Jalebi"</h1>
    <div class="stage"><Stage/></div>
    <aside>
      <Gauges/>
      <button on.click={game.start_over()}>"Fresh pan"</button>
    </aside>
  </main>
}
