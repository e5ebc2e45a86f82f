// Coils of Jalebi, a game of piping batter into hot oil.
import widgets/tabs
import widgets/tooltips
import ./controls { Advice, Buttons }
import ./game
import ./gauges { Gauges }
import ./help { Help }
import ./keys
import ./menu { Menu }
import ./report { Report }
import ./rules/day { Day }
import ./rules/round { Round }
import ./saved
import ./sound { SoundButton }
import ./stage { Stage }
import ./stall { Stall }
import ./tally { Tally }
import ./ticket { Ticket, Verdict }

// No handler goes round the code that lifts and records a sweet, or the code that clears the pan.
claim never uses saved.record except [game.lift_at]
claim never uses Storage.set except [saved.record, saved.record_day, sound.toggle]
claim never uses saved.record_day except [game.advance]
claim never uses Round.close_tongs except [game.lift_at]
claim never uses Round.new except [game.first_round, game.take_fresh_pan]
claim never uses Round.at_stove except [Day.new, Day.take_fresh_pan, Day.close_tongs]
claim never uses Day.new except [game.start_day]

view Page() {
  <main
    class="dark"
    class.at-stall={game.card == :stall}
    on.keydown={
      keys.hold(event)
      controls.press_key(event)
    }
    on.keyup={keys.release(event)}
    on.pointerdown={if not event.touch { sound.wake() }}
    on.pointerup={sound.wake()}
  >
    <header>
      <h1>"Coils of Jalebi"</h1>
      <Menu/>
      <div class="tools"><SoundButton/><Help/></div>
    </header>
    <div class="stage"><Stage/></div>
    <Advice/>
    <div class="counter">
      <tabs.Panel id="orders" class="ticket">
        if game.day is some(day) { <Stall day={day}/> } else { <Ticket/> }
      </tabs.Panel>
      if game.day is some(day) { <Report latest={day.latest}/> } else { <Verdict/> }
      <div class="panel">
        if game.phase is :lifted(sweet) { <Tally sweet={sweet}/> } else { <Gauges/> }
        <Buttons/>
      </div>
    </div>
    <tooltips.Tooltips/>
  </main>
}
