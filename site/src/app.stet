// Coils of Jalebi, a game of piping batter into hot oil.
import widgets/tabs
import widgets/tooltips
import ./controls { Advice, Buttons }
import ./game
import ./gauges { Gauges }
import ./help { Help }
import ./keys
import ./menu { Menu }
import ./report { Report }
import ./rules/attempt { Attempt }
import ./rules/day { Day }
import ./rules/round { Round }
import ./saved
import ./sound { SoundButton }
import ./stage { Stage }
import ./stall { Stall }
import ./tally { Tally }
import ./ticket { Ticket, Verdict }

// No handler goes round the code that lifts and records a sweet, or the code that clears the pan.
claim never uses saved.record except [game.lift_at]
claim never uses Storage.set except [saved.record, saved.record_day, sound.toggle]
claim never uses saved.record_day except [game.advance]
claim never uses Round.close_tongs except [game.lift_at]
claim never uses Attempt.new except [game.first_attempt, game.start_attempt]
claim never uses Round.new except [Attempt.new, Day.new, Day.take_fresh_pan, Day.close_tongs]
claim never uses Day.new except [game.start_day]

view Page() {
  <main
    class="dark"
    class.at-stall={game.play is :stall(_)}
    on.keydown={
      keys.hold(event)
      controls.press_key(event)
    }
    on.keyup={keys.release(event)}
    on.pointerdown={if not event.touch { sound.wake() }}
    on.pointerup={sound.wake()}
  >
    <header>
      <h1>"Coils of Jalebi"</h1>
      <Menu/>
      <div class="tools"><SoundButton/><Help/></div>
    </header>
    <div class="stage"><Stage/></div>
    <Advice/>
    <div class="counter">
      <tabs.Panel id="orders" class="ticket">
        match game.play {
          :order(attempt) => <Ticket order={attempt.order} followed={attempt.percent_followed()}/>
          :stall(day) => <Stall day={day}/>
        }
      </tabs.Panel>
      match game.play {
        :order(attempt) => <Verdict order={attempt.order} stars={attempt.score.stars}/>
        :stall(day) => <Report latest={day.latest}/>
      }
      <div class="panel">
        if game.phase is :lifted(sweet) { <Tally sweet={sweet}/> } else { <Gauges/> }
        <Buttons/>
      </div>
    </div>
    <tooltips.Tooltips/>
  </main>
}
