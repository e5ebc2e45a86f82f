// The buttons and shortcuts for what the player can do now, and a line that says what that is.
import widgets/shortcuts
import ./game
import ./photo
import ./rules/attempt { Attempt }
import ./rules/day { Day }
import ./rules/doneness { Doneness }

table Command  | label: Str       | keys: shortcuts.Keys {
  take_tongs   | "Lift it out"    | "l"
  keep_piping  | "Keep piping"    | "escape"
  start_over   | "Fresh pan"      | "r"
  next_order   | "Next order"     | "n"
  watch_cook   | "Show me"        | "m"
  save_picture | "Save a picture" | "p"
  take_over    | "My turn"        | "r"
  new_day      | "New day"        | "n"
}

live offered: List<Command> = match game.play {
  :order(attempt) => offered_for(attempt)
  :stall(day) => offered_at_stall(day)
}

// Your own pan has no pattern for the cook to show.
fn offered_for(attempt: Attempt) -> List<Command> {
  match attempt.round.phase {
    _ if attempt.round.is_cooks() => [:take_over]
    :piping if attempt.order == :free_pan => [:take_tongs, :start_over]
    :piping => [:take_tongs, :start_over, :watch_cook]
    :choosing(_) => [:keep_piping, :start_over]
    :lifted(_) if attempt.score.stars > 0 => [:next_order, :start_over, :save_picture]
    :lifted(_) if attempt.order == :free_pan => [:start_over, :save_picture]
    :lifted(_) => [:start_over, :watch_cook, :save_picture]
  }
}

fn offered_at_stall(day: Day) -> List<Command> {
  match day.round.phase {
    // A lift that comes a moment too late mustn't land on New day, and clear the tray unseen.
    _ if day.is_closed() => [:save_picture, :new_day]
    :choosing(_) => [:keep_piping, :start_over]
    else => [:take_tongs, :start_over]
  }
}

live is_closed = game.play is :stall(day) and day.is_closed()
live has_just_closed = game.play is :stall(day) and day.has_just_closed()

var listener = shortcuts.Listener()

fn is_possible(command: Command) -> Bool {
  match command {
    :take_tongs => game.can_lift
    :keep_piping => game.stove.batter_left > 0

    // These take the place of the pan's buttons, which the player may be about to press.
    :new_day | :save_picture => not @has_just_closed
    else => true
  }
}

fn run(command: Command) {
  if not is_possible(command) { return }
  match command {
    :take_tongs => game.take_tongs()
    :keep_piping => game.keep_piping()
    :start_over | :take_over => game.start_over()
    :save_picture => photo.save_picture("jalebi")
    :new_day => game.start_day()
    :watch_cook => game.watch_cook()
    :next_order => game.start_next_order()
  }
}

// A button's place is taken by another as soon as it's pressed, so a double click counts once.
fn click(command: Command, event: PointerEvent) {
  if event.click_count < 2 { run(command) }
}

pub fn press_key(event: KeyEvent) {
  commands = @offered.map(id => shortcuts.Command { id, label: id.label, keys: id.keys })
  if @listener.press(event, commands) is some(command) { run(command) }
}

pub view Buttons() {
  <div class="buttons">
    for i, command in @offered key i {
      <button
        class.primary={
          if @is_closed { command == :new_day } else { i == 0 and command != :keep_piping }
        }
        aria-label={command.label}
        disabled={not is_possible(command)}
        on.click={click(command, event)}
      >
        {command.label}
        <shortcuts.KeyCaps keys={command.keys}/>
      </button>
    }
  </div>
}

live advice: Text = match game.phase {
  _ if game.play is :stall(day) => stall_advice(day, game.doneness)
  :lifted(_) if game.is_watching =>
    "That's how it's done. Press and hold over the oil to make your own."
  _ if game.is_watching => "The cook is showing you how. Press and hold over the oil to take over."
  :piping if game.stove.batter_left == 0 => "The batter has run out. Take a fresh pan."
  :piping if game.can_lift => "Pale batter joins whatever crosses it. Orange batter has set."
  :piping => "Press and hold over the oil to pour."
  :choosing(_) => "Choose a spot for the tongs. Only what's joined to it will come out."
  :lifted(sweet) => how_it_held(sweet.percent_lifted(), sweet.pieces_left, sweet.late_crossings)
}

// Each of these fits on one line of a phone.
fn stall_advice(day: Day, doneness: Doneness?) -> Str {
  stove = day.round.stove
  match doneness {
    _ if not day.has_begun => "Press and hold over the oil to begin the day."
    _ if day.is_closed() => "The stall has closed. Here's what you sold."
    some(:raw) => "This piece is raw. Wait for all of it to set."
    some(:ready) => "This piece is ready."
    some(:burnt) => "This piece is burnt."
    _ if day.round.phase is :choosing(_) => "Choose a piece for the tongs."
    _ if stove.batter_left == 0 => "The batter has run out. Take a fresh pan."
    _ if stove.pan.stretches.is_empty() => "Press and hold over the oil to pour."
    else => "Lift a sweet once it's set, before it's black."
  }
}

fn how_it_held(percent_lifted: Int, pieces_left: Int, late_crossings: Int) -> Text {
  left = pieces_left.with_noun("loose piece", "loose pieces")
  held = if pieces_left == 0 {
    "It all came out in one piece."
  } else {
    "{percent_lifted}% of the batter came out, and {left} stayed in the oil."
  }

  late = late_crossings.with_noun("crossing", "crossings")
  if late_crossings == 0 { held } else { "{held} {late} came too late to join." }
}

// The style sheet keeps room for this, so that no advice is cut off, or moves the pan.
const longest_advice = how_it_held(99, 100, 10_000)

pub view Advice() {
  <p class="advice" role="status" data-longest={longest_advice}><span>{@advice}</span></p>
}
