// The buttons and keys that do what a hand in the water would, and those that set the pace.
import icons { Icon }
import widgets/shortcuts { Command }
import ./pace
import ./programme
import ./rules/vector { Vector, xy }
import ./rules/waves { Rhythm }
import ./show

table Gesture | rhythm: Rhythm | label: Str | how: Str        | key: Str | sketch: Literal {
  scribble    | :chop          | "Chop"     | "scribble fast" | "1"      | "M2 18L6 6L10 18L14 6L18 18L22 6L26 18"
  drag        | :roll          | "Roll"     | "drag slowly"   | "2"      | "M2 15C10 0 18 24 26 9"
  circle      | :whirl         | "Whirl"    | "stir circles"  | "3"      | "M14 12a2 2 0 0 1 4 0a5 5 0 0 1-10 0a8 8 0 0 1 16 0q0 7-7 10"
  tap         | :knock         | "Knock"    | "just tap"      | "4"      | "M13 12h2M5 12a9 9 0 1 0 18 0a9 9 0 1 0-18 0"
}

type Order = raise(Rhythm) | call_off_gloves | push_island(Vector) | hurry

const island_step = 45.0

var listener = shortcuts.Listener()

live commands = Gesture.all.map(gesture => Command {
  id: Order.raise(gesture.rhythm),
  label: gesture.label,
  keys: gesture.key,
})
  + [
    Command { id: Order.call_off_gloves, label: "Call off the gloves", keys: "escape" },
    Command { id: Order.hurry, label: "Hurry", keys: "h" },
    Command { id: Order.hurry, label: "Hurry", keys: "shift+h" },
    island_command("west", "left", xy(-1.0, 0.0)),
    island_command("east", "right", xy(1.0, 0.0)),
    island_command("north", "up", xy(0.0, -1.0)),
    island_command("south", "down", xy(0.0, 1.0)),
  ]

fn island_command(name: Str, keys: shortcuts.Keys, direction: Vector) -> Command<Order> {
  Command { id: :push_island(direction * island_step), label: "Move the island {name}", keys }
}

pub fn press_key(event: KeyEvent) {
  // An Escape that closes a dialog does nothing else, however long it's held.
  if event.key == "Escape" and (programme.is_open or event.repeat) { return }
  order = @listener.press(event, @commands) else return
  match order {
    :raise(rhythm) => show.demonstrate(rhythm)
    :call_off_gloves => show.call_off_gloves()
    :push_island(step) => show.push_island(step)
    :hurry => if not programme.is_open and not event.repeat { pace.toggle_hurry() }
  }
}

pub view Gestures() {
  <div class="gestures" role="group" aria-label="Raise a swell">
    for gesture in Gesture.all {
      <button
        class="ticket"
        class.working={show.hands.gloves.has(gesture.rhythm)}
        aria-label={gesture.label}
        aria-keyshortcuts={gesture.key}
        on.click={show.demonstrate(gesture.rhythm)}
      >
        <svg viewBox="0 0 28 24" aria-hidden="true"><path d={gesture.sketch}/></svg>
        <span><b>{gesture.label}</b><small>{gesture.how}</small></span>
      </button>
    }
  </div>
}

// A button that's really disabled would lose the keyboard's focus at every landfall.
pub view Hurry() {
  <button
    class="ticket hurry"
    aria-label="Hurry"
    aria-keyshortcuts="H"
    aria-pressed={pace.is_hurrying}
    aria-disabled={show.is_ashore}
    on.click={pace.toggle_hurry()}
  >
    <Icon name={icons.fast_forward}/>
    <b>"Hurry"</b>
  </button>
}

pub view Pause() {
  <button
    class="ticket pause"
    aria-label={if pace.is_paused { "Play" } else { "Pause" }}
    on.click={pace.set_paused(not pace.is_paused)}
  >
    <Icon name={if pace.is_paused { icons.play } else { icons.pause }}/>
  </button>
}
