import browser
import widgets/shortcuts { Command }
import ./planner
import ./rules/grid { Direction }
import ./session

pub type Shortcut =
  | tilt(Direction)
  | pencil(Direction)
  | move_ring(Direction)
  | rub_out_ring
  | start_over
  | plan
  | take_back
  | run_or_stop

pub const commands: List<Command<Shortcut>> = [
  Command { id: :tilt(:up), label: "Tilt up", keys: "up" },
  Command { id: :tilt(:left), label: "Tilt left", keys: "left" },
  Command { id: :tilt(:down), label: "Tilt down", keys: "down" },
  Command { id: :tilt(:right), label: "Tilt right", keys: "right" },
  Command { id: :pencil(:up), label: "Wall above", keys: "shift+up" },
  Command { id: :pencil(:left), label: "Wall on the left", keys: "shift+left" },
  Command { id: :pencil(:down), label: "Wall below", keys: "shift+down" },
  Command { id: :pencil(:right), label: "Wall on the right", keys: "shift+right" },
  Command { id: :move_ring(:up), label: "Ring up", keys: "i" },
  Command { id: :move_ring(:left), label: "Ring left", keys: "j" },
  Command { id: :move_ring(:down), label: "Ring down", keys: "k" },
  Command { id: :move_ring(:right), label: "Ring right", keys: "l" },
  Command { id: :rub_out_ring, label: "Rub out the ring", keys: "escape" },
  Command { id: :start_over, label: "Start over", keys: "r" },
  Command { id: :plan, label: "Plan a route", keys: "p" },
  Command { id: :take_back, label: "Take back", keys: "backspace" },
  Command { id: :run_or_stop, label: "Tilt for real, or stop", keys: "g" },
]

var listener = shortcuts.Listener()

pub fn press(event: KeyEvent) {
  shortcut = @listener.press(in_ascii(event), commands) else return

  // A key that's held down mustn't run up the score.
  if event.repeat { return }
  match shortcut {
    :tilt(direction) => planner.steer(direction)
    :pencil(side) => session.pencil_beside(side)
    :move_ring(direction) => session.move_ring(direction)
    :rub_out_ring => session.rub_out_ring()
    :start_over => session.start_over()
    :plan => planner.toggle()
    :take_back => planner.take_back()
    :run_or_stop => planner.run_or_stop()
  }
}

// A key that types a character outside ASCII stands for the letter in its place on a US keyboard.
fn in_ascii(event: KeyEvent) -> KeyEvent {
  if event.key.bytes.is_ascii() or holds_alt_graph(event) { return event }
  letter = event.code.strip_prefix("Key") else return event
  KeyEvent { ..event, key: letter.lower_ascii() }
}

// Where the right Alt key types characters such as ł and ®, it doesn't set `event.alt`.
fn holds_alt_graph(event: KeyEvent) -> Bool {
  key = browser.event_of(event.handle)?.as<KeyboardEvent>() else panic("a handler has its event")
  key.get_modifier_state("AltGraph")
}
