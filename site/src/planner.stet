// Planning a route, which is never saved.
import ./depot
import ./rules/grid { Direction }
import ./rules/itinerary { Itinerary }
import ./rules/scene { Scene }
import ./session
import ./settings

// This is none while planning is off.
pub var planned: Itinerary? = none

pub live is_on = @planned is not none
pub live is_offered = not session.notes.is_open and not session.game.is_won()

pub live now = Scene {
  order: depot.current,
  game: session.game,
  notes: session.notes,
  help: settings.help,
  ringed: session.ringed,
}

pub live lid = @now.chart()
pub live ghost = if @planned is some(planned) { @lid.ghost(planned.steps) } else { none }

task end_planning {
  restart on depot.current, @is_offered

  @planned = none
}

pub fn toggle() {
  @planned = if @is_offered and not @is_on { Itinerary(depot.current) } else { none }
}

// What an arrow key or a yellow button does.
pub fn steer(direction: Direction) {
  if @is_on { add_step(direction) } else { session.tilt(direction) }
}

fn add_step(direction: Direction) {
  shown = @lid
  if edit @planned is some(planned) { planned.add(shown, direction) }
}

pub fn take_back() {
  if edit @planned is some(planned) { planned.take_back() }
}
