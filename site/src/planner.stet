// Planning a route, which is never saved, and tilting it for real.
import ./depot
import ./rules/game { Move }
import ./rules/grid { Direction }
import ./rules/itinerary { Itinerary }
import ./saves
import ./session
import ./settings

// This is none while planning is off.
pub var planned: Itinerary? = none

pub live is_on = @planned is not none
pub live is_running = @planned is some(planned) and planned.is_running()
pub live can_run = next_move() is not none
pub live is_offered = not session.notes.is_open and not session.game.is_won()
pub live ghost = if @planned is some(planned) { session.chart.ghost(planned.steps) } else { none }

task end_planning {
  restart on depot.current, @is_offered

  @planned = none
}

task interrupt_run {
  run while session.is_asking or (@planned?.is_disturbed(session.scene) else false)

  stop()
}

task keep_running {
  run while @is_running

  loop {
    await sleep(500ms)
    tilt_next()
  }
}

pub fn toggle() {
  claim never uses saves.save

  @planned = if @is_offered and not @is_on { Itinerary(depot.current) } else { none }
}

// What an arrow key or a yellow button does.
pub fn steer(direction: Direction) {
  if @is_on { add_step(direction) } else { session.tilt(direction) }
}

fn add_step(direction: Direction) {
  claim never uses saves.save

  if edit @planned is some(planned) { planned.add(session.chart, direction) }
}

pub fn take_back() {
  claim never uses saves.save

  if edit @planned is some(planned) { planned.take_back() }
}

pub fn run_or_stop() {
  if @is_running { stop() } else { tilt_next() }
}

pub fn stop() {
  if edit @planned is some(planned) { planned.stop() }
}

fn next_move() -> Move? {
  // A tilt does nothing while the saves are awaited, which would pass for a surprise.
  if saves.state.takes_play { @planned?.next_move(session.scene) } else { none }
}

fn tilt_next() {
  // The game changes only by one ordinary tilt, which is the one that the plan allows.
  claim never uses saves.save except [session.tilt]
  claim session.tilt.calls.size <= 1
  claim before session.tilt(direction) {
    last next_move returned some(move) and move.direction == direction
  }

  move = next_move() else return
  session.tilt(move.direction)
  if not settings.help.marks_battery { session.ring(move.to) }
  if edit @planned is some(planned) { planned.check_off(move.to, session.scene) }
}
