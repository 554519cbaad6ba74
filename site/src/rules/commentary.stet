// Says in words what has just happened.
import ./assistance { Assistance }
import ./game { Game, Move }
import ./grid { Direction }

pub fn describe(game: Game, help: Assistance, is_open: Bool) -> Text {
  if game.is_won() {
    return "Got it! The battery stopped right under the hand hole."
  }

  if is_open {
    return "The box is open, so tilt it as you like. The yellow arrows show a shortest route."
  }

  move = game.last_move else return opening(game, help)
  if help.marks_battery { return outcome(game, move) }
  if move.length() == 0 {
    "You tilt it {move.direction.name}. Not a sound, and the needles stay put."
  } else {
    "You tilt it {move.direction.name}. Rattle, rattle, thunk. What do the scales say?"
  }
}

fn opening(game: Game, help: Assistance) -> Text {
  place = if help.marks_battery {
    "The scales put the battery at {game.battery.name()}."
  } else {
    "It's in there somewhere."
  }

  "{place} Tilt the box until it stops under the hand hole at {game.parcel.carton.hole.name()}."
}

fn outcome(game: Game, move: Move) -> Text {
  motion = if move.length() == 0 {
    "It didn't budge from {move.to.name()}."
  } else {
    "Thunk. It slid {move.direction.name} to {move.to.name()}."
  }

  if game.parcel.carton.grid.has(move.to.neighbor(move.direction)) {
    "{motion} There must be a partition {beyond(move.direction)}."
  } else {
    "{motion} That's the side of the box."
  }
}

table beyond(direction: Direction) -> Str {
  :up    => "above it"
  :right => "on its right"
  :down  => "below it"
  :left  => "on its left"
}
