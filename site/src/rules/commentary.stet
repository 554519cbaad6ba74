// Says in words what has just happened.
import ./assistance { Assistance }
import ./game { Game, Move }
import ./grid { Direction }

pub fn describe(game: Game, help: Assistance, is_open: Bool) -> Text {
  if game.is_won() {
    return "Got it! The battery stopped right under the hand hole."
  }

  if is_open {
    return "The box is open, so tilt it as you like. The yellow arrows show a shortest route."
  }

  move = game.last_move else return opening(game, help)
  if help.marks_battery { return outcome(game, move) }
  if move.length() == 0 {
    "You tilt it {move.direction.name}. Not a sound, and the needles stay put."
  } else {
    "You tilt it {move.direction.name}. Rattle, rattle, thunk. What do the scales say?"
  }
}

fn opening(game: Game, help: Assistance) -> Text {
  place = if help.marks_battery {
    "The scales put the battery at {game.battery.name()}."
  } else {
    "It's in there somewhere."
  }

  "{place} Tilt the box until it stops under the hand hole at {game.parcel.carton.hole.name()}."
}

fn outcome(game: Game, move: Move) -> Text {
  motion = if move.length() == 0 {
    "It didn't budge from {move.to.name()}."
  } else {
    "Thunk. It slid {move.direction.name} to {move.to.name()}."
  }

  if game.parcel.carton.grid.has(move.to.neighbor(move.direction)) {
    "{motion} There must be a partition {beyond(move.direction)}."
  } else {
    "{motion} That's the side of the box."
  }
}

table beyond(direction: Direction) -> Str {
  :up    => "above it"
  :right => "on its right"
  :down  => "below it"
  :left  => "on its left"
}

// The two games may have any partitions, so the words can't give one away.
pub proof fn says_only_what_the_battery_met(one: Game, other: Game, help: Assistance) {
  require one.parcel.carton.grid == other.parcel.carton.grid
  require one.parcel.carton.hole == other.parcel.carton.hole
  require one.battery == other.battery and one.last_move == other.last_move
  claim describe(one, help, false) == describe(other, help, false)
}

// With nothing marked, the two batteries may be anywhere. All that's told is whether one moved, and
// whether it's out.
pub proof fn leaves_the_cell_to_the_scales(one: Game, other: Game) {
  require one.parcel.carton.hole == other.parcel.carton.hole and one.is_won() == other.is_won()
  require heard(one) == heard(other)
  claim describe(one, :scales_only, false) == describe(other, :scales_only, false)
}

// The last tilt, and whether anything moved.
spec fn heard(game: Game) -> (Direction, Bool)? {
  game.last_move.map(move => (move.direction, move.from != move.to))
}
