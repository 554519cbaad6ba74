// How much a slide tells the ear.
import ./assistance { Assistance }
import ./game { Move }

// The battery rattles twice for each cell that it crosses, unless that would give its cell away.
pub fn count(move: Move, help: Assistance, is_open: Bool) -> Int {
  claim (result == 0) == (move.from == move.to)

  2 * if help.marks_battery or is_open { move.length() } else { min(move.length(), 1) }
}

// With nothing marked, any two slides in a sealed box rattle alike.
pub proof fn leaves_the_distance_to_the_scales(one: Move, other: Move) {
  require one.from != one.to and other.from != other.to
  claim count(one, :scales_only, false) == count(other, :scales_only, false)
}
