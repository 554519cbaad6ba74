// The pencil walls that the battery has shown to be wrong.
import ./assistance { Assistance }
import ./carton { Carton }
import ./grid { Edge }
import ./progress { Progress }

const most_named = 3

// The walls to cross out, in reading order. With "Nothing" there are none, since they would show
// where the battery has been.
pub fn crossed_out(notes: Progress, carton: Carton, help: Assistance) -> List<Edge> {
  // A wall that's really there is never crossed out, whatever the save says.
  claim every wall in result { notes.penciled.has(wall) and not carton.partitions.has(wall) }
  claim if notes.is_open or help == :scales_only { result.is_empty() }

  // In a game that was really played, the hidden partitions make no difference.
  claim if not notes.is_open and help != :scales_only and notes.findings.are_true_of(carton) {
    every edge: Edge {
      result.has(edge) == (notes.penciled.has(edge) and notes.findings.crossed.has(edge))
    }
  }

  if notes.is_open or not help.marks_battery { return [] }

  // A damaged save can have a track through a partition.
  notes.penciled.keys()
    .filter(wall => notes.findings.crossed.has(wall) and not carton.partitions.has(wall))
    .sorted_by(reading_order)
}

pub fn rub_out(edit notes: Progress, carton: Carton, help: Assistance) {
  // It removes just the walls that are crossed out, and changes nothing else.
  claim every edge: Edge {
    notes.penciled.has(edge)
      == ((old notes).penciled.has(edge) and not crossed_out(old notes, carton, help).has(edge))
  }

  claim notes.is_repenciled_from(old notes)

  // No part of the map that's right is lost.
  claim every wall in carton.partitions {
    notes.penciled.has(wall) == (old notes).penciled.has(wall)
  }

  // They're all penciled already, so going over them again rubs them out.
  notes.pencil(crossed_out(notes, carton, help))
}

fn reading_order(wall: Edge) -> (Int, Int, Int, Int) {
  (first, second) = wall.cells()
  (first.row, first.column, second.row, second.column)
}

pub fn describe(walls: [Edge]) -> Text {
  require not walls.is_empty()

  var parts = walls[..min(walls.size, most_named)].map(name)
  if walls.size > most_named { parts.push("{walls.size - most_named} more") }
  last = parts.pop() else panic("there's a wall")
  listed = if parts.is_empty() { last } else { "{parts.join(", ")} and {last}" }
  "The battery went through {listed}."
}

fn name(wall: Edge) -> Text {
  (first, second) = wall.cells()
  "{first.name()}–{second.name()}"
}
