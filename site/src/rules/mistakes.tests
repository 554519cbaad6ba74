import ./game { Game }
import ./grid { Cell, Direction }
import ./order { Order }
import ./packer
import ./samples { at }

test "the sentence names up to three walls, and counts the rest" {
  walls = [at("C2").edge(:right), at("C2").edge(:down), at("B3").edge(:left), at("A4").edge(:up)]
  expect [1, 2, 3, 4].map(count => describe(walls[..count])) == [
    "The battery went through C2–D2.",
    "The battery went through C2–D2 and C2–C3.",
    "The battery went through C2–D2, C2–C3 and A3–B3.",
    "The battery went through C2–D2, C2–C3, A3–B3 and 1 more.",
  ]
}

type Play = tilt(Direction) | start_over

// This walks the battery a cell at a time, and makes no use of the findings.
test "with every line penciled, those that were slid through are crossed out, in reading order" (
  ordered: Order,
  plays: List<Play>,
) {
  packed = packer.pack(ordered)
  grid = packed.carton.grid
  var lines = List<Edge>()
  for row in 0..grid.rows {
    for column in 0..grid.columns {
      cell = Cell { column, row }
      lines += [cell.edge(:right), cell.edge(:down)].filter(edge => grid.is_inner(edge))
    }
  }

  var notes = Progress(), passed = Set<Edge>()
  notes.pencil(lines.reversed())
  for play in plays {
    match play {
      :start_over => notes.start_over()
      :tilt(direction) => {
        var cell = Game.replay(packed, notes.tilts).battery
        notes.tilt(packed, direction)
        while cell != Game.replay(packed, notes.tilts).battery {
          passed.add(cell.edge(direction))
          cell = cell.neighbor(direction)
        }
      }
    }
  }

  expect crossed_out(notes, packed.carton, :battery)
    == lines.filter(edge => passed.has(edge) and not notes.is_open)
}
