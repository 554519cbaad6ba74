// Lays out the badges that number a plan's stops on the lid. Lengths are in the lid's units.
import ./game { Move }
import ./grid { Cell, Direction }

// Badges that are any closer than this read as one.
const gap = 6

// From Absurd's cells to Large's.
pub type CellSize = Int where 60 <= it <= 120

// Steps that end in one cell, going the same way, share a badge.
pub data Stop { cell: Cell, direction: Direction }

// The numbers of the steps that end at each stop.
pub type Stops = Map<Stop, List<Int>>

// It's placed from the middle of its cell.
pub data Badge { label: Text, left: Int, top: Int, width: Int, height: Int }

pub fn numbered_stops(moves: [Move]) -> Stops {
  var stops = Map<Stop, List<Int>>()
  for index, move in moves {
    stops.get_or_insert(Stop { cell: move.to, direction: move.direction }, []).push(index + 1)
  }

  stops
}

// Each direction has its own corner of the cell. A badge is the same size on every lid.
pub fn badge(stops: Stops, stop: Stop, cell_size: CellSize) -> Badge {
  require stops.has(stop)

  label = full_label(stops[stop])
  (width, height) = (max(28, 6 + 11 * label.char_count()), 28)
  Badge {
    label,
    left: if stop.direction is :up | :right { gap / 2 } else { -gap / 2 - width },
    top: if stop.direction is :down | :right { gap / 2 } else { -gap / 2 - height },
    width,
    height,
  }
}

// There's room for two numbers, and the slip has the rest.
fn full_label(numbers: [Int]) -> Text {
  match numbers {
    [only] => "{only}"
    [first, second] => "{first},{second}"
    else => "{numbers[0]},{numbers[1]}…"
  }
}

// No badge covers another or runs into it, wherever the steps stop and whatever their numbers are.
pub proof fn badges_keep_apart(stops: Stops, one: Stop, other: Stop, cell_size: CellSize) {
  require stops.has(one) and stops.has(other) and one != other

  spec a = badge(stops, one, cell_size)
  spec b = badge(stops, other, cell_size)
  spec across = (other.cell.column - one.cell.column) * cell_size + b.left - a.left
  spec down = (other.cell.row - one.cell.row) * cell_size + b.top - a.top
  claim across >= a.width + 6
    or -across >= b.width + 6
    or down >= a.height + 6
    or -down >= b.height + 6
}
