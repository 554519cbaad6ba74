// Lays out the badges that number a plan's stops on the lid. Lengths are in the lid's units.
import ./game { Move }
import ./grid { Cell, Direction }

// Badges that are any closer than this read as one.
const gap = 6

// A badge is this tall, and at least this wide, if there's room.
const usual_size = 28

// What a badge adds to its label's width, and the least that it adds when it's short of room.
const padding = 8
const least_padding = 4

// From Absurd's cells to Large's.
pub type CellSize = Int where 60 <= it <= 120

// Steps that end in one cell, going the same way, share a badge.
pub data Stop { cell: Cell, direction: Direction }

// The numbers of the steps that end at each stop.
pub type Stops = Map<Stop, List<Int>>

// It's placed from the middle of its cell. The label is drawn at `label_width`, whatever the font.
pub data Badge { label: Text, label_width: Int, left: Int, top: Int, width: Int, height: Int }

pub fn numbered_stops(moves: [Move]) -> Stops {
  var stops = Map<Stop, List<Int>>()
  for index, move in moves {
    stops.get_or_insert(Stop { cell: move.to, direction: move.direction }, []).push(index + 1)
  }

  stops
}

// Each direction has its own corner of the cell. A badge that's short of room slides across its
// cell, then has its label cut, and last is narrowed.
pub fn badge(stops: Stops, stop: Stop, cell_size: CellSize) -> Badge {
  require stops.has(stop) and not stops[stop].is_empty()

  // It stays by its own cell, and is large enough for two digits.
  claim result.left < cell_size / 2 and result.left + result.width > -cell_size / 2
  claim result.width >= 24 and result.height >= 24

  (is_right, is_low) = (stop.direction is :up | :right, stop.direction is :down | :right)
  beside = level_with(stop.direction)
  next = stop.cell.neighbor(if is_right { :right } else { :left })
  is_next_used = stops.has(Stop { cell: next, direction: stop.direction })
    or stops.has(Stop { cell: next, direction: beside })

  // The room is measured outward from the middle of the cell. It takes in the cell's other corner
  // at that level, and half of the next cell, if they have no badges there.
  half = cell_size / 2
  inner = gap / 2 - if stops.has(Stop { ..stop, direction: beside }) { 0 } else { half }
  outer = (if is_next_used { half } else { 2 * half }) - gap / 2
  room = outer - inner

  label = fitting_label(stops[stop], room - padding)
  width = min(max(usual_size, width_of(label) + padding), room)
  height = min(usual_size, half - gap)
  start = min(gap / 2, outer - width)
  Badge {
    label_width: min(width_of(label), width - least_padding),
    label,
    left: if is_right { start } else { -start - width },
    top: if is_low { gap / 2 } else { -gap / 2 - height },
    width,
    height,
  }
}

// The direction whose corner is to the left or right of this one's.
table level_with(direction: Direction) -> Direction {
  :up    => :left
  :left  => :up
  :down  => :right
  :right => :down
}

// A badge has two numbers at most, and the slip has the rest.
fn fitting_label(numbers: [Int], room: Int) -> Text {
  label = match numbers {
    [only] => return "{only}"
    [first, second] => "{first},{second}"
    else => "{numbers[0]},{numbers[1]}…"
  }

  if width_of(label) <= room { label } else { "{numbers[0]}+" }
}

// These are about the widths in a narrow font.
fn width_of(label: Str) -> Int {
  var width = 0
  for character in label.chars {
    width += match character {
      ',' => 6
      '…' => 18
      else => 10
    }
  }

  width
}

// No badge covers another or runs into it, wherever the steps stop and whatever their numbers are.
pub proof fn badges_keep_apart(stops: Stops, one: Stop, other: Stop, cell_size: CellSize) {
  require stops.has(one) and stops.has(other) and one != other
  require every _, numbers in stops { not numbers.is_empty() }

  spec a = badge(stops, one, cell_size)
  spec b = badge(stops, other, cell_size)
  spec across = (other.cell.column - one.cell.column) * cell_size + b.left - a.left
  spec down = (other.cell.row - one.cell.row) * cell_size + b.top - a.top
  claim across >= a.width + 6
    or -across >= b.width + 6
    or down >= a.height + 6
    or -down >= b.height + 6

  spec columns = other.cell.column - one.cell.column
  spec rows = other.cell.row - one.cell.row
  prove columns.abs() <= 1 or (columns * cell_size).abs() >= 2 * cell_size
  prove rows == 0 or (rows * cell_size).abs() >= cell_size
}
