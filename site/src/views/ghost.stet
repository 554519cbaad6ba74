// The planned route, as it's drawn on the lid.
import ../rules/chart { Ghost }
import ../rules/game { Move }
import ../rules/grid { Cell, Direction }
import ./battery { Outline }
import ./plan { Plan, heading }

pub view GhostRoute(plan: Plan, ghost: Ghost) {
  <g class="ghost-route">
    for index, move in ghost.moves key index {
      if move.length() == 0 { continue }
      <path
        class="ghost-leg"
        transform="{plan.place_in(move.to)} rotate({heading(move.direction)})"
        d="M{-100 * move.length()} 0H0M-66 -10l13 10l-13 10"
      />
    }
    <g class="ghost-battery" transform={plan.place_in(ghost.cell)}><Outline/></g>
  </g>
}

// The numbers have a sheet of their own, over the pencil's, so that no mark can hide one.
pub view GhostStops(plan: Plan, ghost: Ghost) {
  <svg class="ghost-stops" viewBox="0 0 {plan.width()} {plan.height()}" aria-hidden="true">
    for index, stop in numbered_stops(ghost.moves) key index {
      <Badge plan={plan} stop={stop}/>
    }
  </svg>
}

// Steps that end in one cell, going the same way, share a badge.
data Stop { cell: Cell, direction: Direction, numbers: List<Int> = [] }

fn numbered_stops(moves: [Move]) -> List<Stop> {
  var stops = Map<(Cell, Direction), Stop>()
  for index, move in moves {
    (cell, direction) = (move.to, move.direction)
    stops.get_or_insert((cell, direction), Stop { cell, direction }).numbers.push(index + 1)
  }

  stops.values()
}

// There's room for two numbers, and the slip has the rest.
fn Stop.label(self) -> Text {
  match @numbers {
    [only] => "{only}"
    [first, second] => "{first},{second}"
    else => "{@numbers[0]},{@numbers[1]}…"
  }
}

// Each direction has its own corner of the cell. A badge is the same size on every lid.
view Badge(plan: Plan, stop: Stop) {
  live across = stop.direction.dx - stop.direction.dy
  live down = stop.direction.dx + stop.direction.dy
  live width = max(28, 6 + 11 * stop.label().char_count())

  <g class="ghost-stop" transform="translate({plan.center(stop.cell).pair()})">
    <g transform="translate({@across * (@width / 2 + 3)} {@down * 17})">
      <rect x={-@width / 2} y="-14" width={@width} height="28" rx="14"/>
      <text>{stop.label()}</text>
    </g>
  </g>
}
