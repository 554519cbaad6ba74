// The inside of a carton that has been opened.
import ../rules/game { Move, shortest_moves }
import ../rules/parcel { Parcel }
import ./plan { Plan, heading, rim }
import ./tracks { Start }

pub view Inside(plan: Plan, packed: Parcel) {
  <rect
    class="inside"
    x={rim}
    y={rim}
    width={plan.grid_width()}
    height={plan.height() - 2.0 * rim}
  />
  <g class="partitions">
    for edge in packed.carton.partitions key edge.name() {
      <path class="partition" d={plan.line(edge)}/>
    }
    for edge in packed.carton.partitions key edge.name() {
      <path class="fluting" d={plan.line(edge)}/>
    }
  </g>
}

pub view Route(plan: Plan, packed: Parcel) {
  live moves = shortest_moves(packed)

  // The word keeps clear of the first leg's number.
  <Start plan={plan} is_named_above={@moves[0].direction is :down | :right}/>
  for index, move in @moves key index {
    <Leg plan={plan} move={move} number={index + 1}/>
  }
}

// Each leg keeps to its own right, so that two in the same lane don't hide each other.
view Leg(plan: Plan, move: Move, number: Int) {
  live turn = heading(move.direction)
  live end = move.length() * 100 - 14

  <g class="leg" transform="{plan.place_in(move.from)} rotate({@turn})">
    <path d="M12 14H{@end}m-10 -8l10 8l-10 8"/>
    <g transform="translate(46 14) rotate({-@turn})"><circle r="17"/><text>"{number}"</text></g>
  </g>
}

// The two halves of the lid, which fold back when they appear.
pub view Flaps(plan: Plan) {
  live width = plan.grid_width()
  live middle = plan.height() / 2.0

  <rect class="flap upper" x={rim} y={rim} width={@width} height={@middle - rim}/>
  <rect class="flap lower" x={rim} y={@middle} width={@width} height={@middle - rim}/>
}
