// What the page marks on the lid for the player: the battery's tracks, and perhaps the walls it
// hit.
import ../rules/grid { Direction }
import ../session
import ./plan { Plan }
import ./word { Word }

pub view Tracks(plan: Plan) {
  for edge in session.notes.findings.crossed key edge.name() {
    (before, after) = edge.cells()
    <path class="track" d="M{plan.center(before).pair()}L{plan.center(after).pair()}"/>
  }
  if session.game.battery != session.parcel.start { <Start plan={plan}/> }
}

pub view Bumps(plan: Plan) {
  for edge in session.notes.findings.bumped key edge.name() {
    <path class="bumped" d={plan.line(edge)}/>
  }
}

pub view Start(plan: Plan, is_named_above: Bool = false) {
  // Next to the hand hole, one of its words may be on that side of this cell.
  live is_above = is_hole_next(:down) or (is_named_above and not is_hole_next(:up))
  live distance = min(30.0 * plan.zoom(), plan.cell_size() / 2.0 - word.clearance)

  <g class="start" transform={plan.place_in(session.parcel.start)}>
    <Word plan={plan} text="START" y={if @is_above { -@distance } else { @distance }}/>
    <path d="M-9 -9l18 18M9 -9l-18 18"/>
  </g>
}

fn is_hole_next(side: Direction) -> Bool {
  session.parcel.start.neighbor(side) == session.parcel.carton.hole
}
