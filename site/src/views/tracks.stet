// What the page marks on the lid for the player: the battery's tracks, and perhaps the walls it
// hit.
import ../session
import ../settings
import ./plan { Plan }

pub view Tracks(plan: Plan) {
  for edge in session.notes.findings.crossed key edge.name() {
    (before, after) = edge.cells()
    <path class="track" d="M{plan.center(before).pair()}L{plan.center(after).pair()}"/>
  }
  if session.game.battery != session.parcel.start { <Start plan={plan}/> }
  if settings.help == :walls_too {
    for edge in session.notes.findings.bumped key edge.name() {
      <path class="bumped" d={plan.line(edge)}/>
    }
  }
}

pub view Start(plan: Plan, is_named_above: Bool = false) {
  <g class="start" transform={plan.place_in(session.parcel.start)}>
    <path d="M-9 -9l18 18M9 -9l-18 18"/>
    <text class="cell-label" y={if is_named_above { -30 } else { 30 }}>
      "START"
    </text>
  </g>
}
