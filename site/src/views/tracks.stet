// What the page marks on the lid for the player: the battery's tracks, and perhaps the walls it
// hit.
import ../rules/grid { Direction }
import ../session
import ./geometry { Geometry }
import ./word { Word }

pub view Tracks(geometry: Geometry) {
  for edge in session.notes.findings.crossed key edge.name() {
    (before, after) = edge.cells()
    <path class="track" d="M{geometry.center(before).pair()}L{geometry.center(after).pair()}"/>
  }
  if session.game.battery != session.parcel.start { <Start geometry={geometry}/> }
}

pub view Bumps(geometry: Geometry) {
  for edge in session.notes.findings.bumped key edge.name() {
    <path class="bumped" d={geometry.line(edge)}/>
  }
}

pub view Start(geometry: Geometry, is_named_above: Bool = false) {
  // Next to the hand hole, one of its words may be on that side of this cell.
  live is_above = is_hole_next(:down) or (is_named_above and not is_hole_next(:up))
  live distance = min(30.0 * geometry.zoom(), geometry.cell_size() / 2.0 - word.clearance)

  <g class="start" transform={geometry.place_in(session.parcel.start)}>
    <Word geometry={geometry} text="START" y={if @is_above { -@distance } else { @distance }}/>
    <path d="M-9 -9l18 18M9 -9l-18 18"/>
  </g>
}

fn is_hole_next(side: Direction) -> Bool {
  session.parcel.start.neighbor(side) == session.parcel.carton.hole
}
