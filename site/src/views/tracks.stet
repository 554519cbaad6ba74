// What the page marks on the lid for the player: the battery's tracks, and perhaps the walls it
// hit.
import ../session
import ./geometry { Geometry }
import ./words { StartWord }

pub view Tracks(geometry: Geometry) {
  for edge in session.notes.findings.crossed key edge.name() {
    (before, after) = edge.cells()
    <path class="track" d="M{geometry.center(before).pair()}L{geometry.center(after).pair()}"/>
  }
  if session.game.battery != session.parcel.start { <Start geometry={geometry}/> }
}

pub view Bumps(geometry: Geometry) {
  for edge in session.notes.findings.bumped key edge.name() {
    <path class="bumped" d={geometry.line(edge)}/>
  }
}

pub view Start(geometry: Geometry) {
  <g class="start" transform={geometry.place_in(session.parcel.start)}>
    <StartWord geometry={geometry}/>
    <path d="M-9 -9l18 18M9 -9l-18 18"/>
  </g>
}
