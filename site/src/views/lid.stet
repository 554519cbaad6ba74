// The top of the carton, which is also the player's map.
import ../planner
import ../rules/grid { Cell, column_letter }
import ../rules/scales { far_share }
import ../session
import ../settings
import ./battery { Battery, Outline, Sliding }
import ./celebration { Celebration }
import ./geometry { Geometry, hole_half_height, right_rim, rim }
import ./ghost { GhostRoute }
import ./inside { Flaps, Floor, Partitions, Route }
import ./tracks { Bumps, Start, Tracks }
import ./words { HoleWords }

pub view Lid(geometry: Geometry) {
  live hole = session.parcel.carton.hole

  <svg
    class.open={session.notes.is_open}
    viewBox="0 0 {geometry.width()} {geometry.height()}"
    style.--zoom={geometry.zoom()}
    role="img"
    aria-label="The lid, {geometry.grid.columns} cells by {geometry.grid.rows}, with the hand hole at {@hole.name()}"
  >
    <Tape geometry={geometry}/>
    if session.notes.is_open { <Floor geometry={geometry}/> }
    <PrintedGrid geometry={geometry}/>
    if settings.help.marks_battery and not session.notes.is_open { <Tracks geometry={geometry}/> }
    <HandHole geometry={geometry}/>

    // The walls come after the words, which then can't hide one in any font.
    if session.notes.is_open {
      <Start geometry={geometry}/>
      <Partitions geometry={geometry} packed={session.parcel}/>
      <Route geometry={geometry} packed={session.parcel}/>
      <Flaps geometry={geometry}/>
    } else if settings.help == :walls_too {
      <Bumps geometry={geometry}/>
    }
    if session.game.is_won() {
      <Celebration geometry={geometry} hole={@hole}/>
    } else if session.notes.is_open {
      <RealBattery geometry={geometry}/>
    } else if session.marked_cell is some(cell) {
      <Marker geometry={geometry} cell={cell}/>
    }
    if planner.ghost is some(ghost) { <GhostRoute geometry={geometry} ghost={ghost}/> }
  </svg>
}

view Tape(geometry: Geometry) {
  <rect class="tape" y={geometry.height() / 2.0 - 34.0} width={geometry.width()} height="68"/>
}

// Opposite each letter is what the right pair of scales reads when the battery is in that column,
// and opposite each number is what the bottom pair reads when it's in that row.
view PrintedGrid(geometry: Geometry) {
  live far = geometry.corner(geometry.grid.columns, geometry.grid.rows)
  live half_cell = geometry.cell_size() / 2.0

  for column in 0..geometry.grid.columns {
    x = geometry.corner(column, 0).x
    <path class="grid-line" d="M{x} {rim}V{@far.y}"/>
    <text class="coordinate" x={x + @half_cell} y={rim / 2.0}>{column_letter(column)}</text>
    <text class="column-grams" x={x + @half_cell} y={@far.y + rim / 2.0}>
      "{far_share(column, geometry.grid.columns)}" <tspan>"g"</tspan>
    </text>
  }
  for row in 0..geometry.grid.rows {
    y = geometry.corner(0, row).y
    <path class="grid-line" d="M{rim} {y}H{@far.x}"/>
    <text class="coordinate" x={rim / 2.0} y={y + @half_cell}>"{row + 1}"</text>
    <text class="row-grams" x={@far.x + right_rim / 2.0} y={y + @half_cell}>
      "{far_share(row, geometry.grid.rows)}" <tspan>"g"</tspan>
    </text>
  }
  <path class="border" d="M{rim} {rim}H{@far.x}V{@far.y}H{rim}z"/>
}

// The real battery is always drawn, but shows only through the hole, as when it's sliding past.
view HandHole(geometry: Geometry) {
  live placing = geometry.place_in(session.parcel.carton.hole)

  <clipPath id="through-hole">
    <rect transform={@placing} x="-40" y="-24" width="80" height="48" rx="24"/>
  </clipPath>
  <g class="hand-hole" transform={@placing}>
    if not session.game.is_won() { <HoleWords geometry={geometry}/> }
    <rect class="cut-edge" x="-42" y={-hole_half_height} width="84" height="53" rx="26"/>
    <rect class="darkness" x="-40" y="-23" width="80" height="47" rx="24"/>
  </g>
  <g clip-path="url(#through-hole)"><RealBattery geometry={geometry}/></g>
}

view RealBattery(geometry: Geometry) {
  <Sliding geometry={geometry} cell={session.game.battery} move={session.game.last_move}>
    <Battery/>
  </Sliding>
}

// Rings the two readings on the rim, and outlines the battery where their column and row cross.
view Marker(geometry: Geometry, cell: Cell) {
  live center = geometry.center(cell)

  <g class="column-ring" style.translate="{@center.x}px {geometry.height() - rim / 2.0}px">
    <rect x="-27" y="-17" width="54" height="34" rx="17"/>
  </g>
  <g class="row-ring" style.translate="{geometry.width() - right_rim / 2.0}px {@center.y}px">
    <rect x="-24" y="-19" width="48" height="38" rx="17"/>
  </g>
  <g class="marker">
    <Sliding geometry={geometry} cell={cell} move={session.game.last_move}><Outline/></Sliding>
  </g>
}
