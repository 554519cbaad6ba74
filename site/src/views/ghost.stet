// The planned route, as it's drawn on the lid.
import ../rules/badges { Badge }
import ../rules/chart { Ghost }
import ../rules/grid { Cell }
import ./battery { Outline }
import ./geometry { Geometry, heading }

pub view GhostRoute(geometry: Geometry, ghost: Ghost) {
  <g class="ghost-route">
    for index, move in ghost.moves key index {
      if move.length() == 0 { continue }
      <path
        class="ghost-leg"
        transform="{geometry.place_in(move.to)} rotate({heading(move.direction)})"
        d="M{-100 * move.length()} 0H0M-66 -10l13 10l-13 10"
      />
    }
    <g class="ghost-battery" transform={geometry.place_in(ghost.cell)}><Outline/></g>
  </g>
}

// The numbers have a sheet of their own, over the pencil's, so that no mark can hide one.
pub view GhostStops(geometry: Geometry, ghost: Ghost) {
  live stops = badges.numbered_stops(ghost.moves)
  live cell_size = geometry.cell_size().to_int() else panic("a cell has a size")

  <svg class="ghost-stops" viewBox="0 0 {geometry.width()} {geometry.height()}" aria-hidden="true">
    for index, stop in @stops.keys() key index {
      <GhostStop
        geometry={geometry}
        cell={stop.cell}
        badge={badges.badge(@stops, stop, @cell_size)}
      />
    }
  </svg>
}

view GhostStop(geometry: Geometry, cell: Cell, badge: Badge) {
  <g class="ghost-stop" transform="translate({geometry.center(cell).pair()})">
    <g transform="translate({badge.left} {badge.top})">
      <rect width={badge.width} height={badge.height} rx="10"/>
      <text
        x={F64(badge.width) / 2.0}
        y={F64(badge.height) / 2.0}
        textLength={badge.label_width}
        lengthAdjust="spacingAndGlyphs"
      >
        {badge.label}
      </text>
    </g>
  </g>
}
