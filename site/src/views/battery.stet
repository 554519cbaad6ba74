import ../rules/game { Move }
import ../rules/grid { Cell }
import ./geometry { Geometry }

pub view Battery() {
  <g class="battery" transform="rotate(-18)">
    <rect class="terminal" x="20" y="-4.5" width="8" height="9" rx="2"/>
    <rect class="jacket" x="-26" y="-11" width="49" height="22" rx="4"/>
    <path class="cap" d="M7 -11h12a4 4 0 0 1 4 4v14a4 4 0 0 1 -4 4h-12z"/>
    <path class="signs" d="M11.5 0h7M15 -3.5v7"/>
    <path class="bolt" d="M-19 2l11 -7v4.5l9 -1.5l-11 7v-4.5z"/>
    <path class="gleam" d="M-21 -7.5h39"/>
  </g>
}

// The battery as it's imagined, through the lid.
pub view Outline() {
  <circle class="halo" r="36"/>
  <g class="outline" transform="rotate(-18)">
    <rect x="-24" y="-10" width="44" height="20" rx="4"/>
    <path d="M20 -4h5v8h-5M7 0h8M11 -4v8M-18 0h7"/>
  </g>
}

// Draws its children in `cell`, sliding them there if the battery has just moved.
pub view Sliding(geometry: Geometry, cell: Cell, move: Move?, children: view()) {
  live from = move?.from else cell

  <g transform={geometry.place_in(cell)}>
    // A new key starts the animation again, so that quick tilts never cut a corner.
    <g
      key={cell.name()}
      class="sliding"
      style.--from-x="{(@from.column - cell.column) * 100}px"
      style.--from-y="{(@from.row - cell.row) * 100}px"
    >
      children()
    </g>
  </g>
}
