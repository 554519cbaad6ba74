// The battery comes out of the hand hole, in a shower of packing peanuts.
import ../rules/grid { Cell }
import ./battery { Battery }
import ./geometry { Geometry }

const peanuts = 28

// Stepping by this many degrees scatters things evenly, without a visible pattern.
const golden_angle = 137

pub view Celebration(geometry: Geometry, hole: Cell) {
  <g class="celebration" transform="translate({geometry.center(hole).pair()})">
    for index in 0..peanuts {
      <g transform="rotate({index * golden_angle})">
        <path class="peanut" d="M-12 6q3 -14 12 -6t12 -6" style.--flight="{110 + index * 9}px"/>
      </g>
    }

    // It stays, so it's scaled with the cell, to keep off the walls and the route's numbers.
    <g transform="scale({geometry.zoom()})"><g class="prize"><circle r="35"/><Battery/></g></g>
  </g>
}
