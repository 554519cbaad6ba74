// A word that's printed in a cell of the lid. Lengths are in the lid's units, and allow for a
// phone, where words are largest.
import ./geometry { Geometry }

pub const half_height = 10.0

// The middle of a word has to be this far from a grid line, to be clear of a wall on it.
pub const clearance = 15.5

const letter_width = 13.0

// This much of a cell's width is left for the walls on its two sides.
const side_margins = 14.0

// It goes in a drawing that `Geometry.place_in` has placed, `y` below the cell's middle. It's the
// same height on every lid, and is narrowed if it wouldn't fit between two walls.
pub view Word(geometry: Geometry, text: Str, y: F64) {
  live room = geometry.cell_size() - side_margins

  <text
    class="cell-label"
    transform="scale({1.0 / geometry.zoom()}) translate(0 {y.to_fixed(1)})"
    textLength={if F64(text.size) * letter_width > @room { @room } else { none }}
    lengthAdjust="spacingAndGlyphs"
  >
    {text}
  </text>
}
