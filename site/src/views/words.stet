// The words that are printed in the lid's cells, and where each goes. Lengths are in the lid's
// units, apart from those "in a cell", which `Geometry.zoom` scales.
import ../rules/game { shortest_moves }
import ../rules/grid { Direction, Edge }
import ../session
import ./geometry { Geometry, hole_half_height }

// These fit the largest font size in words.css, which is a phone's.
const half_height = 10.0
const letter_width = 13.0

// The thickest wall is `.partition`, in inside.css.
const wall_width = 10.0

// The middle of a word has to be this far from a grid line, to be clear of a wall on it.
const clearance = half_height + wall_width / 2.0 + 0.5

// This much of a cell's width is left for half a wall and a small gap on each side.
const side_margins = wall_width + 4.0

// In a cell, this puts "START" clear of the cross that `Start` draws, in tracks.stet.
const start_distance = 30.0

// These go in a drawing that `Geometry.place_in` has put in the hand hole's cell.
pub view HoleWords(geometry: Geometry) {
  <Word geometry={geometry} text="HAND" side={:up} distance={from_hole(geometry, :up)}/>
  <Word geometry={geometry} text="HOLE" side={:down} distance={from_hole(geometry, :down)}/>
}

// A word lies against the hole. If a wall would then run through it, it goes beyond that wall.
fn from_hole(geometry: Geometry, side: Direction) -> F64 {
  beside_hole = hole_half_height * geometry.zoom() + half_height
  to_wall = geometry.cell_size() / 2.0
  is_crowded = beside_hole > to_wall - clearance
  if is_crowded and shows_wall(session.parcel.carton.hole.edge(side)) {
    to_wall + clearance
  } else {
    beside_hole
  }
}

// A word that made way for a hidden partition would give it away.
fn shows_wall(edge: Edge) -> Bool {
  session.chart.carton.partitions.has(edge)
    or (session.notes.is_open and session.parcel.carton.partitions.has(edge))
}

// This goes in a drawing that's been put in the start's cell, and it stays inside that cell.
pub view StartWord(geometry: Geometry) {
  live distance = min(start_distance * geometry.zoom(), geometry.cell_size() / 2.0 - clearance)

  <Word geometry={geometry} text="START" side={start_side()} distance={@distance}/>
}

// It keeps away from the hand hole's words, and then from the first number of an open box's route.
fn start_side() -> Direction {
  (start, hole) = (session.parcel.start, session.parcel.carton.hole)
  if start.neighbor(:down) == hole { return :up }
  if start.neighbor(:up) == hole { return :down }
  is_number_below =
    session.notes.is_open and shortest_moves(session.parcel)[0].direction is :down | :right
  if is_number_below { :up } else { :down }
}

// It's drawn `distance` above or below the middle of its cell. It's the same height on every lid,
// and is narrowed if it wouldn't fit between two walls.
view Word(geometry: Geometry, text: Str, side: Direction, distance: F64) {
  live room = geometry.cell_size() - side_margins
  live y = F64(side.dy) * distance

  <text
    class="cell-label"
    transform="scale({1.0 / geometry.zoom()}) translate(0 {@y.to_fixed(1)})"
    textLength={if F64(text.size) * letter_width > @room { @room } else { none }}
    lengthAdjust="spacingAndGlyphs"
  >
    {text}
  </text>
}
