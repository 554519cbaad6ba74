// The inside of a carton that has been opened.
import ../rules/game { Move, shortest_moves }
import ../rules/parcel { Parcel }
import ./geometry { Geometry, Point, heading, rim }

pub view Floor(geometry: Geometry) {
  <rect
    class="inside"
    x={rim}
    y={rim}
    width={geometry.grid_width()}
    height={geometry.height() - 2.0 * rim}
  />
}

pub view Partitions(geometry: Geometry, packed: Parcel) {
  <g class="partitions">
    for edge in packed.carton.partitions key edge.name() {
      <path class="partition" d={geometry.line(edge)}/>
    }
    for edge in packed.carton.partitions key edge.name() {
      <path class="fluting" d={geometry.line(edge)}/>
    }
  </g>
}

pub view Route(geometry: Geometry, packed: Parcel) {
  live moves = shortest_moves(packed)

  for index, move in @moves key index { <Leg geometry={geometry} move={move}/> }
  for index, move in @moves key index {
    <LegNumber geometry={geometry} center={number_spot(geometry, move, @moves)} number={index + 1}/>
  }
}

// Each leg keeps to its own right, so that two in the same lane don't hide each other.
view Leg(geometry: Geometry, move: Move) {
  live end = move.length() * 100 - 14

  <g class="leg" transform="{geometry.place_in(move.from)} rotate({heading(move.direction)})">
    <path d="M12 14H{@end}m-10 -8l10 8l-10 8"/>
  </g>
}

// However small the cells are, a number is as large as a plan's.
view LegNumber(geometry: Geometry, center: Point, number: Int) {
  <g class="leg-number" transform="translate({center.pair()})">
    <circle r={number_radius(geometry)}/>
    <text>"{number}"</text>
  </g>
}

fn number_radius(geometry: Geometry) -> F64 { max(17.0 * geometry.zoom(), 14.0) }

// A number sits near the start of its leg. Two legs that set out toward each other from neighboring
// cells hold theirs back, to make room.
fn number_spot(geometry: Geometry, move: Move, route: [Move]) -> Point {
  first_line = move.from.edge(move.direction)
  is_head_on = route.count(leg => leg.from.edge(leg.direction) == first_line) > 1
  ahead = geometry.zoom() * if is_head_on { 30.0 } else { 41.0 }
  aside = geometry.zoom() * 14.0
  (dx, dy, center) = (F64(move.direction.dx), F64(move.direction.dy), geometry.center(move.from))
  Point { x: center.x + dx * ahead - dy * aside, y: center.y + dy * ahead + dx * aside }
}

// The two halves of the lid, which fold back when they appear.
pub view Flaps(geometry: Geometry) {
  live width = geometry.grid_width()
  live middle = geometry.height() / 2.0

  <rect class="flap upper" x={rim} y={rim} width={@width} height={@middle - rim}/>
  <rect class="flap lower" x={rim} y={@middle} width={@width} height={@middle - rim}/>
}
