// The player's own marks, on a clear sheet that lies over the lid and hears the pointer.
import browser
import ../rules/grid { Edge }
import ../rules/stroke { Pointer, Press, Spot, Stroke }
import ../session
import ./geometry { Geometry, rim }

const cross_shape = "M-13 -13L13 13M13 -13L-13 13"

type Hand = away | hovering(Spot) | pressing(pointer_id: Int, press: Press)

// What would be drawn if the hand clicked, or let go, just now.
fn Hand.stroke(self) -> Stroke? {
  match self {
    :away => none
    :hovering(spot) => Stroke.tap(spot)
    :pressing(_, press) => press.stroke()
  }
}

pub view Pencil(geometry: Geometry) {
  var hand = Hand.away

  fn begin(event: PointerEvent) {
    if event.button != 0 or @hand is :pressing(_, _) { return }
    @hand = :pressing(event.id, Press(locate(geometry, event)))
  }

  fn move(event: PointerEvent) {
    if edit @hand is :pressing(pointer_id, press) {
      if pointer_id == event.id { press.move_to(locate(geometry, event)) }
    } else {
      @hand = :hovering(locate(geometry, event).on_lid)
    }
  }

  fn release(event: PointerEvent) {
    if @hand is :pressing(pointer_id, press) and pointer_id == event.id {
      session.draw(press.stroke())
      @hand = :away
    }
  }

  <svg
    id="pencil"
    class.put-away={session.notes.is_open}
    viewBox="0 0 {geometry.width()} {geometry.height()}"
    role="img"
    aria-label={summary(session.notes.penciled)}
    on.pointerdown={begin(event)}
    on.pointermove={move(event)}
    on.pointerup={release(event)}
    on.pointercancel={@hand = :away}
    on.pointerleave={if @hand is :hovering(_) { @hand = :away }}
  >
    for edge in session.notes.penciled key edge.name() {
      is_wrong = session.notes.is_open and not session.parcel.carton.partitions.has(edge)
      <path class="penciled" class.wrong={is_wrong} d={hand_drawn(geometry, edge)} pathLength="1"/>
    }
    for edge in session.crossed_out key edge.name() { <Cross geometry={geometry} edge={edge}/> }
    if @hand.stroke() is some(pending) {
      for edge in pending.edges(geometry.grid) key edge.name() {
        <path class="pending" d={geometry.line(edge)}/>
      }
    }
    if session.ringed is some(cell) {
      <path
        class="ring"
        transform={geometry.place_in(cell)}
        d="M8 -27C-38 -34 -38 28 0 28S38 -24 -8 -31"
      />
    }
  </svg>
}

// A cross is the same size on every lid, and its pale outline sets it off from the wall.
view Cross(geometry: Geometry, edge: Edge) {
  (start, end) = geometry.ends(edge)

  <g class="cross" transform="translate({start.halfway_to(end).pair()})">
    <path class="outline" d={cross_shape}/>
    <path d={cross_shape}/>
  </g>
}

// The browser's own offsets follow the lid as it leans, which `event.x` and `event.y` don't.
fn locate(geometry: Geometry, event: PointerEvent) -> Pointer {
  pointer = browser.event_of(event.handle)?.as<MouseEvent>() else panic("a handler has its event")
  sheet = pointer.target?.as<Element>() else panic("only the sheet hears the pointer")
  on_lid = Spot {
    x: (pointer.offset_x / F64(sheet.client_width) * geometry.width() - rim) / geometry.cell_size(),
    y: (pointer.offset_y / F64(sheet.client_height) * geometry.height() - rim)
      / geometry.cell_size(),
  }

  cell_pixels = F64(sheet.client_width) / geometry.width() * geometry.cell_size()
  Pointer { on_lid, screen_x: event.client_x, screen_y: event.client_y, cell_pixels }
}

// Goes along the edge and back, bowing by an amount that's always the same for that edge.
fn hand_drawn(geometry: Geometry, edge: Edge) -> Text {
  (start, end) = geometry.ends(edge)
  bow = F64((edge.column * 3 + edge.row * 5) % 7)
  there = start.halfway_to(end).nudged(bow)
  back = start.halfway_to(end).nudged(bow - 7.0)
  "M{start.pair()}Q{there.pair()} {end.pair()}Q{back.pair()} {start.nudged(1.0).pair()}"
}

fn summary(edges: Set<Edge>) -> Text {
  if edges.is_empty() { return "No pencil marks" }
  "Pencil marks: {edges.map(edge => edge.name()).join(", ")}"
}
