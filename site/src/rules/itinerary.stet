// The player's plan for one parcel. It holds only directions, so the cells always follow the lid.
import ./chart { Chart }
import ./grid { Direction }
import ./order { Order }

pub const max_steps = 40

pub type Itinerary { pub readonly order: Order, pub readonly steps: List<Direction> = [] }
  claim @steps.size <= 40
  claim every pub method { @order == old @order }

pub fn Itinerary.new(order: Order) -> Itinerary {
  claim result.order == order and result.steps.is_empty()

  Itinerary { order }
}

pub fn Itinerary.add(edit self, lid: Chart, direction: Direction) {
  spec is_inside = lid.ghost(old @steps) is some(ghost) and ghost.cell != lid.carton.hole
  claim if is_inside and old @steps.size < 40 {
    @steps == old @steps + [direction]
  } else {
    identical(self, old self)
  }

  ghost = lid.ghost(@steps) else return
  if ghost.is_out or @steps.size == max_steps { return }
  @steps.push(direction)
}

pub fn Itinerary.take_back(edit self) {
  claim if old @steps.is_empty() {
    @steps == old @steps
  } else {
    @steps == (old @steps)[..old @steps.size - 1]
  }

  _ = @steps.pop()
}

pub fn Itinerary.describe(self, lid: Chart) -> Text {
  ghost = lid.ghost(@steps) else return "Ring the cell where you think the battery is."
  if ghost.is_out and ghost.moves.is_empty() {
    "The ring is on the hand hole. Ring another cell to plan from."
  } else if ghost.is_out {
    "On your map, that's out in {ghost.moves.size}."
  } else if @steps.is_empty() {
    "Planning from {ghost.cell.name()}. The arrows add steps, and don't tilt the box."
  } else if @steps.size == max_steps {
    "On your map, that ends at {ghost.cell.name()}. A plan holds only {max_steps} steps."
  } else {
    "On your map, that ends at {ghost.cell.name()}."
  }
}
