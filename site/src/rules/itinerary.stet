// The player's plan for one parcel. It holds only directions, so the cells always follow the lid.
import ./chart { Chart }
import ./game { Move }
import ./grid { Cell, Direction }
import ./order { Order }
import ./scene { Scene }

pub const max_steps = 40

// How many tilts a run has made, and how the last of them left things.
data Run { made: Int, left: Scene }

// `tilts` is the whole try, up to the tilt that went wrong.
data Surprise { step: Int, planned: Cell, tilts: List<Direction> }

type Phase = drafting | running(Run) | surprised(Surprise)

pub type Itinerary {
  pub readonly order: Order,
  pub readonly steps: List<Direction> = [],
  phase: Phase = :drafting,
}
  claim @steps.size <= 40
  claim every pub method { @order == old @order }
  // Only a tilt that has gone as planned sets a run going.
  claim every pub method except [check_off] {
    if @is_running() { identical(self, old self) }
  }

pub fn Itinerary.new(order: Order) -> Itinerary {
  claim result.order == order and result.steps.is_empty() and not result.is_running()

  Itinerary { order }
}

pub fn Itinerary.is_running(self) -> Bool { @phase is :running(_) }

pub fn Itinerary.add(edit self, chart: Chart, direction: Direction) {
  spec is_inside = chart.ghost(old @steps) is some(ghost) and ghost.cell != chart.carton.hole
  claim if is_inside and old @steps.size < 40 and not old @is_running() {
    @steps == old @steps + [direction]
  } else {
    identical(self, old self)
  }

  ghost = chart.ghost(@steps) else return
  if ghost.is_out or @steps.size == max_steps or @is_running() { return }
  @steps.push(direction)
  @phase = :drafting
}

pub fn Itinerary.take_back(edit self) {
  claim if old @steps.is_empty() or old @is_running() {
    @steps == old @steps
  } else {
    @steps == (old @steps)[..old @steps.size - 1]
  }

  if not @is_running() { _ = @steps.pop() }
}

// The tilt that may be made for real now, and where it should end.
pub fn Itinerary.next_move(self, now: Scene) -> Move? {
  spec first = now.chart().ghost(@steps)?.moves.first()
  spec is_away = now.help != :scales_only and now.ringed is some(cell) and cell != now.game.battery
  claim if now.order != @order or @is_disturbed(now) or is_away {
    result is none
  } else {
    result == first
  }

  claim if result is some(move) { move.direction == @steps.first() }

  if now.order != @order or @is_disturbed(now) { return none }
  chart = now.chart()
  if chart.is_ring_astray() { return none }
  chart.ghost(@steps)?.moves.first()
}

// Takes the first step off the plan, once it has been made for real.
pub fn Itinerary.check_off(edit self, planned: Cell, now: Scene) {
  require not @steps.is_empty()
  spec is_compared = now.help != :scales_only
  spec is_inside = now.game.battery != now.game.parcel.carton.hole
  claim @is_running()
    == (is_compared and is_inside and now.game.battery == planned and old @steps.size > 1)
  claim (@phase is :surprised(_)) == (is_compared and is_inside and now.game.battery != planned)
  claim if is_compared and not @is_running() {
    @steps.is_empty()
  } else {
    @steps == (old @steps)[1..]
  }

  claim if @phase is :running(run) { identical(run.left, now) }

  step = if @phase is :running(run) { run.made + 1 } else { 1 }
  _ = @steps.remove(0)
  @phase = :drafting
  if not now.help.marks_battery { return }
  if now.game.is_won() {
    @steps.clear()
  } else if now.game.battery != planned {
    @steps.clear()
    @phase = :surprised(Surprise { step, planned, tilts: now.game.tilts })
  } else if not @steps.is_empty() {
    @phase = :running(Run { made: step, left: now })
  }
}

// Whether the parcel, its game, the pencil, the ring or the choice of marks has changed under a
// run.
pub fn Itinerary.is_disturbed(self, now: Scene) -> Bool {
  claim if @phase is :running(run) { result == (run.left != now) } else { not result }

  @phase is :running(run) and run.left != now
}

pub fn Itinerary.stop(edit self) {
  claim not @is_running()
  claim if old @is_running() { @steps.is_empty() } else { identical(self, old self) }

  if not @is_running() { return }
  @steps.clear()
  @phase = :drafting
}

pub fn Itinerary.describe(self, now: Scene) -> Text {
  chart = now.chart()
  ghost = chart.ghost(@steps) else return "Ring the cell where you think the battery is."
  if ghost.is_out and ghost.moves.is_empty() {
    "The ring is on the hand hole. Ring another cell to plan from."
  } else if ghost.is_out {
    "On your map, that's out in {ghost.moves.size}."
  } else if @phase is :surprised(surprise)
      and surprise.tilts == now.game.tilts
      and chart.marked is some(found) {
    "Step {surprise.step} should have ended at {surprise.planned.name()}, but the scales say {found.name()}."
  } else if @steps.is_empty() {
    "Planning from {ghost.cell.name()}. The arrows add steps, and don't tilt the box."
  } else if @steps.size == max_steps {
    "On your map, that ends at {ghost.cell.name()}. A plan holds only {max_steps} steps."
  } else {
    "On your map, that ends at {ghost.cell.name()}."
  }
}

// Neither the slip's words nor a disabled button can give away a partition or the battery's cell.
pub proof fn says_only_what_the_lid_shows(planned: Itinerary, one: Scene, other: Scene) {
  require one.looks_like(other) and one.order == other.order and one.game.tilts == other.game.tilts
  claim planned.describe(one) == planned.describe(other)
  claim if not planned.is_running() { planned.next_move(one) == planned.next_move(other) }
}
