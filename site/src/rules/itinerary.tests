import ./assistance { Assistance }
import ./progress { Progress }
import ./samples { at, small_parcel, small_scene }

fn drafted(now: Scene, steps: [Direction]) -> Itinerary {
  var planned = Itinerary(now.order)
  for direction in steps { planned.add(now.chart(), direction) }
  planned
}

// One press of "Tilt for real", and all that follows from it.
fn press(edit planned: Itinerary, edit notes: Progress, help: Assistance = :battery) {
  loop {
    move = planned.next_move(small_scene(notes, help: help)) else return
    notes.tilt(small_parcel(), move.direction)
    planned.check_off(move.to, small_scene(notes, help: help))
    if not planned.is_running() { return }
  }
}

test "a plan makes no tilt on another parcel" {
  now = small_scene(Progress())
  planned = drafted(now, [:up])
  expect planned.next_move(now) == Move { direction: :up, from: at("A2"), to: at("A1") }
  expect planned.next_move(Scene { ..now, order: Order { size: :large, number: 2 } }) is none
}

test "a surprise is told until the try changes, but never with nothing marked" {
  var notes = Progress(), planned = drafted(small_scene(notes), [:up, :right, :down])
  press(edit planned, edit notes)
  notes.pencil([at("B1").edge(:right)])
  expect planned.describe(small_scene(notes))
    == "Step 2 should have ended at D1, but the scales say B1."
  unmarked = small_scene(notes, help: :scales_only, ringed: at("C2"))
  expect planned.describe(unmarked).starts_with("Planning from C2.")
  notes.start_over()
  expect planned.describe(small_scene(notes)).starts_with("Planning from A2.")
}

// A run works out its stops afresh after each tilt, by when the page may have marked another wall.
test "on any map, a run makes the tilts that were shown, up to the first that goes wrong" (
  walls: [(u8, u8, Direction); 3],
  steps: List<Direction>,
  shows_walls: Bool,
) {
  help = if shows_walls { Assistance.walls_too } else { :battery }
  var notes = Progress()
  notes.pencil(walls.map(((x, y, side)) => Cell { column: x % 4, row: y % 3 }.edge(side)))
  var planned = drafted(small_scene(notes, help: help), steps), by_hand = copy notes
  shown = small_scene(notes, help: help).chart().ghost(planned.steps) else panic("it's marked")
  for move in shown.moves {
    by_hand.tilt(small_parcel(), move.direction)
    if small_scene(by_hand).game.battery != move.to { break }
  }

  press(edit planned, edit notes, help: help)
  expect notes == by_hand and planned.steps.is_empty()
}
