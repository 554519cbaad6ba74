import ./progress { Progress }
import ./samples { at, small_parcel, small_scene }
import ./scene { Scene }

fn stops(shown: Scene, steps: [Direction]) -> Text? {
  ghost = try shown.chart().ghost(steps)
  ghost.moves.map(move => move.to.name()).join(" ")
}

test "the ghost meets the pencil's walls, right or wrong, and no hidden one" {
  var notes = Progress()
  expect stops(small_scene(notes), [:up, :up, :right]) == "A1 A1 D1"
  notes.pencil([at("C1").edge(:right)])
  expect stops(small_scene(notes), [:up, :up, :right]) == "A1 A1 C1"
}

test "the ghost meets the page's walls only while they're shown" {
  var notes = Progress()
  for direction in [Direction.up, :right] { notes.tilt(small_parcel(), direction) }
  expect stops(small_scene(notes, help: :walls_too), [:right]) == "B1"
  expect stops(small_scene(notes, help: :battery), [:right]) == "D1"
  expect stops(small_scene(notes, help: :scales_only, ringed: at("A1")), [:right]) == "D1"
}

test "the ghost starts at the ring, or else at the marked battery, or else not at all" {
  expect stops(small_scene(Progress(), ringed: at("C2")), [:down]) == "C3"
  expect stops(small_scene(Progress()), [:down]) == "A3"
  expect stops(small_scene(Progress(), help: :scales_only), [:down]) is none
}

test "the ghost slides past the hand hole, but goes no farther once it has stopped there" {
  expect stops(small_scene(Progress()), [:down, :right, :up]) == "A3 D3 D1"
  expect stops(small_scene(Progress(), ringed: at("B1")), [:down, :right, :up]) == "B3"
  expect stops(small_scene(Progress(), ringed: at("B3")), [:down, :right, :up]) == ""
}
