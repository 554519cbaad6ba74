import ./samples { small_parcel }

fn play(edit progress: Progress, tilts: [Direction]) {
  for direction in tilts { progress.tilt(small_parcel(), direction) }
}

expect [5, 6, 10, 11].map(tilts => Record { tilts, par: 5 }.stars()) == [3, 2, 2, 1]

test "the record is the fewest tilts of any finished try" {
  var progress = Progress()
  play(edit progress, [:left, :up, :right])
  expect progress.best is none
  play(edit progress, [:down, :down])
  expect progress.best == Record { tilts: 4, par: 3 }

  progress.start_over()
  play(edit progress, [:left, :left, :up, :right, :down])
  expect progress.best?.tilts == 4

  progress.start_over()
  play(edit progress, [:up, :right, :down])
  expect progress.best?.tilts == 3
}

type Play = tilt(Direction) | start_over | pencil(Edge)

test "the total counts the tilts of every try, until the box is open" (
  sealed: List<Play>,
  after_cutting: List<Direction>,
) {
  var progress = Progress(), counted = 0
  for step in sealed {
    match step {
      :tilt(direction) => {
        is_out = Game.replay(small_parcel(), progress.tilts).is_won()
        if not is_out and not progress.is_open { counted += 1 }
        play(edit progress, [direction])
      }
      :start_over => progress.start_over()
      :pencil(edge) => progress.pencil([edge])
    }
  }

  progress.cut_open()
  play(edit progress, after_cutting)
  expect progress.in_all == counted
}
