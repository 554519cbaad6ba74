import ./samples { at, small_parcel }

test "a tilt that moves nothing still counts" {
  game = Game.replay(small_parcel(), [:left, :left])
  expect game.tilts.size == 2 and game.battery == at("A2")
  expect game.last_move?.length() == 0
}

test "a move says how far the battery slid" {
  var game = Game(small_parcel())
  expect game.tilt(:right)?.length() == 3
  expect game.tilt(:up) == Move { direction: :up, from: at("D2"), to: at("D1") }
}

test "passing under the hand hole doesn't win" {
  expect not Game.replay(small_parcel(), [:down, :right]).is_won()
}

test "the game ends when the battery stops at the hand hole" {
  game = Game.replay(small_parcel(), [:up, :right, :down, :left])
  expect game.is_won() and game.tilts.size == 3
}
