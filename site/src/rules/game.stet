// One try at a parcel, from where the battery was packed.
import ./grid { Cell, Direction }
import ./parcel { Parcel, follow }
import ./scales { Readings }

pub data Move { direction: Direction, from: Cell, to: Cell }

pub type Game {
  pub readonly parcel: Parcel,
  pub readonly tilts: List<Direction>,
  pub readonly battery: Cell,
  pub readonly last_move: Move?,
}
  claim @battery == follow(@parcel.carton, @parcel.start, @tilts)
  // The battery is in one of the carton's cells, and has a route from there to the hand hole.
  claim @parcel.carton.grid.has(@battery) and @parcel.distances.has(@battery)

pub fn Game.new(take parcel: Parcel) -> Game {
  Game { battery: parcel.start, parcel, tilts: [], last_move: none }
}

pub fn Game.replay(take parcel: Parcel, tilts: [Direction]) -> Game {
  var game = Game(parcel)
  for direction in tilts { _ = game.tilt(direction) }
  game
}

pub fn Game.is_won(self) -> Bool { @battery == @parcel.carton.hole }

// A tilt counts even if the battery doesn't budge. Once the game is won, this returns none.
pub fn Game.tilt(edit self, direction: Direction) -> Move? {
  claim if old @is_won() { identical(self, old self) } else { @tilts == old @tilts + [direction] }

  if @is_won() { return none }
  move = Move { direction, from: @battery, to: @parcel.carton.slide(@battery, direction) }
  @tilts.push(direction)
  @battery = move.to
  @last_move = move
  move
}

pub fn Game.readings(self) -> Readings {
  claim scales.locate(@parcel.carton.grid, result) == @battery

  scales.weigh(@parcel.carton.grid, @battery)
}

// How many cells the battery slid.
pub fn Move.length(self) -> Int {
  (@to.column - @from.column).abs() + (@to.row - @from.row).abs()
}

pub fn shortest_moves(parcel: Parcel) -> List<Move> {
  var game = Game(parcel)
  parcel.shortest_route(parcel.start).filter_map(direction => game.tilt(direction))
}
