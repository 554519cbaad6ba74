// One try at a parcel, from where the battery was packed.
import ./grid { Cell, Direction }
import ./order { BoxSize }
import ./parcel { Parcel, follow }
import ./scales { Readings }

pub data Move { direction: Direction, from: Cell, to: Cell }

pub type Game {
  pub readonly parcel: Parcel,
  pub readonly tilts: List<Direction>,
  pub readonly battery: Cell,
  pub readonly last_move: Move?,
}
  claim @battery == follow(@parcel.carton, @parcel.start, @tilts)
  // The battery is in one of the carton's cells, and has a route from there to the hand hole.
  claim @parcel.carton.grid.has(@battery) and @parcel.distances.has(@battery)
  // No tilt comes after the win.
  claim every count in 0..@tilts.size { not @parcel.is_won_by(@tilts[..count]) }
  // The last move is the one that the last tilt made.
  claim (@last_move is none) == @tilts.is_empty()
  claim if @last_move is some(move) {
    move.direction == @tilts.last()
      and move.from == follow(@parcel.carton, @parcel.start, @tilts[..@tilts.size - 1])
      and move.to == @battery
  }

pub fn Game.new(take parcel: Parcel) -> Game {
  Game { battery: parcel.start, parcel, tilts: [], last_move: none }
}

pub fn Game.replay(take parcel: Parcel, tilts: [Direction]) -> Game {
  claim identical(result.parcel, parcel)
  claim result.battery == follow(parcel.carton, parcel.start, tilts)

  // It plays the tilts in order, and leaves out only those that come after the win.
  claim result.tilts.size <= tilts.size and result.tilts == tilts[..result.tilts.size]
  claim result.tilts == tilts or parcel.is_won_by(result.tilts)

  var game = Game(parcel)
  for direction in tilts { _ = game.tilt(direction) }
  game
}

pub fn Game.is_won(self) -> Bool {
  claim result == @parcel.is_won_by(@tilts)

  @battery == @parcel.carton.hole
}

// A tilt counts even if the battery doesn't budge. Once the game is won, this returns none.
pub fn Game.tilt(edit self, direction: Direction) -> Move? {
  claim if old @is_won() { identical(self, old self) } else { @tilts == old @tilts + [direction] }
  claim identical(@parcel, old @parcel)
  claim if old @is_won() { result is none } else { result == @last_move }

  if @is_won() { return none }
  move = Move { direction, from: @battery, to: @parcel.carton.slide(@battery, direction) }
  @tilts.push(direction)
  @battery = move.to
  @last_move = move
  move
}

pub fn Game.readings(self) -> Readings {
  claim scales.locate(@parcel.carton.grid, result) == @battery
  claim every size: BoxSize {
    if @parcel.carton.grid == size.grid() { result.are_accurate(size.grid(), @battery) }
  }

  scales.weigh(@parcel.carton.grid, @battery)
}

// How many cells the battery slid.
pub fn Move.length(self) -> Int {
  (@to.column - @from.column).abs() + (@to.row - @from.row).abs()
}

pub fn shortest_moves(parcel: Parcel) -> List<Move> {
  var game = Game(parcel)
  parcel.shortest_route(parcel.start).filter_map(direction => game.tilt(direction))
}
