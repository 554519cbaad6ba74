// Hand-made cartons for the tests of the rules.
import ./assistance { Assistance }
import ./carton { Carton }
import ./game { Game }
import ./grid { Cell, Edge, Grid }
import ./order { Order }
import ./parcel { Parcel, inspect }
import ./progress { Progress }
import ./scene { Scene }

// Reads a cell's name, such as "B3".
pub fn at(name: Str) -> Cell { Cell { column: Int(name[0] - 'A'), row: Int(name[1] - '1') } }

pub fn four_by_three(partitions: [Edge], hole: Str) -> Carton {
  Carton { grid: Grid { columns: 4, rows: 3 }, partitions: Set.of(partitions), hole: at(hole) }
}

// The shortest route is up, right, down.
//
//     +---+---+---+---+
//     |       |       |
//     | B             |
//     |     O         |
//     +---+---+---+---+
pub fn small_parcel() -> Parcel {
  inspect(four_by_three([at("B1").edge(:right)], "B3"), at("A2")) else panic("rejected")
}

// The small parcel, with these notes on it.
pub fn small_scene(notes: Progress, help: Assistance = :battery, ringed: Cell? = none) -> Scene {
  game = Game.replay(small_parcel(), notes.tilts)
  Scene { order: Order { size: :large, number: 1 }, game, notes, help, ringed }
}
