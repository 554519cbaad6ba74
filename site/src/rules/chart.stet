// What the lid of a sealed box shows, and how a ghost battery slides on that.
import ./carton { Carton }
import ./game { Move }
import ./grid { Cell, Direction }
import ./parcel { follow }

// The carton's partitions are the walls on the lid, right or wrong.
pub data Chart { carton: Carton, ringed: Cell?, marked: Cell? }

// There's a move for each step, up to the first stop at the hand hole.
pub data Ghost { moves: List<Move>, cell: Cell, is_out: Bool }

// Whether the ghost starts away from a marked battery.
pub fn Chart.is_ring_astray(self) -> Bool {
  @ringed is not none and @marked is not none and @ringed != @marked
}

pub fn Chart.ghost(self, steps: [Direction]) -> Ghost? {
  spec start = if @ringed is none { @marked } else { @ringed }
  claim (result is none) == (start is none)
  claim if result is some(ghost) and start is some(from) {
    ghost.cell == follow(@carton, from, steps)
      and ghost.is_out == (ghost.cell == @carton.hole)
      and (ghost.moves.size == steps.size or ghost.is_out)
      and are_first_moves(ghost.moves, @carton, from, steps)
  }

  var cell = try (@ringed else @marked), moves = List<Move>()
  for direction in steps {
    if cell == @carton.hole { continue }
    to = @carton.slide(cell, direction)
    moves.push(Move { direction, from: cell, to })
    cell = to
  }

  Ghost { moves, cell, is_out: cell == @carton.hole }
}

// Whether a real battery in this carton would begin with these moves, and not be out before the
// last.
spec fn are_first_moves(moves: [Move], carton: Carton, from: Cell, steps: [Direction]) -> Bool {
  moves.size <= steps.size and every index in 0..moves.size {
    moves[index].direction == steps[index]
      and moves[index].from == follow(carton, from, steps[..index])
      and moves[index].to == follow(carton, from, steps[..index + 1])
      and moves[index].from != carton.hole
  }
}
