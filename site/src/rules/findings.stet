// What the tilts so far have shown about the inside, worked out only from where the battery
// stopped.
import json { Json }
import ./carton { Carton, separates }
import ./game { Move }
import ./grid { Edge, Grid }

pub data Findings is Json { crossed: Set<Edge> = Set(), bumped: Set<Edge> = Set() }

pub spec fn Findings.are_true_of(self, carton: Carton) -> Bool {
  (every edge in @bumped { carton.partitions.has(edge) })
    and (every edge in @crossed { not carton.partitions.has(edge) })
}

// Whether these are the earlier findings, with the lines that the move crossed, the partition that
// stopped it, and nothing else.
pub spec fn Findings.add_just(self, move: Move, earlier: Findings, grid: Grid) -> Bool {
  beyond = move.to.neighbor(move.direction)
  every edge: Edge {
    @crossed.has(edge) == (earlier.crossed.has(edge) or separates(edge, move.from, move.to))
      and @bumped.has(edge)
        == (earlier.bumped.has(edge) or (grid.has(beyond) and separates(edge, move.to, beyond)))
  }
}

pub fn Findings.learn(edit self, grid: Grid, move: Move) {
  proved require grid.has(move.to) and is_straight(move)
  claim @add_just(move, old self, grid)

  for edge in edges_crossed(move) { @crossed.add(edge) }
  if grid.has(move.to.neighbor(move.direction)) { @bumped.add(move.to.edge(move.direction)) }
}

fn edges_crossed(move: Move) -> List<Edge> {
  proved require is_straight(move)
  claim every edge: Edge { result.has(edge) == separates(edge, move.from, move.to) }

  (from, to) = (move.from, move.to)
  var edges = List<Edge>()
  for column in min(from.column, to.column)..max(from.column, to.column) {
    invariant every edge: Edge {
      edges.has(edge)
        == (separates(edge, from, to) and edge.orientation == :vertical and edge.column <= column)
    }

    edges.push(Edge { column: column + 1, row: from.row, orientation: :vertical })
  }

  for row in min(from.row, to.row)..max(from.row, to.row) {
    invariant every edge: Edge {
      edges.has(edge)
        == (separates(edge, from, to) and (edge.orientation == :vertical or edge.row <= row))
    }

    edges.push(Edge { column: from.column, row: row + 1, orientation: :horizontal })
  }

  edges
}

spec fn is_straight(move: Move) -> Bool {
  move.from.column == move.to.column or move.from.row == move.to.row
}
