// What the tilts so far have shown about the inside, worked out only from where the battery
// stopped.
import json { Json }
import ./carton { Carton, separates }
import ./game { Move }
import ./grid { Edge, Grid }

pub data Findings is Json { crossed: Set<Edge> = Set(), bumped: Set<Edge> = Set() }

pub spec fn Findings.are_true_of(self, carton: Carton) -> Bool {
  (every edge in @bumped { carton.partitions.has(edge) })
    and (every edge in @crossed { not carton.partitions.has(edge) })
}

pub fn Findings.learn(edit self, grid: Grid, move: Move) {
  for edge in edges_crossed(move) { @crossed.add(edge) }
  if grid.has(move.to.neighbor(move.direction)) { @bumped.add(move.to.edge(move.direction)) }
}

fn edges_crossed(move: Move) -> List<Edge> {
  claim every edge in result { separates(edge, move.from, move.to) }

  (from, to) = (move.from, move.to)
  var edges = List<Edge>()
  for column in min(from.column, to.column)..max(from.column, to.column) {
    edges.push(Edge { column: column + 1, row: from.row, orientation: :vertical })
  }

  for row in min(from.row, to.row)..max(from.row, to.row) {
    edges.push(Edge { column: from.column, row: row + 1, orientation: :horizontal })
  }

  edges
}
