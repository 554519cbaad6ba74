// The packer starts with a nearly empty carton, and fiddles with it a divider at a time. It keeps a
// change only if the layout still passes inspection, and makes at least as good a puzzle.
//
// It draws only with `below`, since Stet promises that a seed gives the same numbers from that in
// later releases. It makes no such promise for `between` or `chance`.
import random { Rng }
import ./carton { Carton }
import ./grid { Cell, Direction, Edge, Grid }
import ./order { BoxSize, Order }
import ./parcel { Parcel, inspect }

const changes_to_try = 400
const most_cartons_to_try = 6

pub fn pack(order: Order) -> Parcel {
  claim result.carton.grid == order.size.grid()

  var rng = random.stream(order.number, Int(order.size))

  // Now and then the fiddling gets stuck on a layout that's too easy, and it's best to start over.
  for _ in 1..most_cartons_to_try {
    packed = pack_once(order.size, edit rng)
    if packed.par() >= order.size.par - 1 { return packed }
  }

  pack_once(order.size, edit rng)
}

fn pack_once(size: BoxSize, edit rng: Rng) -> Parcel {
  claim result.carton.grid == size.grid()

  var best = plainest_parcel(size.grid(), edit rng)
  for _ in 0..changes_to_try {
    candidate = variation(best, edit rng) else continue
    if appeal(candidate, size) >= appeal(best, size) { best = candidate }
  }

  best
}

// The hand hole is along the top or the bottom, with one partition beside it to stop the battery.
// Going round the rim reaches that from anywhere.
fn plainest_parcel(grid: Grid, edit rng: Rng) -> Parcel {
  hole_row = if rng.below(2) == 0 { 0 } else { grid.rows - 1 }
  hole = Cell { column: 1 + rng.below(grid.columns - 2), row: hole_row }
  backstop = hole.edge(if rng.below(2) == 0 { :left } else { :right })
  start = inner_cell(grid, edit rng)
  inspect(Carton { grid, partitions: Set.of([backstop]), hole }, start)
    else panic("a carton with only a backstop has no traps")
}

fn inner_cell(grid: Grid, edit rng: Rng) -> Cell {
  Cell { column: 1 + rng.below(grid.columns - 2), row: 1 + rng.below(grid.rows - 2) }
}

// Moves the battery or a divider, and returns none if that fails inspection.
fn variation(parcel: Parcel, edit rng: Rng) -> Parcel? {
  if rng.below(6) == 0 {
    return inspect(parcel.carton, inner_cell(parcel.carton.grid, edit rng))
  }

  inspect(rearranged(parcel.carton, edit rng), parcel.start)
}

// Takes out one partition, or puts in a divider that's one or two cells long.
fn rearranged(take carton: Carton, edit rng: Rng) -> Carton {
  first = Edge {
    column: rng.below(carton.grid.columns),
    row: rng.below(carton.grid.rows),
    orientation: if rng.below(2) == 0 { :horizontal } else { :vertical },
  }

  if carton.partitions.has(first) {
    carton.partitions.swap_remove(first)
    return carton
  }

  for edge in [first, first.continuation()][..1 + rng.below(2)] {
    if carton.grid.is_inner(edge) { carton.partitions.add(edge) }
  }

  carton
}

// A good puzzle has the par that suits its size, no clutter, and many places to get lost in.
fn appeal(parcel: Parcel, size: BoxSize) -> Int {
  par_missed_by = (size.par - parcel.par()).abs()
  partitions_missed_by = (size.partitions - parcel.carton.partitions.size).abs()
  parcel.distances.size - 8 * par_missed_by - 3 * partitions_missed_by
}
