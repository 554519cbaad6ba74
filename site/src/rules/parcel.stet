// A parcel is a carton that has passed inspection, so its battery can never be trapped.
import ./carton { Carton }
import ./grid { Cell, Direction }
import ./survey { Distances }

pub type Parcel {
  pub readonly carton: Carton,
  pub readonly start: Cell,
  pub readonly distances: Distances,
}
  claim @distances.has(@start) and @start != @carton.hole
  claim every place, distance in @distances { is_sound(@carton, @distances, place, distance) }

// Whether `distance` is right for this place, given the distances of the places one tilt away.
fn is_sound(carton: Carton, distances: Distances, place: Cell, distance: Size) -> Bool {
  if not carton.grid.has(place) { return false }
  if place == carton.hole { return distance == 0 }
  up = distances.get(carton.slide(place, :up)) else return false
  right = distances.get(carton.slide(place, :right)) else return false
  down = distances.get(carton.slide(place, :down)) else return false
  left = distances.get(carton.slide(place, :left)) else return false
  distance == 1 + min(min(up, down), min(left, right))
}

// This is the only way to make a parcel. It rejects a layout in which the battery could come to
// rest somewhere with no route to the hand hole, or in which it starts there.
pub fn inspect(carton: Carton, start: Cell) -> Parcel? {
  require carton.grid.has(start)
  claim if result is some(parcel) { parcel.carton == carton and parcel.start == start }

  distances = survey.measure(carton, start)
  if start == carton.hole or not distances.has(start) { return none }
  if not distances.all((place, distance) => is_sound(carton, distances, place, distance)) {
    return none
  }

  Parcel { carton, start, distances }
}

// The fewest tilts in which the battery can be got out.
pub fn Parcel.par(self) -> Size { @distances[@start] }

// Where a battery at `from` is after these tilts. Once it's at the hand hole, it stays there.
pub spec fn follow(carton: Carton, from: Cell, tilts: [Direction]) -> Cell {
  last = tilts.last() else return from
  place = follow(carton, from, tilts[..tilts.size - 1])
  if place == carton.hole or not carton.grid.has(place) { place } else { carton.slide(place, last) }
}

pub spec fn Parcel.is_won_by(self, tilts: [Direction]) -> Bool {
  follow(@carton, @start, tilts) == @carton.hole
}

pub fn Parcel.shortest_route(self, from: Cell) -> List<Direction> {
  require @distances.has(from)
  claim follow(@carton, from, result) == @carton.hole
  claim result.size == @distances[from]
  claim never panics

  var route = List<Direction>(), place = from
  for _ in 0..@distances[from] {
    invariant place == follow(@carton, from, route)
    invariant @distances.has(place) and route.size + @distances[place] == @distances[from]

    direction = @best_tilt(place)
    route.push(direction)
    place = @carton.slide(place, direction)
  }

  route
}

fn Parcel.best_tilt(self, place: Cell) -> Direction {
  require @distances.has(place) and place != @carton.hole
  claim @distances.get(@carton.slide(place, result)) == @distances[place] - 1

  for direction in Direction.all {
    if @distances[@carton.slide(place, direction)] < @distances[place] { return direction }
  }

  never
}

// However the carton is tilted, the battery is somewhere from which `shortest_route` leads out, and
// each tilt has brought it at most one tilt nearer. So nobody is trapped, and nobody beats par.
pub proof fn no_traps_and_no_shortcuts(parcel: Parcel, tilts: [Direction]) {
  spec place = follow(parcel.carton, parcel.start, tilts)
  claim parcel.distances.has(place)
  claim tilts.size + parcel.distances[place] >= parcel.par()

  if tilts.size > 0 { no_traps_and_no_shortcuts(parcel, tilts[..tilts.size - 1]) }
}

pub proof fn par_can_be_made(parcel: Parcel) {
  spec route = parcel.shortest_route(parcel.start)
  claim parcel.is_won_by(route) and route.size == parcel.par()
}
