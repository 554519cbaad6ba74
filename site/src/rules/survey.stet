// The search behind the packer's inspection. Nothing here is proved, since Parcel checks the
// answer.
import ./carton { Carton }
import ./grid { Cell, Direction }

// The fewest tilts that take the battery from each resting place to the hand hole.
pub type Distances = Map<Cell, Size>

// Covers the places that can be reached from `start`, leaving out any that has no route.
pub fn measure(carton: Carton, start: Cell) -> Distances {
  sources = sources_by_place(carton, start)
  var distances: Distances = Map(), queue = Deque<Cell>()
  distances[carton.hole] = 0
  queue.push_back(carton.hole)
  while queue.pop_front() is some(place) {
    for source in sources.get(place) else continue {
      if distances.has(source) { continue }
      distances[source] = distances[place] + 1
      queue.push_back(source)
    }
  }

  distances
}

// Lists, for each resting place, the places from which one tilt leads there.
fn sources_by_place(carton: Carton, start: Cell) -> Map<Cell, List<Cell>> {
  var sources = Map<Cell, List<Cell>>(), unexplored: List<Cell> = [start]
  sources[start] = []
  while unexplored.pop() is some(place) {
    // The game ends at the hand hole, so nothing is reached from there.
    if place == carton.hole { continue }
    for direction in Direction.all {
      stop = carton.slide(place, direction)
      if not sources.has(stop) { unexplored.push(stop) }
      sources.get_or_insert(stop, []).push(place)
    }
  }

  sources
}
