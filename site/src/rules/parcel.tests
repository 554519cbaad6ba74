import random
import ./grid { Edge }
import ./samples { at, four_by_three }

test "par is the length of the shortest route" {
  carton = four_by_three([at("B1").edge(:right)], "B3")
  parcel = inspect(carton, at("A2")) else panic("rejected")
  expect parcel.par() == 3
  expect parcel.shortest_route(at("A2")) == [:up, :right, :down]
}

test "a layout is rejected if the battery can't stop at the hand hole" {
  expect inspect(four_by_three([], "B3"), at("A2")) is none
}

test "a layout is rejected if it can be solved, but one wrong tilt loses the battery for good" {
  carton = four_by_three([], "B3")
  expect carton.slide(at("B2"), :down) == carton.hole
  expect inspect(carton, at("B2")) is none
}

test "a sealed pocket does no harm if the battery can't get into it" {
  carton = four_by_three([at("D1").edge(:left), at("D1").edge(:down)], "A3")
  expect inspect(carton, at("A1")) is not none
  expect inspect(carton, at("D1")) is none
}

test "a battery that's already at the hand hole is no puzzle" {
  expect inspect(four_by_three([], "A1"), at("A1")) is none
}

// A slow model, which lists everywhere that the battery can be after up to `tilts` tilts.
fn places_within(carton: Carton, from: Cell, tilts: Int) -> List<Cell> {
  var places: List<Cell> = [from]
  for _ in 0..tilts {
    for place in places.filter(place => place != carton.hole) {
      for direction in Direction.all {
        stop = carton.slide(place, direction)
        if not places.has(stop) { places.push(stop) }
      }
    }
  }

  places
}

test "inspection accepts exactly the layouts that a slow search does" (seed: u32) {
  var rng = random.new(seed)
  cells = List.filled_by(12, index => Cell { column: index % 4, row: index / 4 })
  partitions = rng.sample(cells, 6).map(cell => cell.edge(Direction.all[rng.below(4)]))
  ends = rng.sample(cells, 2)
  (start, carton) = (ends[0], four_by_three(partitions, ends[1].name()))

  is_fair =
    places_within(carton, start, 12).all(place => places_within(carton, place, 12).has(carton.hole))
  expect (inspect(carton, start) is not none) == is_fair
}
