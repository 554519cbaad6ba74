import test_tabs { css, open_tab, wait }
import ../helpers {
  click_on, cut_open, open_first, open_parcel, path_along, paths, pencil_marks, placed_in, plan,
  press_each, said, score, shortest_route, tilt,
}
import ../rules/grid { Cell, Direction }
import ../rules/order { BoxSize, Order }
import ../rules/packer

with test_tabs

test "nothing of the inside is drawn until the tape is cut" {
  tab = open_tab("/")
  tilt(tab, "up {shortest_route}")
  tab.click("Cut it open")
  tab.click("Keep it sealed")
  expect tab.count(css(".partition, .leg, .leg-number, .route")) == 0

  cut_open(tab)
  expect paths(tab, ".partition").sorted() == [
    "M168 288L288 288", "M288 168L288 288", "M288 408L408 408", "M288 48L288 168",
    "M408 168L528 168", "M408 408L408 528", "M528 408L528 528",
  ]
  expect tab.attribute(css(":nth-child(3 of .leg) > path"), "d") == "M12 14H186m-10 -8l10 8l-10 8"
  expect tab.texts(css(".route li")) == ["←", "↓", "←", "↓", "→"]
  expect tab.attribute(css(":nth-child(1 of .leg)"), "transform")
    == "translate(468 228) scale(1.2) rotate(180)"
  expect tab.attribute(css(":nth-child(4 of .leg)"), "transform")
    == "translate(108 348) scale(1.2) rotate(90)"
  expect ["1", "4"].map(text => tab.attribute(css(".leg-number", text: text), "transform") else "")
    == ["translate(419 211)", "translate(91 397)"]
}

test "opening the box marks the map, and puts the pencil away" {
  tab = open_tab("/")
  for wall in ["A2–B2", "B2–C2", "C2–D2"] { click_on(tab, wall) }
  cut_open(tab)
  click_on(tab, "B1–C1")
  expect tab.is_visible("You penciled 1 of the 7 partitions, and imagined 2 more.")
  expect tab.count(css(".penciled.wrong")) == 2
}

test "an open box can be tilted, but sets no record" {
  tab = open_tab("/")
  cut_open(tab)
  tab.reload()
  expect said(tab).starts_with("The box is open")
  tilt(tab, shortest_route)
  expect score(tab) == ["5", "5", "–"] and tab.count(css(".stars")) == 0
  expect tab.is_disabled("Cut it open")
}

test "making par opens the box" {
  tab = open_tab("/")
  tilt(tab, shortest_route)
  expect tab.count(css(".partition")) == 7 and tab.count(css(".earned")) == 3
}

test "going Back while being asked doesn't cut open a different parcel" {
  tab = open_tab("/")
  tab.click("Huge")
  tab.click("Cut it open")
  tab.back()
  expect tab.count(css("dialog, .partition")) == 0
}

test "in an open box, the battery is seen sliding to where it stops" {
  tab = open_tab("/")
  cut_open(tab)
  tilt(tab, "left")
  battery = "svg > g:has(> .sliding > .battery)"
  expect tab.attribute(css(battery), "transform") == "translate(348 228) scale(1.2)"
  expect (tab.attribute(css("{battery} > g"), "style") else "").contains("--from-x: 100px")
}

test "a record above par is kept when the box is cut open, and isn't called perfect" {
  tab = open_tab("/")
  tilt(tab, "up {shortest_route}")
  cut_open(tab)
  expect tab.texts(css(".verdict")) == ["Your best with the lid on was 6 tilts."]
  expect tab.count(css(".earned")) == 2
}

test "giving up on a parcel leads on to the next" {
  tab = open_tab("/")
  cut_open(tab)
  tab.click("Next parcel")
  expect tab.address() == "/?parcel=large-2" and tab.count(css(".partition")) == 0
}

// packer.tests pins these layouts, but in native code, and the page packs in JavaScript.
test "a link brings the pinned layout to the page" {
  code = each("large-7236", "huge-7", "enormous-20270301", "absurd-3", "absurd-99999999")
  ordered = Order.from_code(code) else panic("not an order")
  packed = packer.pack(ordered)
  tab = open_parcel(ordered)
  expect tab.attribute(css(".marker > g"), "transform") == placed_in(ordered.size, packed.start)
  expect tab.attribute(css(".hand-hole"), "transform")
    == placed_in(ordered.size, packed.carton.hole)
  cut_open(tab)
  expect paths(tab, ".partition").sorted()
    == packed.carton.partitions.map(edge => path_along(ordered.size, edge)).sorted()
}

test "an open box takes no marks from the keys, and shows no ring" {
  tab = open_first()
  press_each(tab, "shift+up j")
  expect tab.is_visible(css(".ring"))
  cut_open(tab)
  press_each(tab, "shift+left l shift+up")
  expect pencil_marks(tab) == "Pencil marks: above D2" and not tab.is_visible(css(".ring"))
}

test "in an open box of any size, the battery follows the arrows out in par" {
  set_time_limit(120s)
  tab = open_parcel(Order { size: each(BoxSize.huge, :enormous, :absurd), number: 4 })
  cut_open(tab)
  route = tab.texts(css(".route li"))
  expect "{route.size}" == score(tab)[1] and tab.count(css(".leg")) == route.size
  for index, arrow in route {
    (key, heading) = match arrow {
      "↑" => ("up", -90)
      "→" => ("right", 0)
      "↓" => ("down", 90)
      else => ("left", 180)
    }

    battery = tab.attribute(css("svg > g:has(> .sliding > .battery)"), "transform") else ""
    leg = css(":nth-child({index + 1} of .leg)")
    expect tab.attribute(leg, "transform") == "{battery} rotate({heading})"
    number = tab.bounding_box(css(":nth-child({index + 1} of .leg-number)", text: "{index + 1}"))
    expect number.overlaps(tab.bounding_box(leg))
    tab.press(key)
  }

  expect tab.count(css(".celebration")) == 1
}

test "on a phone, the numbers on an open Absurd box's route are as large as a plan's" {
  tab = open_parcel(Order { size: :absurd, number: 3 })
  tab.resize(390, 800)
  plan(tab, "up")
  wait(1s)
  planned = tab.bounding_box(css(".ghost-stop text"))
  cut_open(tab)
  numbers = tab.bounding_boxes(css(".leg-number text"))
  expect numbers.size == 13 and numbers.all(it => (it.height - planned.height).abs() < 0.5)
  discs = tab.bounding_boxes(css(".leg-number circle"))
  for index, one in discs {
    expect discs[..index].all(other => (one.x - other.x).hypot(one.y - other.y) >= one.width)
  }
}

// A shortest route never leaves one cell twice, so this is every way that two legs can lie.
test "no number on a route overlaps another" {
  geometry = Geometry { grid: each(BoxSize.large, :huge, :enormous, :absurd).grid() }
  var legs = List<Move>()
  for index in 0..9 {
    from = Cell { column: index % 3, row: index / 3 }
    legs += Direction.all.map(direction => Move { direction, from, to: from.neighbor(direction) })
  }

  for one in legs {
    for other in legs.filter(leg => leg.from != one.from) {
      // Each may also be held back by a third leg, which comes the other way.
      for route in [[one, other], [one, other, back(one)], [one, other, back(other)], legs] {
        (a, b) = (number_spot(geometry, one, route), number_spot(geometry, other, route))
        expect (a.x - b.x).hypot(a.y - b.y) >= 2.0 * number_radius(geometry)
      }
    }
  }
}

fn back(move: Move) -> Move {
  Move { direction: Direction.all[(Int(move.direction) + 2) % 4], from: move.to, to: move.from }
}

// The route ends at the hand hole, so no leg sets out from there.
test "the winning picture is clear of anywhere that a wall or a route's number could be" {
  set_time_limit(120s)
  ordered = Order { size: each(BoxSize.large, :huge, :enormous, :absurd), number: 1 }
  (packed, geometry) = (packer.pack(ordered), Geometry { grid: ordered.size.grid() })
  tab = open_parcel(ordered)
  tab.resize(each(1280, 390), 800)
  for direction in packed.shortest_route(packed.start) { tab.press(direction.name) }
  wait(3s)

  (lid, prize) = (tab.bounding_box(css("#pencil")), tab.bounding_box(css(".prize")))
  units = geometry.width() / lid.width
  (x, y) = (prize.x + prize.width / 2.0 - lid.x, prize.y + prize.height / 2.0 - lid.y)
  hole = geometry.center(packed.carton.hole)
  expect (x * units - hole.x).hypot(y * units - hole.y) < 0.5

  // A partition is 10 wide.
  radius = max(prize.width, prize.height) / 2.0 * units
  expect geometry.cell_size() / 4.0 < radius <= geometry.cell_size() / 2.0 - 5.0
  for side in Direction.all {
    from = packed.carton.hole.neighbor(side)
    for leg in Direction.all.map(direction => Move {
      direction,
      from,
      to: from.neighbor(direction),
    }) {
      spot = number_spot(geometry, leg, [leg])
      expect (spot.x - hole.x).hypot(spot.y - hole.y) >= radius + number_radius(geometry)
    }
  }
}
