import json
import test_tabs { BrowserTab, css, open_tab, wait }
import ./helpers {
  boast, click_on, cut_open, in_all, large_one, logged_totals, open_first, open_parcel, pencil,
  pencil_marks, score, shortest_route, tilt, title,
}
import ./rules/grid { Cell, Direction, Edge, Orientation }
import ./rules/packer

with test_tabs

test "each parcel keeps its own game and marks" {
  tab = open_tab("/")
  tilt(tab, "left")
  click_on(tab, "B2–C2")
  click_on(tab, "A1")
  tab.click("Absurd")
  expect title(tab) == "Absurd No. 1" and tab.address() == "/?parcel=absurd-1"
  expect tab.texts(css(".coordinate")).join("") == "ABCDEFGHIJKL12345678"
  expect score(tab)[0] == "0" and tab.count(css(".penciled, .ring")) == 0
  tab.back()
  expect score(tab)[0] == "1" and tab.count(css(".penciled")) == 1
}

test "a game that the first release saved is still read" {
  wall = `{"column":2,"row":1,"orientation":"vertical"}`
  track = `{"column":3,"row":1,"orientation":"vertical"}`
  tab = open_tab("/")
  tab.store_file(
    "parcels/large-1",
    """
      \{"tilts":["left"],"best":\{"tilts":7,"par":5\},"penciled":[{wall}],
      "findings":\{"crossed":[{track}],"bumped":[{wall}]\},"is_open":false\}
      """.bytes,
  )
  tab.reload()
  tab.click("Walls too")
  expect score(tab) == ["1", "5", "7"]
  expect [".penciled", ".track", ".bumped", ".partition"].map(it => tab.count(css(it)))
    == [1, 1, 1, 0]
}

test "the total of a save from before tilts were counted is unknown for good" {
  tab = open_first()
  tab.store_file(
    "parcels/large-1",
    """
      \{"tilts":["up","left","down","left","down","right"],"best":\{"tilts":6,"par":5\},
      "penciled":[],"findings":\{"crossed":[],"bumped":[]\},"is_open":false\}
      """.bytes,
  )
  tab.reload()
  expect not is_warned(tab) and score(tab) == ["6", "5", "6"] and in_all(tab) == "–"
  tab.click("Start over")
  tilt(tab, shortest_route)
  tab.reload()
  expect score(tab) == ["5", "5", "5"] and in_all(tab) == "–" and logged_totals(tab) == ["–"]
  expect boast(tab) == "⭐⭐⭐ Out in 5 tilts (par 5)"
}

test "three tabs that play one parcel with no pause keep each other's record, map and open box" {
  tabs = List.filled_by(3, _ => open_first())
  if each(false, true) { tabs[1].hide() }
  tabs[0].press("shift+up")
  for turn, direction in "up {shortest_route}".words().list() {
    tabs[turn % 2 * 2].press(direction)
  }

  tabs[1].show()
  tabs[1].press("r")
  cut_open(tabs[2])
  tabs[0].press("shift+left")
  tabs[1].press("left")
  for tab in tabs {
    expect score(tab) == ["1", "5", "6"] and tab.count(css(".partition")) == 7
    expect pencil_marks(tab) == "Pencil marks: above D2" and in_all(tab) == "6"
  }
}

test "a saved game that can't be read is left alone, and the parcel can still be played" {
  from_a_later_release = `{"tilts":["shake"],"best":{"tilts":6,"par":5}}`
  tab = open_first()
  tab.store_file("parcels/large-1", from_a_later_release.bytes)
  tab.reload()
  tilt(tab, "up right {shortest_route}")
  expect tab.stored_file("parcels/large-1")?.text() == from_a_later_release
  expect score(tab) == ["7", "5", "7"] and tab.has_text(css(".alert"), "won't be saved")

  // Other parcels are saved as usual, and this one's game lasts as long as the page does.
  tab.click("Next parcel")
  tilt(tab, "up")
  expect tab.count(css(".alert")) == 0 and tab.stored_file("parcels/large-2") is not none
  tab.click("Delivery log")
  tab.click("Large No. 1")
  expect score(tab) == ["7", "5", "7"]
}

type Damage = intact | cut_short(at: u16) | byte_changed(at: u16, to: u8)
type Play = tilt(Direction) | pencil(Direction) | start_over | cut_open

// Large No. 1, with a record, a pencil mark and a second try under way.
fn damaged_save(damage: Damage) -> List<u8> {
  packed = packer.pack(large_one)
  var notes = Progress()
  notes.pencil([Cell { column: 2, row: 1 }.edge(:left)])
  for direction in [Direction.up, :left, :down, :left, :down, :right] {
    notes.tilt(packed, direction)
  }

  notes.start_over()
  notes.tilt(packed, :up)
  var bytes = json.encode(notes).into_bytes()
  match damage {
    :intact => {}
    :cut_short(at) => bytes.truncate(Int(at) % bytes.size)
    :byte_changed(at, to) => bytes[Int(at) % bytes.size] = to
  }

  bytes
}

test "the page saves over a game only if it has shown the player that game" (
  damage: Damage,
  plays: [Play; 3],
) {
  set_time_limit(120s)
  save = damaged_save(damage)
  tab = open_first()
  tab.store_file("parcels/large-1", save)
  tab.reload()
  was_shown = score(tab) != ["0", "5", "–"]
  for play in plays {
    match play {
      :tilt(direction) => tab.press(direction.name)
      :pencil(side) => tab.press("shift+{side.name}")
      :start_over => tab.press("r")
      :cut_open => if tab.is_enabled("Cut it open") { cut_open(tab) }
    }
  }

  if was_shown {
    played = tab.screen()
    tab.reload()
    expect tab.screen() == played and tab.count(css(".alert")) == 0
  } else {
    expect tab.stored_file("parcels/large-1")?.body == save
    expect tab.has_text(css(".alert"), "won't be saved")
  }
}

test "a save with a mark off the lid, or a record below par, counts as unreadable" {
  save = each(
    `{"penciled":[{"column":-2,"row":1,"orientation":"vertical"}]}`,
    `{"best":{"tilts":1,"par":5}}`,
  )
  tab = open_first()
  tab.store_file("parcels/large-1", save.bytes)
  tab.reload()
  tab.press("shift+up")
  expect score(tab) == ["0", "5", "–"] and pencil_marks(tab) == "Pencil marks: above D2"
  expect tab.stored_file("parcels/large-1")?.text() == save
  expect tab.has_text(css(".alert"), "won't be saved")
}

type Line = Int where -1 <= it <= 6

test "a saved mark of any kind is drawn if it's inside its box, and refused if it isn't" (
  column: Line,
  row: Line,
  orientation: Orientation,
  kind: u8,
) {
  set_time_limit(120s)
  mark = json.encode(Edge { column, row, orientation })
  save = match kind % 3 {
    0 => "\{\"penciled\":[{mark}]\}"
    1 => "\{\"findings\":\{\"crossed\":[{mark}]\}\}"
    else => "\{\"findings\":\{\"bumped\":[{mark}]\}\}"
  }

  tab = open_first()
  tab.click("Walls too")
  tab.store_file("parcels/large-1", save.bytes)
  is_inside =
    0 <= column < 5 and 0 <= row < 4 and (if orientation == :vertical { column } else { row }) > 0
  expect (tab.count(css(".penciled, .track, .bumped")), tab.count(css(".alert")))
    == if is_inside { (1, 0) } else { (0, 1) }
}

const cut_short = `{"tilts":["le`

fn open_cut_short() -> BrowserTab {
  tab = open_first()
  tab.store_file("parcels/large-1", cut_short.bytes)
  tab.reload()
  tab
}

fn discard(tab: BrowserTab) {
  tab.click("Discard the old save")
  tab.click("Discard it")
}

fn is_warned(tab: BrowserTab) -> Bool { tab.count(css(".alert")) > 0 }

test "after a yes, the game on the screen replaces the unreadable save, and no other" {
  tab = open_cut_short()
  tab.visit("/?parcel=large-2")
  tilt(tab, "left")
  good = tab.stored_file("parcels/large-2") else panic("it wasn't saved")
  tab.visit("/?parcel=large-1")
  tab.press("shift+up")
  tilt(tab, shortest_route)
  discard(tab)
  expect not is_warned(tab) and score(tab) == ["5", "5", "5"]
  tab.reload()
  expect not is_warned(tab) and score(tab) == ["5", "5", "5"]
  expect pencil_marks(tab) == "Pencil marks: above D2"
  expect tab.attribute("Large", "href") == "?parcel=large-2"
  expect tab.stored_file("parcels/large-2") == good
}

test "a no changes nothing" {
  tab = open_cut_short()
  tilt(tab, shortest_route)
  before = tab.screen()
  tab.click("Discard the old save")
  expect tab.has_text(css("dialog"), "Discard the old save of Large No. 1?")
  if each(true, false) { tab.click("Keep it") } else { tab.press("escape") }
  expect is_warned(tab) and tab.screen() == before
  expect tab.stored_file("parcels/large-1")?.text() == cut_short
}

test "a save can be discarded before any tilt, and the parcel then saves as usual" {
  tab = open_cut_short()
  discard(tab)
  if each(true, false) { tab.reload() }
  expect not is_warned(tab) and score(tab) == ["0", "5", "–"]
  tab.press("left")
  tab.reload()
  expect score(tab) == ["1", "5", "–"] and tab.texts(css(".answer")) == ["col C", "row 2"]
}

test "a yes leaves alone a game that another tab saved while the question was showing" {
  first = open_cut_short()
  second = open_first()
  if each(false, true) { tilt(first, "down") }
  first.click("Discard the old save")
  if each(false, true) { first.hide() }
  discard(second)
  tilt(second, shortest_route)
  wait(1s)
  first.show()
  first.click("Discard it")
  expect first.has_text(css("body"), "That save has changed")
  expect not first.is_visible("Discard the old save")
  first.press("left")
  for tab in [first, second] {
    tab.reload()
    expect not is_warned(tab) and score(tab) == ["5", "5", "5"]
  }
}

test "a question about one parcel doesn't carry over to another" {
  tab = open_cut_short()
  tab.store_file("parcels/huge-1", cut_short.bytes)
  tab.click("Huge")
  tab.click("Discard the old save")
  tab.back()
  expect title(tab) == "Large No. 1" and tab.count(css("dialog")) == 0
  expect tab.stored_file("parcels/large-1")?.text() == cut_short
  discard(tab)
  tab.forward()
  tilt(tab, "left")
  expect is_warned(tab) and tab.stored_file("parcels/huge-1")?.text() == cut_short
}

test "every kind of save that can't be understood can be discarded" {
  saves: List<List<u8>> = [
    [],
    [0xff, 0xfe],
    `{"tilts":["shake"]}`.bytes,
    `{"best":{"tilts":1,"par":5}}`.bytes,
    `{"penciled":[{"column":-2,"row":1,"orientation":"vertical"}]}`.bytes,
  ]
  tab = open_first()
  tab.store_file("parcels/large-1", saves[each(0..saves.size)])
  tab.reload()
  tilt(tab, "left")
  discard(tab)
  tab.reload()
  expect not is_warned(tab) and score(tab) == ["1", "5", "–"]
}

test "a discard that couldn't be saved doesn't later replace another tab's record" {
  first = open_cut_short()
  second = open_first()
  first.set_storage_full(true)
  discard(first)
  first.set_storage_full(false)
  discard(second)
  tilt(second, shortest_route)
  wait(1s)
  first.press("down")
  second.reload()
  expect score(second) == ["5", "5", "5"]
}

test "a game that's waiting for room is saved later, unless another tab has saved that parcel" {
  is_cut_short = each(false, true)
  waiting = if is_cut_short { open_cut_short() } else { open_first() }
  tilt(waiting, "left")
  waiting.set_storage_full(true)
  if is_cut_short { discard(waiting) }
  tilt(waiting, "down")
  waiting.set_storage_full(false)

  number: order.OrderNumber = each(1, 2)
  other = open_parcel(Order { size: :large, number })
  if is_warned(other) { discard(other) }
  tilt(other, "up up up")
  theirs = other.stored_file("parcels/large-{number}") else panic("it wasn't saved")
  wanted = if number == 1 { score(other) } else { ["2", "5", "–"] }

  // A save of any parcel sends all the games that are waiting.
  waiting.click("Huge")
  tilt(waiting, "up")
  expect waiting.stored_file("parcels/large-{number}") == theirs
  waiting.back()
  expect score(waiting) == wanted
  waiting.reload()
  expect score(waiting) == wanted
}
