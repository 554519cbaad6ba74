// A sealed box has to keep its secrets. These tests compare two pages that should look alike, so
// they also catch a leak in a view that's added later.
import json
import random
import test_tabs { BrowserTab, css }
import ./helpers {
  in_all, open_first, open_parcel, path_across, path_along, paths, placed_in, press_each, ring,
  said, score,
}
import ./rules/assistance { Assistance }
import ./rules/commentary
import ./rules/game { Game }
import ./rules/grid { Direction }
import ./rules/order { BoxSize, Order }
import ./rules/packer
import ./rules/parcel { Parcel }
import ./rules/progress { Progress }

with test_tabs

const attributes: List<Text> = ["class", "d", "transform", "aria-label", "aria-disabled"]

// Describes an element and all that's in it, leaving out the parts that match `skipped`.
fn read_back(tab: BrowserTab, skipped: Str, path: Str = "main") -> List<Text> {
  if tab.count(css("{path} :is({skipped})")) == 0 {
    return tab.texts(css(path)) + shapes(tab, path)
  }

  var lines: List<Text> = [shape(tab, path)]
  for child in 1..=tab.count(css("{path} > :not({skipped})")) {
    lines += read_back(tab, skipped, path: "{path} > :nth-child({child} of :not({skipped}))")
  }

  lines
}

fn shapes(tab: BrowserTab, path: Str) -> List<Text> {
  var lines: List<Text> = [shape(tab, path)]
  for child in 1..=tab.count(css("{path} > *")) {
    lines += shapes(tab, "{path} > :nth-child({child})")
  }

  lines
}

// The lid's label ends by saying where the hand hole is, which is no secret.
fn shape(tab: BrowserTab, path: Str) -> Text {
  attributes.map(name => tab.attribute(css(path), name) else "").join("|").cut_text("hole at").0
}

// Makes these tilts on the page, apart from any that would win, and returns the same game.
fn wander(tab: BrowserTab, packed: Parcel, tilts: [Direction]) -> Progress {
  var notes = Progress()
  for direction in tilts {
    if Game.replay(packed, notes.tilts + [direction]).is_won() { continue }
    notes.tilt(packed, direction)
    tab.press(direction.name)
  }

  notes
}

// All that may differ between two games in boxes of one size. The real battery is in the part
// that's clipped to the hand hole.
fn changing_parts(help: Assistance) -> Text {
  var parts: Text = "h2, .sticker, .hand-hole, #through-hole, [clip-path], .scale svg, .score dd, "
  parts += ".sums dd:not(.answer), .commentary, .caption, .tools [aria-disabled]"
  if help != :scales_only {
    parts += ", .answer, .marker, .column-ring, .row-ring, .start, .track"
  }

  if help == :walls_too { parts += ", .bumped" }
  parts
}

// A quicker look than `read_back`, at how many elements there are and what they say.
fn glance(tab: BrowserTab, skipped: Str) -> (Int, List<Text>) {
  kept = "main :not({skipped}):not(:is({skipped}) *)"
  (tab.count(css(kept)), tab.texts(css("{kept}:is(text, p, dt, dd, li)")))
}

fn random_tilts(count: Size, seed: Int) -> List<Direction> {
  var rng = random.new(seed)
  List.filled_by(count, _ => Direction.all[rng.below(4)])
}

test "a sealed box has only the marks that were asked for" (
  ordered: Order,
  help: Assistance,
  tilts: [Direction; 10],
) {
  set_time_limit(120s)
  (size, packed) = (ordered.size, packer.pack(ordered))
  tab = open_parcel(Order { size, number: 2 })
  tab.click(help.title)
  untouched = glance(tab, changing_parts(help))
  tab.visit("/?parcel={ordered.code()}")
  notes = wander(tab, packed, tilts)
  expect glance(tab, changing_parts(help)) == untouched

  // It's proved that these words and findings tell only what the battery has met.
  expect said(tab) == commentary.describe(Game.replay(packed, notes.tilts), help, false)
  if help == :walls_too {
    expect paths(tab, ".bumped") == notes.findings.bumped.map(edge => path_along(size, edge))
  }

  if help != :scales_only {
    expect paths(tab, ".track") == notes.findings.crossed.map(edge => path_across(size, edge))
  }
}

test "with nothing marked, a box looks the same wherever its battery is" {
  set_time_limit(120s)
  size = each(BoxSize.large, :huge, :enormous, :absurd)
  tab = open_parcel(Order { size, number: 2 })
  tab.click("Nothing")
  untouched = read_back(tab, changing_parts(:scales_only))

  ordered = Order { size, number: 3 }
  packed = packer.pack(ordered)
  tab.visit("/?parcel={ordered.code()}")
  notes = wander(tab, packed, random_tilts(20, Int(size)))
  expect read_back(tab, changing_parts(:scales_only)) == untouched

  // The one battery that's drawn can be seen only through the hand hole.
  expect tab.count(css(".battery")) == 1
  expect tab.count(css("[clip-path='url(#through-hole)'] .battery")) == 1
  expect ["transform", "x", "y", "width", "height"]
      .map(name => tab.attribute(css("#through-hole > *"), name) else "")
      .join(" ")
    == "{placed_in(size, packed.carton.hole)} -40 -24 80 48"

  // The words that were left out of the comparison say no more than they should.
  expect tab.name_of(css("svg:has(> .border)")).ends_with("hole at {packed.carton.hole.name()}")
  expect score(tab) == ["{notes.tilts.size}", "{packed.par()}", "–"]
  expect in_all(tab) == "{notes.tilts.size}"
  tab.resize(390, 800)
  expect tab.texts(css(".caption")) == ["{notes.tilts.size} tilts par {packed.par()}", said(tab)]
}

test "with nothing marked, a plan and its run look the same wherever the battery is" {
  set_time_limit(120s)

  // The ring is right for just the first of these.
  pages = ["right", "left"].map(first => {
    tab = open_first(browser: first)
    tab.click("Nothing")
    tab.press(first)
    ring(tab, "E2")
    press_each(tab, "p up left down")
    planned = read_back(tab, changing_parts(:scales_only))
    tab.press("g")
    expect in_all(tab) == "2" and tab.count(css(".ghost-stop")) == 2
    planned + read_back(tab, changing_parts(:scales_only))
  })

  expect pages[0] == pages[1]
}

test "with nothing marked, a map looks the same whichever of its walls the battery went through" {
  set_time_limit(120s)

  // There's a wall on each side of D2, where the battery starts.
  pages = ["left", "down", "right"].map(direction => {
    tab = open_first(browser: direction)
    press_each(tab, "shift+left shift+down shift+right shift+up")
    tab.click("Nothing")
    tab.press(direction)
    read_back(tab, changing_parts(:scales_only))
  })

  expect pages[0] == pages[1] and pages[1] == pages[2]
}

// Each pair was found by searching for parcels with the same start, hand hole and par, and mostly
// different partitions.
test "two sealed boxes look the same until the battery meets a difference" {
  set_time_limit(120s)
  (size, numbers) = each(
    (BoxSize.large, [1224, 1906]),
    (BoxSize.huge, [534, 604]),
    (BoxSize.enormous, [370, 1166]),
    (BoxSize.absurd, [45, 1003]),
  )
  orders = numbers.map(number => Order { size, number })
  (one, other) = (packer.pack(orders[0]), packer.pack(orders[1]))
  expect one.carton.partitions != other.carton.partitions

  // The map is right for just one of them, which mustn't show either.
  var notes = Progress()
  notes.pencil(one.carton.partitions.map(edge => edge))
  for index, direction in random_tilts(600, Int(size)) {
    // The battery can get to where every way on differs.
    if index % 30 == 0 and notes.best is none { notes.start_over() }
    tilts = notes.tilts + [direction]
    if Game.replay(one, tilts).battery == Game.replay(other, tilts).battery {
      notes.tilt(one, direction)
    }
  }

  // At least one game is won above par, which leaves its box sealed.
  if size == :large { expect Game.replay(one, notes.tilts).is_won() }
  expect not notes.findings.bumped.is_empty()

  pages = orders.map(ordered => {
    tab = open_parcel(ordered, browser: ordered.code())
    tab.click("Walls too")
    tab.store_file("parcels/{ordered.code()}", json.encode(notes).bytes)
    tab.reload()
    expect score(tab)[0] == "{notes.tilts.size}"
    played = read_back(tab, "h2, .sticker, .tick")

    // The ghost goes where the battery hasn't been.
    press_each(tab, "r p i j left down right up left up right down")
    expect tab.count(css(".ghost-stop")) > 0
    parts = [".planning", ".ghost-route", ".ghost-stops"]
    played + parts.flat_map(part => tab.texts(css(part)) + shapes(tab, part))
  })

  expect pages[0] == pages[1]
}
