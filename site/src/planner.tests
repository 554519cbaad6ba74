import test_tabs { BrowserTab, css, wait }
import ./helpers {
  boast, cut_open, dials, in_all, is_at, is_planning, logged_totals, open_first, open_parcel,
  pencil, pencil_marks, plan, plan_note, press_each, ring, said, score, shortest_route, stops, tilt,
}
import ./rules/order { Order }

with test_tabs

// The partitions that the shortest route meets.
const walls_on_the_route = "B2–C2 C3–C4 C4–D4"

test "a plan follows the pencil, and changes nothing" {
  tab = open_first()
  plan(tab, "left down right")
  expect tab.texts(css(".steps li")) == ["1 ← A2", "2 ↓ A4", "3 → E4"]
  expect plan_note(tab) == "On your map, that ends at E4."
  expect score(tab)[0] == "0" and in_all(tab) == "0" and dials(tab) == "4 g, 11 g, 3 g, 6 g"
  expect tab.stored_file("parcels/large-1") is none and tab.stored(:local, "last-played") is none

  pencil(tab, "C4–D4")
  tab.press("up")
  expect stops(tab) == "A2 A4 C4" and tab.count(css(".steps li")) == 3
  expect plan_note(tab) == "On your map, that's out in 3." and score(tab) == ["0", "5", "–"]
  tab.click("Take back")
  expect stops(tab) == "A2 A4"
}

test "a plan uses only the marks that are chosen" {
  tab = open_first()
  tab.click("Walls too")
  tilt(tab, "left down")
  tab.click("Start over")
  plan(tab, "left down")
  expect stops(tab) == "C2 C3"
  tab.click("Battery")
  expect stops(tab) == "A2 A4"
  tab.click("Nothing")
  expect stops(tab) == "" and plan_note(tab) == "Ring the cell where you think the battery is."
  tab.press("right")
  expect in_all(tab) == "2"
  ring(tab, "B1")
  expect stops(tab) == "A1 A4"
}

test "steps after the hand hole are grayed, and come back when the map changes" {
  tab = open_first()
  plan(tab, "left down right up left")
  pencil(tab, "C4–D4")
  expect stops(tab) == "A2 A4 C4" and tab.texts(css(".ignored")) == ["4 ↑", "5 ←"]
  expect plan_note(tab) == "On your map, that's out in 3."
  tab.press("backspace")
  pencil(tab, "C4–D4")
  expect stops(tab) == "A2 A4 E4 E1" and tab.count(css(".ignored")) == 0
  ring(tab, "C4")
  expect tab.count(css(".ignored")) == 4 and plan_note(tab).starts_with("The ring is on the hand")
}

test "a plan holds 40 steps, even ones that move nothing" {
  tab = open_first()
  press_each(tab, "p " + "left ".repeat(40) + "down")
  expect stops(tab) == "A2 ".repeat(40).trim() and plan_note(tab).ends_with("only 40 steps.")
  press_each(tab, "backspace down")
  expect stops(tab) == "A2 ".repeat(39) + "A4"
}

type Ending = turned_off | cut_open | other_parcel | reload | won_elsewhere

test "the end of planning drops the plan" {
  tab = open_first()
  plan(tab, "left")
  ending = Ending.all[each(0..Ending.all.size)]
  match ending {
    :turned_off => tab.press("p")
    :cut_open => cut_open(tab)
    :other_parcel => {
      tab.click("Huge")
      expect not is_planning(tab)
      tab.back()
    }
    :reload => tab.reload()
    :won_elsewhere => {
      tilt(open_first(), "up {shortest_route}")
      tab.press("p")
      expect not tab.is_visible("Plan a route")
      tab.click("Start over")
    }
  }

  tab.press("left")
  expect not is_planning(tab) and score(tab)[0] == "1"
  tab.press("p")
  expect is_planning(tab) == (ending != :cut_open) and stops(tab) == ""
}

test "a plan from a ring that's off the next parcel's lid is just dropped" {
  tab = open_parcel(Order { size: :absurd, number: 1 })
  ring(tab, "J2")
  press_each(tab, "p left down")
  tab.click("Large")
  press_each(tab, "p left")
  expect stops(tab) == "A2"
}

test "a run ends at the first surprise" {
  tab = open_first()
  pencil(tab, "B2–C2 C2–C3")
  plan(tab, "left down right")
  expect stops(tab) == "C2 C2 E2"
  tab.click("Tilt for real")
  wait(3s)
  expect plan_note(tab) == "Step 2 should have ended at C2, but the scales say C3."
  expect score(tab)[0] == "2" and in_all(tab) == "2" and tab.count(css(".steps li")) == 0
  expect is_planning(tab) and tab.is_disabled("Tilt for real")
  expect pencil_marks(tab) == "Pencil marks: left of C2, above C3"
  plan(tab, "left")
  expect plan_note(tab) == "On your map, that ends at A3."
}

test "a run can make par, and the total has both tries" {
  tab = open_first()
  pencil(tab, walls_on_the_route)
  tilt(tab, "left up down left down right")
  expect score(tab) == ["6", "5", "6"]
  tab.click("Start over")
  plan(tab, shortest_route)
  expect stops(tab) == "C2 C3 A3 A4 C4"
  tab.click("Tilt for real")
  wait(3s)
  expect score(tab) == ["5", "5", "5"] and tab.count(css(".outcome .earned")) == 3
  expect tab.count(css(".partition")) == 7 and not tab.is_visible("Plan a route")
  expect in_all(tab) == "11" and logged_totals(tab) == ["11"]
  expect boast(tab) == "⭐⭐⭐ Out in 5 tilts (par 5), 11 in all"
  tab.click("Start over")
  tilt(tab, "left")
  tab.reload()
  expect in_all(tab) == "11"
}

test "with nothing marked, each press makes one tilt, and nothing is compared" {
  tab = open_first()
  tab.click("Nothing")
  ring(tab, "B1")
  plan(tab, "left down")
  expect stops(tab) == "A1 A4"
  tab.click("Tilt for real")
  wait(2s)
  expect score(tab)[0] == "1" and dials(tab) == "8 g, 7 g, 4 g, 5 g"
  expect is_at(tab, ".ring", "A1") and stops(tab) == "A4"
  expect said(tab) == "You tilt it left. Rattle, rattle, thunk. What do the scales say?"
  expect plan_note(tab) == "On your map, that ends at A4."
  tab.click("Tilt for real")
  expect score(tab)[0] == "2" and dials(tab) == "5 g, 4 g, 7 g, 8 g"
  expect is_at(tab, ".ring", "A4") and tab.count(css(".steps li")) == 0

  // Without a ring, there's nothing to run.
  press_each(tab, "up escape g")
  expect tab.is_disabled("Tilt for real") and score(tab)[0] == "2"
}

test "a plan runs only from where the marked battery is" {
  tab = open_first()
  pencil(tab, walls_on_the_route)
  tilt(tab, "right")
  ring(tab, "D2")
  plan(tab, shortest_route)
  tab.press("g")
  wait(3s)
  expect plan_note(tab) == "On your map, that's out in 5." and score(tab)[0] == "1"
  expect tab.is_disabled("Tilt for real") and tab.is_visible(css(".astray"))
  tab.click("Start over")
  expect not tab.is_visible(css(".astray"))
  tab.click("Tilt for real")
  wait(3s)
  expect score(tab) == ["5", "5", "5"] and in_all(tab) == "6"
}

// Runs the shortest route until just after its second tilt.
fn run_two_tilts(tab: BrowserTab) {
  pencil(tab, walls_on_the_route)
  plan(tab, shortest_route)
  tab.press("g")
  wait(490ms)
  expect score(tab)[0] == "1"
  wait(20ms)
  expect score(tab)[0] == "2" and stops(tab) == "A3 A4 C4"
}

test "a run doesn't follow the player to another parcel" {
  tab = open_first()
  run_two_tilts(tab)
  tab.click("Huge")
  wait(3s)
  expect score(tab)[0] == "0" and not is_planning(tab) and tab.stored_file("parcels/huge-1") is none
  tab.back()
  wait(3s)
  expect is_at(tab, ".marker > g", "C3") and score(tab)[0] == "2" and in_all(tab) == "2"
  expect not is_planning(tab)
}

test "a dialog ends a run, which doesn't go on once it's closed" {
  (opening, closing) = each(
    ("Cut it open", "Keep it sealed"),
    ("How to play", "Close"),
    ("Delivery log", "Close"),
    ("Discard the old save", "Keep it"),
  )
  tab = open_first()
  if closing == "Keep it" { tab.store_file("parcels/large-1", "damaged".bytes) }
  run_two_tilts(tab)
  tab.click(opening)
  wait(each(0s, 3s))
  tab.click(closing)
  wait(3s)
  expect in_all(tab) == "2" and is_planning(tab) and stops(tab) == ""
}

test "a run ends when the player stops it, starts over, or changes the pencil, ring or marks" {
  tab = open_first()
  run_two_tilts(tab)
  change =
    each("Stop", "Start over", "Walls too", "Nothing", "g", "p p", "j escape", "shift+up shift+up")
  if change[0] is 'A'..='Z' { tab.click(change) } else { press_each(tab, change) }
  wait(3s)
  expect in_all(tab) == "2" and is_planning(tab) and tab.count(css(".steps li")) == 0
}

test "a run ends when another tab changes its game, and undoes none of that" {
  (tab, other) = (open_first(), open_first())
  run_two_tilts(tab)
  if each(false, true) { tab.hide() }
  other.press(each("up", "r", "shift+up"))
  theirs = other.stored_file("parcels/large-1")
  wait(3s)
  tab.show()
  wait(3s)
  expect tab.stored_file("parcels/large-1") == theirs
  expect score(tab) == score(other) and is_planning(tab) and stops(tab) == ""
}

test "a run takes no notice of the arrows, Take back, or play on another parcel" {
  (tab, other) = (open_first(), open_parcel(Order { size: :large, number: 2 }))
  run_two_tilts(tab)
  press_each(tab, "backspace up")
  other.press("left")
  expect stops(tab) == "A3 A4 C4" and tab.is_disabled("Take back")
  wait(3s)
  expect score(tab) == ["5", "5", "5"]
}

test "a surprise that wins is just a win, and ends planning" {
  tab = open_first()
  tilt(tab, "up left down left")
  plan(tab, "down right up")
  tab.press("g")
  wait(3s)
  expect score(tab) == ["6", "5", "6"] and not tab.has_text(css("main"), "should have ended")
  tab.click("Start over")
  wait(3s)
  expect not is_planning(tab) and score(tab)[0] == "0"
}

test "on a phone, the lid, the buttons and a surprise are all in sight at once" {
  tab = open_parcel(Order { size: each(order.BoxSize.large, :huge, :enormous, :absurd), number: 1 })
  tab.resize(390, 800)
  press_each(tab, "p left down right up g")
  wait(3s)
  expect plan_note(tab).contains("should have ended")
  top = tab.bounding_box(css("html")).y
  for part in ["#pencil", ".tilts", ".plan-tools", ".plan-note"] {
    box = tab.bounding_box(css(part))
    expect box.y - top + box.height <= 800.0 and box.x + box.width <= 390.0
  }

  expect not tab.overflows_horizontally(css(".plan-tools"))
}
