// The numbered cases are those of the ticket "Plan a route on my own map".
import test_tabs { BrowserTab, css }
import ./helpers {
  cut_open, dials, in_all, is_planning, open_parcel, pencil, plan, plan_note, press_each, ring,
  score, shortest_route, stops, tilt,
}
import ./rules/order { Order }

with test_tabs

fn open_first() -> BrowserTab { open_parcel(Order { size: :large, number: 1 }) }

test "case 1: a plan follows the pencil, and changes nothing" {
  tab = open_first()
  plan(tab, "left down right")
  expect tab.texts(css(".steps li")) == ["1 ← A2", "2 ↓ A4", "3 → E4"]
  expect plan_note(tab) == "On your map, that ends at E4."
  expect score(tab)[0] == "0" and in_all(tab) == "0" and dials(tab) == "4 g, 11 g, 3 g, 6 g"
  expect tab.stored_file("parcels/large-1") is none and tab.stored(:local, "last-played") is none

  pencil(tab, "C4", "right")
  tab.press("up")
  expect stops(tab) == "A2 A4 C4" and tab.count(css(".steps li")) == 3
  expect plan_note(tab) == "On your map, that's out in 3." and score(tab) == ["0", "5", "–"]
  tab.click("Take back")
  expect stops(tab) == "A2 A4"
}

test "case 4: a plan uses only the marks that are chosen" {
  tab = open_first()
  tab.click("Walls too")
  tilt(tab, "left down")
  tab.click("Start over")
  plan(tab, "left down")
  expect stops(tab) == "C2 C3"
  tab.click("Battery")
  expect stops(tab) == "A2 A4"
  tab.click("Nothing")
  expect stops(tab) == "" and plan_note(tab) == "Ring the cell where you think the battery is."
  tab.press("right")
  expect in_all(tab) == "2"
  ring(tab, "B1")
  expect stops(tab) == "A1 A4"
}

test "steps after the hand hole are grayed, and come back when the map changes" {
  tab = open_first()
  plan(tab, "left down right up left")
  pencil(tab, "C4", "right")
  expect stops(tab) == "A2 A4 C4" and tab.texts(css(".ignored")) == ["4 ↑", "5 ←"]
  expect plan_note(tab) == "On your map, that's out in 3."
  tab.press("backspace")
  pencil(tab, "C4", "right")
  expect stops(tab) == "A2 A4 E4 E1" and tab.count(css(".ignored")) == 0
  ring(tab, "C4")
  expect tab.count(css(".ignored")) == 4 and plan_note(tab).starts_with("The ring is on the hand")
}

test "a plan holds 40 steps, even ones that move nothing" {
  tab = open_first()
  press_each(tab, "p " + "left ".repeat(40) + "down")
  expect stops(tab) == "A2 ".repeat(40).trim() and plan_note(tab).ends_with("only 40 steps.")
  press_each(tab, "backspace down")
  expect stops(tab) == "A2 ".repeat(39) + "A4"
}

type Ending = turned_off | cut_open | other_parcel | reload | won_elsewhere

test "the end of planning drops the plan" {
  tab = open_first()
  plan(tab, "left")
  ending = Ending.all[each(0..Ending.all.size)]
  match ending {
    :turned_off => tab.press("p")
    :cut_open => cut_open(tab)
    :other_parcel => {
      tab.click("Huge")
      expect not is_planning(tab)
      tab.back()
    }
    :reload => tab.reload()
    :won_elsewhere => {
      tilt(open_first(), "up {shortest_route}")
      tab.press("p")
      expect not tab.is_visible("Plan a route")
      tab.click("Start over")
    }
  }

  tab.press("left")
  expect not is_planning(tab) and score(tab)[0] == "1"
  tab.press("p")
  expect is_planning(tab) == (ending != :cut_open) and stops(tab) == ""
}
