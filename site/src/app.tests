import test_tabs { css, open_tab, wait }
import ./helpers {
  boast, dials, in_all, logged_totals, open_first, said, score, shortest_route, tilt,
}
import ./rules/order { Order }
import ./rules/packer

with test_tabs

test "the lid shows the grid and the hand hole" {
  tab = open_tab("/")
  expect tab.texts(css(".coordinate")).join("") == "ABCDE1234"
  expect tab.attribute(css(".hand-hole"), "transform") == "translate(348 468) scale(1.2)"
}

test "the carton tips the way it was last tilted, and then settles" {
  tab = open_tab("/")
  tilt(tab, "up left")
  expect tab.attribute(css(".carton"), "data-leaning") == "left"
  wait(1s)
  expect tab.attribute(css(".carton"), "data-leaning") is none
}

test "there's no more tilting once the battery is at the hand hole" {
  tab = open_tab("/")
  tilt(tab, shortest_route)
  expect tab.is_disabled("Tilt left")
}

test "the scales follow the battery" {
  tab = open_tab("/")

  // D2 is 7/10 of the way right and 3/8 of the way down, which puts 17 g and 9 g on those sides.
  expect dials(tab) == "4 g, 11 g, 3 g, 6 g"
  expect tab.attribute(css(".top-right svg"), "aria-label") == "Top right scale: 11 g"
  expect (tab.attribute(css(".bottom-right .needle"), "style") else "").contains("-54deg")

  // At D4, the bottom pair has 21 g.
  tilt(tab, "down")
  expect dials(tab) == "1 g, 2 g, 6 g, 15 g"
}

test "the rim says what each pair of scales reads for each column and row" {
  tab = open_tab("/")
  expect tab.texts(css(".column-grams")) == ["2g", "7g", "12g", "17g", "22g"]
  expect tab.texts(css(".row-grams")) == ["3g", "9g", "15g", "21g"]
}

test "the slip does the sums, and the lid marks where they lead" {
  tab = open_tab("/")
  expect tab.texts(css(".sums dd")) == ["11+6 = 17 g", "col D", "3+6 = 9 g", "row 2", "24 g"]
  expect tab.attribute(css(".marker > g"), "transform") == "translate(468 228) scale(1.2)"
  tilt(tab, "left down left")
  expect tab.texts(css(".sums dd")) == ["1+1 = 2 g", "col A", "14+1 = 15 g", "row 3", "24 g"]
  expect tab.attribute(css(".marker > g"), "transform") == "translate(108 348) scale(1.2)"
  expect (tab.attribute(css(".column-ring"), "style") else "").contains("108px 552px")
  expect (tab.attribute(css(".row-ring"), "style") else "").contains("680px 348px")
}

test "the slip counts every tilt, and says what stopped the battery" {
  tab = open_tab("/")
  expect said(tab)
    == "The scales put the battery at D2. Tilt the box until it stops under the hand hole at C4."
  tilt(tab, "up")
  expect said(tab) == "It didn't budge from D2. There must be a partition above it."
  tilt(tab, "right")
  expect said(tab) == "Thunk. It slid right to E2. That's the side of the box."
  tilt(tab, "left")
  expect said(tab) == "Thunk. It slid left to C2. There must be a partition on its left."
  expect score(tab) == ["3", "5", "–"]
}

test "with nothing marked, only the scales say where the battery is" {
  tab = open_tab("/")
  tab.click("Nothing")
  tab.reload()
  expect said(tab).starts_with("It's in there somewhere.")
  tilt(tab, "down")
  expect tab.count(css(".marker, .column-ring, .row-ring")) == 0
  expect tab.texts(css(".sums dd")) == ["2+15 = 17 g", "col ?", "6+15 = 21 g", "row ?", "24 g"]
  expect said(tab) == "You tilt it down. Rattle, rattle, thunk. What do the scales say?"
  tilt(tab, "left")
  expect said(tab) == "You tilt it left. Not a sound, and the needles stay put."
}

test "a finished try is rated, and its record outlasts starting over" {
  tab = open_tab("/")
  tilt(tab, "up right {shortest_route}")
  expect tab.count(css(".celebration")) == 1 and tab.count(css(".outcome .earned")) == 2
  expect tab.has_text(css(".verdict"), "Out in 7 tilts, but it can be done in 5.")
  tab.click("Start over")
  expect score(tab) == ["0", "5", "7"] and dials(tab) == "4 g, 11 g, 3 g, 6 g"
  expect tab.count(css(".celebration")) == 0 and tab.is_disabled("Start over")
  tilt(tab, shortest_route)
  expect score(tab) == ["5", "5", "5"] and tab.count(css(".outcome .earned")) == 3
  expect tab.is_visible("You did it in 5 tilts. Nobody could do it in fewer.")
}

test "the total has every try, up to the tilt that opens the box" {
  tab = open_tab("/")
  expect in_all(tab) == "0"
  tilt(tab, "up {shortest_route}")
  tab.press("left")
  tab.click("Start over")
  expect in_all(tab) == "6"
  tilt(tab, shortest_route)
  tab.click("Start over")
  tilt(tab, "left")
  tab.reload()
  expect in_all(tab) == "11" and logged_totals(tab) == ["11"]
  expect boast(tab) == "⭐⭐⭐ Out in 5 tilts (par 5), 11 in all"
}

test "a game goes on after a reload, and two tabs share it" {
  tab = open_tab("/")
  tilt(tab, "left")
  tab.reload()
  other = open_tab("/")
  tilt(other, "down")
  wait(1s)
  tilt(tab, "left")
  wait(1s)
  expect score(tab)[0] == "3" and dials(tab) == "8 g, 1 g, 14 g, 1 g"
  expect dials(other) == dials(tab)
}

test "the game can still be played when nothing can be saved" {
  tab = open_tab("/")
  tab.set_storage_full(true)
  tilt(tab, shortest_route)
  expect score(tab) == ["5", "5", "5"]
}

test "the sound stays off once it's turned off" {
  tab = open_tab("/")
  expect tab.attribute("Sound", "aria-pressed") == "true"
  tab.click("Sound")
  tab.reload()
  expect tab.attribute("Sound", "aria-pressed") == "false"
}

test "a challenge has the best score and a link to the same parcel" {
  tab = open_tab("/")
  expect not tab.is_visible("Challenge a friend")
  tilt(tab, "up {shortest_route}")
  tab.click("Start over")
  tab.click("Challenge a friend")
  copied = tab.copied() else ""
  expect copied.contains("Large No. 1\n⭐⭐ Out in 6 tilts (par 5), 6 in all\nhttp")
  expect copied.ends_with("/?parcel=large-1")
}

test "twice par earns two stars and a tilt more earns one, as the challenge says" {
  tab = open_first()
  tilt(tab, "up ".repeat(6) + shortest_route)
  expect tab.count(css(".outcome .earned")) == 1
  expect boast(tab) == "⭐ Out in 11 tilts (par 5), 11 in all"
  tab.click("Start over")
  tilt(tab, "up ".repeat(5) + shortest_route)
  expect tab.count(css(".outcome .earned")) == 2
  expect boast(tab) == "⭐⭐ Out in 10 tilts (par 5), 21 in all"
}

test "on a phone the page fits, and the score is beside the box" {
  tab = open_tab(each("/", "/?parcel=absurd-1"))
  tab.resize(320, 640)
  tilt(tab, "left")
  wait(1s)
  expect tab.texts(css(".caption")) == ["1 tilt par {score(tab)[1]}", said(tab)]
  for part in [".scale.top-right", ".tilt.right", ".extras", "aside"] {
    box = tab.bounding_box(css(part))
    expect box.x + box.width <= 320.0
  }

  tab.resize(660, 900)
  expect not tab.is_visible(css(".caption.above"))
}

test "the largest box can be played to par, and its dials always add up to 24 g" {
  packed = packer.pack(Order { size: :absurd, number: 1 })
  tab = open_tab("/")
  tab.click("Absurd")
  for direction in packed.shortest_route(packed.start) {
    tilt(tab, direction.name)
    grams = dials(tab).words().list().filter_map(word => word.to_int())
    expect grams.size == 4 and grams.sum() == 24
  }

  expect score(tab) == ["13", "13", "13"] and not tab.is_visible("Bigger box")
}

test "nothing that's clicked at random breaks the page" {
  set_time_limit(120s)
  open_tab("/").run_random_steps(80)
}
