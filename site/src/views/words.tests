import test_tabs { BrowserTab, css, wait }
import ../helpers { cut_open, open_parcel, pencil, press_each, tilt }
import ../rules/order { BoxSize, Order }

with test_tabs

test "on a phone, the words in Absurd's cells are as tall as the letters on its rim" {
  tab = open_parcel(Order { size: :absurd, number: 1 })
  tab.resize(390, 800)
  tilt(tab, "left")
  wait(1s)
  letter = tab.bounding_box(css(".coordinate", text: "A"))
  for word in ["START", "HAND", "HOLE"] {
    // They're in different fonts, and heights are rounded to a pixel.
    expect tab.bounding_box(css(".cell-label", text: word)).height >= letter.height - 1.0
  }
}

fn word_places(tab: BrowserTab) -> List<Text?> {
  ["HAND", "HOLE"].map(word => tab.attribute(css(".cell-label", text: word), "transform"))
}

// No. 20 has the partition K1–K2 below its hole, and No. 1 has none above or below.
test "the hand hole's words make way for a wall only while the lid shows it" {
  usual = word_places(open_parcel(Order { size: :absurd, number: 1 }))
  tab = open_parcel(Order { size: :absurd, number: 20 })
  tab.click("Walls too")
  press_each(tab, "left down right up right down right up left")
  expect word_places(tab) == usual
  tab.press("up")
  moved = word_places(tab)
  expect moved[0] == usual[0] and moved[1] != usual[1]
  tab.click(each("Nothing", "Battery"))
  expect word_places(tab) == usual
  pencil(tab, "K1–K2")
  expect word_places(tab) == moved
}

// How far down the page the middle of an element is.
fn level(tab: BrowserTab, target: Str) -> F64 {
  box = tab.bounding_box(target)
  box.y + box.height / 2.0 - tab.bounding_box(css("html")).y
}

test "HAND moves up beyond a pencil wall where there's no partition, and back when it's gone" {
  tab = open_parcel(Order { size: :absurd, number: 3 })
  wait(1s)
  usual = word_places(tab)
  pencil(tab, "G7–G8")
  wait(1s)
  expect word_places(tab)[0] != usual[0] and word_places(tab)[1] == usual[1]
  hand = tab.bounding_box(css(".cell-label", text: "HAND"))
  expect hand.y + hand.height <= tab.bounding_box(css(".penciled")).y
  pencil(tab, "G7–G8")
  expect word_places(tab) == usual
}

// The first leg goes up on No. 3, and down or right on No. 11.
test "in an open box, START is on the side of its cross away from the first leg's number" {
  (number, is_above) = each((3, false), (11, true))
  tab = open_parcel(Order { size: :absurd, number })
  cut_open(tab)
  wait(1s)
  (word, cross) = (level(tab, css(".start text")), level(tab, css(".start path")))
  expect if is_above { word < cross } else { word > cross }
}

test "the words on a new parcel don't tell whether there's a partition beside its hole" {
  (size, walled) = each((BoxSize.huge, 2), (BoxSize.enormous, 8), (BoxSize.absurd, 11))
  help = each("Nothing", "Battery", "Walls too")
  places = [walled, 1].map(number => {
    tab = open_parcel(Order { size, number })
    tab.click(help)
    word_places(tab)
  })

  expect places[0] == places[1] and places[0].all(place => place is not none)
}

// No. 88 starts just above its hole and No. 25 just below, each with a partition between.
test "a word that makes way for a wall doesn't land on the start's" {
  (number, toward_hole) = each((88, "down"), (25, "up"))
  tab = open_parcel(Order { size: :huge, number })
  tab.resize(390, 800)
  tab.click("Walls too")
  press_each(tab, "{toward_hole} left right")
  if each(false, true) { cut_open(tab) }
  wait(1s)
  start = tab.bounding_box(css(".start text"))
  expect tab.bounding_boxes(css(".hand-hole text")).map(it => it.overlaps(start)) == [false, false]
}
