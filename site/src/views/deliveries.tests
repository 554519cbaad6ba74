import test_tabs { css, open_tab, wait }
import ../helpers { cut_open, score, shortest_route, tilt }

with test_tabs

test "the log starts empty" {
  tab = open_tab("/")
  tab.click("Delivery log")
  expect tab.is_visible("Nothing yet. Give the box a tilt.")
}

test "the log lists each parcel that was begun, and leads back to it" {
  tab = open_tab("/?parcel=huge-2")
  tilt(tab, "up")
  tab.click("Enormous")
  cut_open(tab)
  tab.click("Large")
  tilt(tab, "up {shortest_route}")
  tab.click("Next parcel")
  tab.click("Delivery log")
  expect tab.texts(css("tbody :is(th, td)")).chunks(6).map(row => row[..5].join("|")) == [
    "Large No. 1|Battery out|6|5|6",
    "Huge No. 2|Still rattling|||1",
    "Enormous No. 1|Cut open|||0",
  ]
  expect tab.count(css("tbody .earned")) == 2
  tab.click("Large No. 1")
  expect tab.count(css("dialog")) == 0 and score(tab) == ["6", "5", "6"]
}

test "on a phone, the log shows all its columns" {
  tab = open_tab("/?parcel=enormous-20270108")
  tab.resize(390, 800)
  tilt(tab, "up")
  tab.click("Delivery log")
  wait(1s)
  (stars, leaflet) = (tab.bounding_box(css("tbody .stars")), tab.bounding_box(css("dialog header")))
  expect stars.x + stars.width <= leaflet.x + leaflet.width
}

test "on a phone, there's room in the log for the whole ring round Close" {
  tab = open_tab("/?parcel=absurd-3")
  tab.resize(each(390, 320), 800)
  if each(false, true) { tab.press("shift+up") }
  tab.press_in("Delivery log", "enter")
  wait(1s)
  expect tab.is_focused("Close")

  // The ring reaches 4px from the button, and the dialog has a border of 1px.
  (close, leaflet) = (tab.bounding_box("Close"), tab.bounding_box(css("dialog")))
  expect close.x + close.width + 5.0 <= leaflet.x + leaflet.width and close.y - 5.0 >= leaflet.y
}
