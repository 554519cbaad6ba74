import test_tabs { css, open_blank_tab, open_tab, wait }
import ./helpers { cut_open, open_parcel, score, shortest_route, tilt, title }

with test_tabs

test "the page opens at the parcel that was last played" {
  first = open_tab("/")
  tilt(open_tab("/?parcel=huge-7"), "up")
  wait(1s)
  expect title(open_tab("/")) == "Huge No. 7"
  expect title(first) == "Large No. 1"
}

test "a finished parcel leads on to another, or to a bigger one" {
  tab = open_tab("/")
  tilt(tab, "up {shortest_route}")
  tab.click("Next parcel")
  expect title(tab) == "Large No. 2"
  tab.back()
  tab.click("Bigger box")
  expect title(tab) == "Huge No. 1"
}

test "a broken link says so, and brings another parcel" {
  tab = open_tab("/?parcel=tiny-0")
  expect tab.count(css(".alert")) == 1 and title(tab) == "Large No. 1"
  tab.click("Huge")
  expect tab.count(css(".alert")) == 0
}

test "a broken link brings the parcel that was last played, with its game" {
  tab = open_parcel(Order { size: :huge, number: 7 })
  tilt(tab, "up")
  tab.visit("/?parcel=huge-0")
  expect tab.has_text(css(".alert"), "got lost in the mail")
  expect title(tab) == "Huge No. 7" and score(tab)[0] == "1"
}

test "the parcel with the highest number leads on to the first" {
  tab = open_parcel(Order { size: :large, number: 99_999_999 })
  cut_open(tab)
  tab.click("Next parcel")
  expect title(tab) == "Large No. 1"
}

test "today's parcel changes overnight, without a reload" {
  tab = open_tab("/")
  tab.click("Today's parcel")
  yesterday = title(tab)
  wait(24h)
  tab.click("Today's parcel")
  expect title(tab) != yesterday and title(tab).starts_with("Enormous")
}

// A test's clock starts on 2027-03-01 at 09:00 UTC, which in Honolulu is the night before.
test "today's parcel is the one for the player's own date" {
  (zone, number) = each(("UTC", 20270301), ("Pacific/Honolulu", 20270228))
  tab = open_blank_tab()
  tab.set_time_zone(zone)
  tab.visit("/")
  tab.click("Today's parcel")
  expect tab.address() == "/?parcel=enormous-{number}"
}
