import json
import random
import test_tabs { BoundingBox, BrowserTab, css, wait }
import ../helpers {
  click_lid, click_on, is_at, middle_of, open_first, open_parcel, paths, pencil_marks, placed_in,
  plan, press_each, ring, spot, stops,
}
import ../rules/grid { Direction, Edge, Grid }
import ../rules/order { BoxSize, Order }
import ../rules/progress { Progress }
import ../rules/samples { at }

with test_tabs

test "the lid draws each leg, numbers each stop, and has the ghost at the last" {
  tab = open_first()
  plan(tab, "left left down left right left right left right")
  expect tab.texts(css(".ghost-stop")) == ["1,2", "3", "4,6…", "5,7…"]
  expect ["1,2", "3", "5,7…"].map(
    text => tab.attribute(css(".ghost-stop", text: text), "transform") else ""
  ) == ["translate(108 228)", "translate(108 468)", "translate(588 468)"]
  expect paths(tab, ".ghost-leg").map(path => "{path[..5]}").join(" ")
    == "M-300 M-200 M-400 M-400 M-400 M-400 M-400"
  expect tab.attribute(css(".ghost-leg:nth-child(2)"), "transform")
    == "{placed_in(:large, at("A4"))} rotate(90)"
  expect is_at(tab, ".ghost-battery", "E4")
  expect is_at(tab, ".marker > g", "D2")

  tab.click(each("Nothing", "Plan a route"))
  expect tab.count(css(".ghost-battery, .ghost-leg, .ghost-stop")) == 0
}

test "on a phone, a badge lies over a pencil wall, which can still be tapped through it" {
  tab = open_parcel(Order { size: :absurd, number: 3 })
  tab.resize(390, 800)
  click_on(tab, "C1–D1")
  plan(tab, "up left right left")
  expect stops(tab) == "G1 D1 L1 D1"
  badge = tab.bounding_box(css("#pencil ~ .ghost-stops > .ghost-stop", text: "2,4"))
  expect badge.overlaps(tab.bounding_box(css(".penciled")))
  expect tab.bounding_box(css(".ghost-stops")) == tab.bounding_box(css("#pencil"))

  // The badge is over the top half of the wall.
  (x, y) = spot(tab, "C1–D1")
  click_lid(tab, x, y - 17.0)
  expect pencil_marks(tab) == "No pencil marks"
}

// How far apart two boxes are, across or down. It's negative if they overlap.
fn distance(one: BoundingBox, other: BoundingBox) -> F64 {
  across = max(one.x - other.x - other.width, other.x - one.x - one.width)
  down = max(one.y - other.y - other.height, other.y - one.y - one.height)
  max(across, down)
}

// On a phone, two badges that are closer than this many pixels look joined.
const least_gap = 1.5

fn expect_badges_apart(tab: BrowserTab) {
  badges = tab.bounding_boxes(css(".ghost-stop rect"))
  for index, one in badges {
    for other in badges[..index] { expect distance(one, other) >= least_gap }
  }
}

// The labels of the badges in a cell of an Absurd lid.
fn labels_at(tab: BrowserTab, name: Str) -> List<Text> {
  (x, y) = middle_of(:absurd, at(name))
  tab.texts(css(".ghost-stop[transform='translate({x} {y})']"))
}

fn plan_beside_a_wall(steps: Str) -> BrowserTab {
  tab = open_parcel(Order { size: :absurd, number: 3 })
  tab.resize(390, 800)
  click_on(tab, "K8–L8")
  press_each(tab, "p {steps}")
  tab
}

test "a shared badge leaves the one in the next cell to be read" {
  tab = plan_beside_a_wall("right down up left down right left right")
  expect labels_at(tab, "L8") == ["2"] and labels_at(tab, "K8") == ["6,8"]
  expect_badges_apart(tab)
  press_each(tab, "left right")
  expect labels_at(tab, "L8") == ["2"] and labels_at(tab, "K8") == ["6,8…"]
  expect_badges_apart(tab)
  expect stops(tab) == "L4 L8 L1 A1 A8 K8 A8 K8 A8 K8"
}

test "a shared badge is cut short while another step stops in its cell, and no longer" {
  tab = plan_beside_a_wall("right down up left down right left right down")
  expect labels_at(tab, "K8") == ["6+", "9"] and labels_at(tab, "L8") == ["2"]
  expect_badges_apart(tab)
  tab.click("Take back")
  expect labels_at(tab, "K8") == ["6,8"]
}

test "a shared badge with two-digit numbers leaves the one in the next cell to be read" {
  tab = plan_beside_a_wall("left right ".repeat(5) + "down up left down right left right")
  expect labels_at(tab, "L8") == ["11"] and labels_at(tab, "K8") == ["15,17"]
  expect_badges_apart(tab)
}

// A corridor that winds from A2 along the top two rows, turning in every cell, and steps that
// follow it and push against its walls.
fn crowded_plan(grid: Grid, seed: Int) -> (Progress, List<Direction>) {
  var rng = random.new(seed), walls = List<Edge>(), steps = List<Direction>(), cell = at("A2")
  turns = [Direction.up, :right, :down, :right]
  for index in 0..2 * grid.columns - 2 {
    (came, goes) = (turns[index % 4], turns[(index + 1) % 4])
    from = cell
    cell = from.neighbor(came)
    walled = Direction.all.filter(side => side != goes and cell.neighbor(side) != from)
    walls += walled.map(side => cell.edge(side))
    steps.push(came)
    for _ in 0..rng.below(5) { steps.push(walled[rng.below(2)]) }
  }

  var notes = Progress()
  notes.pencil(walls.filter(edge => grid.is_inner(edge)))
  (notes, steps)
}

test "however crowded a plan is, each badge stands apart and holds its own numbers" {
  set_time_limit(120s)
  ordered = Order { size: each(BoxSize.absurd, :enormous), number: 3 }
  (notes, steps) = crowded_plan(ordered.size.grid(), each(1, 2, 3))
  tab = open_parcel(ordered)
  tab.store_file("parcels/{ordered.code()}", json.encode(notes).bytes)
  tab.resize(390, 800)
  ring(tab, "A2")
  press_each(tab, "p {steps.map(step => step.name).join(" ")}")
  wait(1s)
  expect_badges_apart(tab)
  texts = tab.bounding_boxes(css(".ghost-stop text"))
  expect texts.size >= 10
  for index, badge in tab.bounding_boxes(css(".ghost-stop rect")) {
    expect badge.x <= texts[index].x
      and texts[index].x + texts[index].width <= badge.x + badge.width
  }
}
