#!/usr/bin/env python3
"""The mouse's right button, which a page test can't press at a chosen point of the lid."""
from support.chromium import MARKS, run_checks
from support.pictures import DESK, resize, settle

# In the picture of Large's lid, this is the middle of B2–C2.
WALL_ON_SCREEN = """{
  const sheet = document.querySelector('#pencil')
  const box = sheet.getBoundingClientRect(), scale = box.width / sheet.viewBox.baseVal.width;
  ({ x: box.x + 288 * scale, y: box.y + 228 * scale })
}"""


def click_the_wall(tab, button):
    point = tab.run(WALL_ON_SCREEN)
    tab.call("Input.dispatchMouseEvent", type="mouseMoved", **point)
    for kind in ["mousePressed", "mouseReleased"]:
        tab.call("Input.dispatchMouseEvent", type=kind, button=button, clickCount=1, **point)


def only_the_left_button_pencils(tab):
    resize(tab, DESK)
    settle(tab)
    click_the_wall(tab, "right")
    assert tab.run(MARKS) == "No pencil marks"
    click_the_wall(tab, "left")
    tab.expect(MARKS, "Pencil marks: left of C2")


run_checks(only_the_left_button_pencils)
