#!/usr/bin/env python3
"""A sealed box as Chromium draws it, styles and all. A page test can't read those pixels."""
from support.chromium import run_checks
from support.pictures import resize, settle

# These may differ from one tilt to the next. site/src/sealed.tests reads the captions.
HIDE_DIALS_AND_CAPTIONS = """for (const part of document.querySelectorAll('.scale svg, .caption')) {
  part.style.visibility = 'hidden'
}"""


def picture(tab):
    """The stage, once the box has settled."""
    settle(tab)
    tab.run(HIDE_DIALS_AND_CAPTIONS)
    stage = tab.run("document.querySelector('.stage').getBoundingClientRect().toJSON()")
    return tab.call("Page.captureScreenshot", clip={**stage, "scale": 1})["data"]


def with_nothing_the_box_is_drawn_alike_wherever_the_battery_stops(tab):
    for width in [1280, 390]:
        resize(tab, (width, 800, 1))
        tab.start_over()
        tab.click("Nothing")
        at_start = picture(tab)
        for direction, cell in [("left", "C2"), ("down", "C3"), ("left", "A3")]:
            tab.tilt(direction)
            assert picture(tab) == at_start, f"{cell} can be told from D2, at a width of {width}"

        # The pictures do show a battery when there's one to see.
        tab.click("Battery")
        assert picture(tab) != at_start


run_checks(with_nothing_the_box_is_drawn_alike_wherever_the_battery_stops)
