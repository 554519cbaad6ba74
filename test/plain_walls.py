#!/usr/bin/env python3
"""Nothing that the page draws on the lid may hide a wall. Only the pixels can tell."""
import json

from support.chromium import run_checks
from support.pictures import DESK, PHONE, expect_apart, expect_plain, resize
from support.storage import plant_save

GRIDS = {"large": (5, 4), "huge": (7, 5), "enormous": (9, 6), "absurd": (12, 8)}

# Each size has its hand hole in the top row, and then in the bottom one.
PARCELS = "large-4 large-1 huge-1 huge-2 enormous-1 enormous-5 absurd-1 absurd-14".split()

WALLS = ".bumped, .partition, .fluting"

# As on a device that has none of the narrow fonts.
WIDE_FONT = ":root { --font-heading: 'DejaVu Sans', Verdana, sans-serif !important }"
NO_OUTLINES = ".cell-label { stroke: none !important }"


def has_wall(path):
    return f"""document.querySelector(":is({WALLS})[d='{path}']") !== null"""


# The wall is K1–K2.
def a_wall_that_was_hit_shows_below_the_hole(tab):
    resize(tab, PHONE)
    tab.visit("absurd-20")
    tab.click("Walls too")
    tab.tilt("left down right up right down right up left")
    tab.expect(has_wall("M648 108L708 108"), False)
    tab.tilt("up")
    tab.expect(has_wall("M648 108L708 108"), True)
    expect_plain(tab, WALLS, "absurd-20")


# The partitions are J7–J8, F7–F8 and E5–E6.
def an_open_box_shows_a_partition_beside_the_hole(tab):
    for code, path in [("absurd-11", "M588 468L648 468"), ("absurd-14", "M348 468L408 468"),
                       ("enormous-8", "M368 448L448 448")]:
        tab.visit(code)
        tab.cut_open()
        tab.expect(has_wall(path), True)
        for screen in [PHONE, DESK]:
            resize(tab, screen)
            expect_plain(tab, WALLS, f"{code} at {screen}")


def expect_walls_and_words_plain(tab, code):
    for screen in [PHONE, DESK]:
        resize(tab, screen)
        expect_plain(tab, WALLS, f"{code} at {screen}")
        expect_apart(tab, ".cell-label", WALLS, f"{code} at {screen}", NO_OUTLINES)
    resize(tab, PHONE)
    expect_plain(tab, WALLS, f"{code} in a wide font", WIDE_FONT)


def every_line(columns, rows):
    cells = [dict(column=column, row=row) for column in range(columns) for row in range(rows)]
    return ([dict(cell, orientation="vertical") for cell in cells if cell["column"] > 0]
            + [dict(cell, orientation="horizontal") for cell in cells if cell["row"] > 0])


# A save that's believed can put a wall wherever one could ever be.
def a_sealed_lid_shows_a_wall_on_any_line(tab):
    tab.click("Walls too")
    saving = tab.open_another()
    saving.wait_for_saves()
    for code in PARCELS:
        lines = every_line(*GRIDS[code.split("-")[0]])
        saving.visit(code)
        plant_save(saving, json.dumps({"findings": {"bumped": lines}}))
        tab.visit(code)
        tab.expect("document.querySelectorAll('.bumped').length", len(lines))

        # "START" shows once the battery has left it.
        for direction in ["up", "left", "down", "right"]:
            if tab.run("document.querySelector('.start') === null"):
                tab.tilt(direction)
        expect_walls_and_words_plain(tab, code)


def an_open_box_shows_every_partition(tab):
    for code in PARCELS:
        tab.visit(code)
        tab.cut_open()
        expect_walls_and_words_plain(tab, code)


run_checks(
    a_wall_that_was_hit_shows_below_the_hole,
    an_open_box_shows_a_partition_beside_the_hole,
    a_sealed_lid_shows_a_wall_on_any_line,
    an_open_box_shows_every_partition,
)
