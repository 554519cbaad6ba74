#!/usr/bin/env python3
"""The lid's words mustn't hide a wall. Only the pixels can tell."""
from support.chromium import run_checks
from support.pictures import DESK, PHONE, expect_plain, resize


def along(path):
    return f":is(.bumped, .partition, .fluting)[d='{path}']"


# Case 1 of "Five faults". The wall is K1–K2.
def a_wall_that_was_hit_shows_below_the_hole(tab):
    resize(tab, PHONE)
    tab.visit("absurd-20")
    tab.click("Walls too")
    tab.tilt("left down right up right down right up left up")
    expect_plain(tab, along("M648 108L708 108"), "absurd-20")


# Case 2. The partitions are J7–J8, F7–F8 and E5–E6.
def an_open_box_shows_a_partition_beside_the_hole(tab):
    for code, path in [("absurd-11", "M588 468L648 468"), ("absurd-14", "M348 468L408 468"),
                       ("enormous-8", "M368 448L448 448")]:
        tab.visit(code)
        tab.cut_open()
        for screen in [PHONE, DESK]:
            resize(tab, screen)
            expect_plain(tab, along(path), f"{code} at {screen}")


run_checks(
    a_wall_that_was_hit_shows_below_the_hole,
    an_open_box_shows_a_partition_beside_the_hole,
)
