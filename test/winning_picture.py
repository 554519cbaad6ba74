#!/usr/bin/env python3
"""Once the packing peanuts have cleared, the picture of the battery must hide no number or wall."""
from support.chromium import run_checks
from support.pictures import DESK, PHONE, expect_plain, resize

NUMBERS = "document.querySelectorAll('.leg-number').length"
ROUTE = "[...document.querySelectorAll('.route li')].map(it => it.textContent)"
KEYS = {"↑": "up", "→": "right", "↓": "down", "←": "left"}


def expect_all_plain(tab, parts, where):
    tab.expect("document.querySelectorAll('.prize .battery').length", 1)
    for part in [*parts, ".prize"]:
        expect_plain(tab, part, where)


def the_route_can_be_read_after_making_par(tab):
    tab.visit("absurd-3")
    tab.tilt("up left down left down right up right down right up left down")
    reloaded = tab.open_another()
    reloaded.visit("absurd-3")
    for shown in [tab, reloaded]:
        resize(shown, PHONE)
        shown.expect(NUMBERS, 13)
        expect_all_plain(shown, [".leg-number", ".partition, .fluting"], "absurd-3")


# Each of these has a partition above its hand hole, and another beside it.
def no_number_or_partition_is_hidden_on_any_size(tab):
    for code in ["large-1", "huge-2", "enormous-5", "absurd-11"]:
        tab.visit(code)
        tab.cut_open()
        tab.tilt(" ".join(KEYS[arrow] for arrow in tab.run(ROUTE)))
        for screen in [PHONE, DESK]:
            resize(tab, screen)
            expect_all_plain(tab, [".leg-number", ".partition, .fluting"], f"{code} at {screen}")


def no_wall_is_hidden_on_a_box_that_stays_sealed(tab):
    resize(tab, PHONE)
    tab.visit("absurd-3")
    tab.click("Walls too")
    tab.tilt("up up left down left down right up right down right up left down")
    expect_all_plain(tab, [".bumped"], "absurd-3")


run_checks(
    no_number_or_partition_is_hidden_on_any_size,
    the_route_can_be_read_after_making_par,
    no_wall_is_hidden_on_a_box_that_stays_sealed,
)
