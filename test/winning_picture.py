#!/usr/bin/env python3
"""Once the packing peanuts have cleared, the picture of the battery mustn't hide the route."""
from support.chromium import run_checks
from support.pictures import PHONE, expect_plain, resize

NUMBERS = "document.querySelectorAll('.leg-number').length"


def expect_all_plain(tab, parts, where):
    tab.expect("document.querySelectorAll('.prize .battery').length", 1)
    for part in [*parts, ".prize .battery"]:
        expect_plain(tab, part, where)


# Case 6 of "Five faults".
def the_route_can_be_read_after_making_par(tab):
    tab.visit("absurd-3")
    tab.tilt("up left down left down right up right down right up left down")
    reloaded = tab.open_another()
    reloaded.visit("absurd-3")
    for shown in [tab, reloaded]:
        resize(shown, PHONE)
        shown.expect(NUMBERS, 13)
        expect_all_plain(shown, [".leg-number", ".partition, .fluting"], "absurd-3")


run_checks(the_route_can_be_read_after_making_par)
