#!/usr/bin/env python3
"""The letter keys in other layouts. A page test can't give a key's place apart from its character."""
from support.chromium import run_checks

RING = "document.querySelector('.ring')?.getAttribute('transform')"
MARKER = "document.querySelector('.marker > g').getAttribute('transform')"


def placed_in(cell):
    column, row = "ABCDE".index(cell[0]), int(cell[1]) - 1
    return f"translate({108 + 120 * column} {108 + 120 * row}) scale(1.2)"


def type_key(tab, character, place):
    for kind in ["keyDown", "keyUp"]:
        tab.call("Input.dispatchKeyEvent", type=kind, key=character, code=place)


def russian_goes_by_place_and_dvorak_by_letter(tab):
    type_key(tab, "д", "KeyL")
    tab.expect(RING, placed_in("E2"))
    tab.tilt("left")
    type_key(tab, "к", "KeyR")
    tab.expect(MARKER, placed_in("D2"))
    assert tab.tilts() == 0

    tab.tilt("left")
    type_key(tab, "p", "KeyR")
    assert (tab.tilts(), tab.run(MARKER), tab.run(RING)) == (1, placed_in("C2"), None)
    type_key(tab, "r", "KeyO")
    assert (tab.tilts(), tab.run(MARKER)) == (0, placed_in("D2"))


run_checks(russian_goes_by_place_and_dvorak_by_letter)
