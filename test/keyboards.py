#!/usr/bin/env python3
"""The letter keys in other layouts. A page test can't give a key's place apart from its character."""
import json

from support.chromium import run_checks

RING = "document.querySelector('.ring')?.getAttribute('transform')"
MARKER = "document.querySelector('.marker > g').getAttribute('transform')"

# What each layout types in these places.
PLACES = [f"Key{letter}" for letter in "QWERTYUIOPASDFGHJKLZXCVBNM"] + ["Quote"]
LAYOUTS = {
    "US": "qwertyuiopasdfghjklzxcvbnm'",
    "Dvorak": "',.pyfgcrlaoeuidhtn;qjkxbm-",
    "Turkish F": "fgğıodrnhpuieaütkmljövcçzsş",
    "Russian": "йцукенгшщзфывапролдячсмитьэ",
    "Russian with Caps Lock": "ЙЦУКЕНГШЩЗФЫВАПРОЛДЯЧСМИТЬЭ",
    "Greek": ";ςερτυθιοπασδφγηξκλζχψωβνμ'",
    "Georgian": "ქწერტყუიოპასდფგჰჯკლზხცვბნმ'",
}


def placed_in(cell):
    column, row = "ABCDE".index(cell[0]), int(cell[1]) - 1
    return f"translate({108 + 120 * column} {108 + 120 * row}) scale(1.2)"


def type_key(tab, character, place):
    for kind in ["keyDown", "keyUp"]:
        tab.call("Input.dispatchKeyEvent", type=kind, key=character, code=place)


def russian_goes_by_place_and_dvorak_by_letter(tab):
    type_key(tab, "д", "KeyL")
    tab.expect(RING, placed_in("E2"))
    tab.tilt("left")
    type_key(tab, "к", "KeyR")
    tab.expect(MARKER, placed_in("D2"))
    assert tab.tilts() == 0

    tab.tilt("left")
    type_key(tab, "p", "KeyR")
    assert (tab.tilts(), tab.run(MARKER), tab.run(RING)) == (1, placed_in("C2"), None)
    type_key(tab, "r", "KeyO")
    assert (tab.tilts(), tab.run(MARKER)) == (0, placed_in("D2"))


def effect_of(tab, **key):
    """The tilts and the ring after this key, in a game that's one tilt in, with the battery at C2."""
    # The event is made by hand, since the DevTools protocol can't hold AltGr.
    event = f"new KeyboardEvent('keydown', {json.dumps({'bubbles': True, **key})})"
    tab.run(f"document.querySelector('main').dispatchEvent({event})")
    tilts, ring = tab.tilts(), tab.run(RING)
    if ring:
        type_key(tab, "Escape", "Escape")
    if tilts == 0:
        tab.tilt("left")
    return tilts, ring


def a_key_goes_by_its_place_only_outside_ascii_and_never_with_a_modifier(tab):
    nothing = (1, None)
    effects = {"i": (1, placed_in("C1")), "j": (1, placed_in("B2")), "k": (1, placed_in("C3")),
               "l": (1, placed_in("D2")), "r": (0, None)}
    tab.tilt("left")
    for layout, characters in LAYOUTS.items():
        for character, place, on_us in zip(characters, PLACES, LAYOUTS["US"], strict=True):
            wanted = effects.get(character if character.isascii() else on_us, nothing)
            assert effect_of(tab, key=character, code=place) == wanted, (layout, place)
            if wanted == nothing:
                continue
            for held in ["ctrlKey", "altKey", "metaKey", "shiftKey"]:
                found = effect_of(tab, key=character, code=place, **{held: True})
                assert found == nothing, (layout, place, held)

    for character, place in [("ł", "KeyL"), ("®", "KeyR")]:
        assert effect_of(tab, key=character, code=place, modifierAltGraph=True) == nothing, place


run_checks(
    russian_goes_by_place_and_dvorak_by_letter,
    a_key_goes_by_its_place_only_outside_ascii_and_never_with_a_modifier,
)
