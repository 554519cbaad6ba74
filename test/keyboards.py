#!/usr/bin/env python3
"""The letter keys in other layouts. A page test can't give a key's place apart from its character."""
import json

from support.chromium import IN_ALL, IS_PLANNING, run_checks

RING = "document.querySelector('.ring')?.getAttribute('transform')"
MARKER = "document.querySelector('.marker > g').getAttribute('transform')"

# What each layout types in these places.
PLACES = [f"Key{letter}" for letter in "QWERTYUIOPASDFGHJKLZXCVBNM"] + ["Quote"]
LAYOUTS = {
    "US": "qwertyuiopasdfghjklzxcvbnm'",
    "Dvorak": "',.pyfgcrlaoeuidhtn;qjkxbm-",
    "Turkish F": "fgğıodrnhpuieaütkmljövcçzsş",
    "Russian": "йцукенгшщзфывапролдячсмитьэ",
    "Russian with Caps Lock": "ЙЦУКЕНГШЩЗФЫВАПРОЛДЯЧСМИТЬЭ",
    "Greek": ";ςερτυθιοπασδφγηξκλζχψωβνμ'",
    "Georgian": "ქწერტყუიოპასდფგჰჯკლზხცვბნმ'",
}


def placed_in(cell):
    column, row = "ABCDE".index(cell[0]), int(cell[1]) - 1
    return f"translate({108 + 120 * column} {108 + 120 * row}) scale(1.2)"


def russian_goes_by_place_and_dvorak_by_letter(tab):
    tab.type_key("д", "KeyL")
    tab.expect(RING, placed_in("E2"))
    tab.tilt("left")
    tab.type_key("к", "KeyR")
    tab.expect(MARKER, placed_in("D2"))
    assert tab.tilts() == 0

    tab.tilt("left")
    tab.type_key("p", "KeyR")
    assert (tab.tilts(), tab.run(MARKER), tab.run(RING)) == (1, placed_in("C2"), None)
    tab.type_key("r", "KeyO")
    assert (tab.tilts(), tab.run(MARKER)) == (0, placed_in("D2"))


def send(tab, **key):
    # The event is made by hand, since the DevTools protocol can't hold AltGr.
    event = f"new KeyboardEvent('keydown', {json.dumps({'bubbles': True, **key})})"
    tab.run(f"document.querySelector('main').dispatchEvent({event})")


def effect_of(tab, **key):
    """The tilts, ring and planning after this key, in a game that's one tilt in, at C2."""
    send(tab, **key)
    tilts, ring, is_planning = tab.tilts(), tab.run(RING), tab.run(IS_PLANNING)
    if is_planning:
        tab.click("Plan a route")
    if ring:
        tab.type_key("Escape", "Escape")
    if tilts == 0:
        tab.tilt("left")
    return tilts, ring, is_planning


def a_key_goes_by_its_place_only_outside_ascii_and_never_with_a_modifier(tab):
    nothing = (1, None, False)
    effects = {"i": (1, placed_in("C1"), False), "j": (1, placed_in("B2"), False),
               "k": (1, placed_in("C3"), False), "l": (1, placed_in("D2"), False),
               "r": (0, None, False), "p": (1, None, True)}
    tab.tilt("left")
    for layout, characters in LAYOUTS.items():
        for character, place, on_us in zip(characters, PLACES, LAYOUTS["US"], strict=True):
            wanted = effects.get(character if character.isascii() else on_us, nothing)
            assert effect_of(tab, key=character, code=place) == wanted, (layout, place)
            if wanted == nothing:
                continue
            for held in ["ctrlKey", "altKey", "metaKey", "shiftKey"]:
                found = effect_of(tab, key=character, code=place, **{held: True})
                assert found == nothing, (layout, place, held)

    for character, place in [("ł", "KeyL"), ("®", "KeyR"), ("þ", "KeyP")]:
        assert effect_of(tab, key=character, code=place, modifierAltGraph=True) == nothing, place


def runs_a_plan(tab, **key):
    tab.type_key("Escape", "Escape")
    tab.plan("up")
    before = tab.run(IN_ALL)
    send(tab, **key)
    return tab.run(IN_ALL) > before


def the_key_that_runs_a_plan_goes_by_its_place_only_outside_ascii(tab):
    for layout, characters in LAYOUTS.items():
        for character, place, on_us in zip(characters, PLACES, LAYOUTS["US"], strict=True):
            is_g = (character if character.isascii() else on_us) == "g"
            assert runs_a_plan(tab, key=character, code=place) == is_g, (layout, place)
            for held in ["ctrlKey", "altKey", "metaKey", "shiftKey"] if is_g else []:
                assert not runs_a_plan(tab, key=character, code=place, **{held: True}), (layout, held)

    assert not runs_a_plan(tab, key="ŋ", code="KeyG", modifierAltGraph=True)


run_checks(
    russian_goes_by_place_and_dvorak_by_letter,
    a_key_goes_by_its_place_only_outside_ascii_and_never_with_a_modifier,
    the_key_that_runs_a_plan_goes_by_its_place_only_outside_ascii,
)
