#!/usr/bin/env python3
"""A browser that's slow to read the saves, or never does, mustn't stop play or cost a save.

A page test can't hold up a read, so this drives the built site in Chromium.
"""
import itertools
import time

from support.chromium import BATTERY, IN_ALL, IS_WARNED, MARKS, OFFERS_DISCARD, SCORE, run_checks
from support.storage import HOLD_UP_READS

ANSWER_IN_TWO_SECONDS = HOLD_UP_READS + """
  setTimeout(answer, 2000)
  window.wasWarned = false
  new MutationObserver(() => { wasWarned ||= document.querySelector(".alert") !== null })
    .observe(document, { childList: true, subtree: true })"""


def save_a_game(tab):
    """Pencils A1–A2 on Large No. 1, and tilts left. Returns "In all"."""
    for key in "ijjj":
        tab.type_key(key)
    tab.press("down", shift=True)
    tab.tilt("left")
    expect_the_saved_game(tab.open_another(), tab.run(IN_ALL))
    return tab.run(IN_ALL)


def expect_the_saved_game(tab, in_all):
    tab.expect(f"[{BATTERY}, {IN_ALL}, {MARKS}, {IS_WARNED}]",
               ["C2", in_all, "Pencil marks: above A2", False])
    assert tab.tilts() == 1


def a_read_that_is_never_answered_lets_me_play_unsaved(tab):
    in_all = save_a_game(tab)
    waiting = tab.open_another(HOLD_UP_READS)
    time.sleep(6)
    assert waiting.run(f"[{IS_WARNED}, {OFFERS_DISCARD}]") == [True, False], "there's no warning"
    waiting.tilt("left down")
    assert (waiting.run(BATTERY), waiting.tilts()) == ("C3", 2)
    expect_the_saved_game(tab.open_another(), in_all)


def a_late_answer_brings_the_saved_game_unless_i_have_played(tab):
    in_all = save_a_game(tab)
    prompt = tab.open_another(ANSWER_IN_TWO_SECONDS)
    played, idle = tab.open_another(HOLD_UP_READS), tab.open_another(HOLD_UP_READS)
    for waiting in [played, idle]:
        waiting.expect(IS_WARNED, True)
    expect_the_saved_game(prompt, in_all)
    assert not prompt.run("wasWarned")

    played.tilt("left down")
    played.run("answer()")
    played.visit("huge-1")
    played.expect(IS_WARNED, False)
    played.visit("large-1")
    assert played.run(f"[{BATTERY}, {IS_WARNED}, {OFFERS_DISCARD}]") == ["C3", True, False]
    played.tilt("left")
    expect_the_saved_game(tab.open_another(), in_all)

    idle.run("answer()")
    expect_the_saved_game(idle, in_all)
    idle.tilt("down")
    tab.open_another().expect(BATTERY, "C3")


def however_the_read_ends_play_goes_on_and_is_saved_just_when_there_is_no_warning(tab):
    """Each case has a parcel of its own, whose save has two tilts. None can be won in five."""
    cases = list(itertools.product(["never", "read", "refused"], [False, True]))
    tabs = [tab.open_another(HOLD_UP_READS) for _ in cases]
    for number, waiting in enumerate(tabs, 1):
        waiting.visit(f"absurd-{number}")
        tab.visit(f"absurd-{number}")
        tab.tilt("up down")
    time.sleep(6)

    for number, (waiting, (ending, plays_first)) in enumerate(zip(tabs, cases), 1):
        case = f"{ending}, {'played' if plays_first else 'idle'}"
        assert waiting.run(IS_WARNED), f"{case}: no warning"
        assert not waiting.run(OFFERS_DISCARD), case
        if plays_first:
            waiting.press("up", shift=True)
            waiting.expect(f"{MARKS} !== 'No pencil marks'", True)
        if ending != "never":
            waiting.run(f"answer({{ isRefused: {str(ending == 'refused').lower()} }})")
        if ending == "read":
            waiting.visit("large-1")
            waiting.expect(IS_WARNED, False)
            waiting.visit(f"absurd-{number}")

        is_saved = ending == "read" and not plays_first
        waiting.tilt("left")
        assert waiting.tilts() == (3 if is_saved else 1), case
        assert waiting.run(f"[{IS_WARNED}, {OFFERS_DISCARD}]") == [not is_saved, False], case

        # Nothing shows when a save isn't made, so this pause allows time for a wrong one.
        time.sleep(1)
        tab.visit(f"absurd-{number}")
        tab.expect(f"[parseInt({SCORE}), {MARKS}]", [3 if is_saved else 2, "No pencil marks"])


run_checks(
    however_the_read_ends_play_goes_on_and_is_saved_just_when_there_is_no_warning,
    a_read_that_is_never_answered_lets_me_play_unsaved,
    a_late_answer_brings_the_saved_game_unless_i_have_played,
)
