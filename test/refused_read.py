#!/usr/bin/env python3
"""A saved game has to outlast a visit on which the browser refuses to read it.

A page test can't make a read fail, so this drives the built site in Chromium.
"""
from support.chromium import IS_WARNED, MARKS, OFFERS_DISCARD, SCORE, run_checks
from support.storage import CUT_SHORT, NEVER_GIVE_UP, REFUSE_FROM_NOW_ON, REFUSE_STORAGE, plant_save


def play_after_a_refused_read_leaves_the_save_alone_even_once_storage_works(tab):
    tab.press("up", shift=True)
    tab.tilt("up left down left down right")
    tab.open_another().expect(SCORE, "6 5 6")

    # It's the refusal that has to bring the warning, and not the end of the page's wait.
    refused = tab.open_another(REFUSE_STORAGE + NEVER_GIVE_UP)
    refused.expect(IS_WARNED, True)
    refused.tilt("left")
    refused.expect(f"[{IS_WARNED}, {OFFERS_DISCARD}]", [True, False])
    refused.run("mendStorage()")
    refused.tilt("down")
    refused.expect(SCORE, "2 5 –")

    # Another tab's save has this one read again. Once its own next save has landed, so has any
    # that it made wrongly before.
    tab.visit("huge-1")
    tab.tilt("up")
    refused.visit("huge-1")
    refused.expect(f"[parseInt({SCORE}), {IS_WARNED}]", [1, False])
    refused.tilt("up")
    tab.expect(f"parseInt({SCORE})", 2)

    later = tab.open_another()
    later.visit("large-1")
    later.expect(f"[{SCORE}, {MARKS}, {IS_WARNED}]", ["6 5 6", "Pencil marks: above D2", False])
    refused.visit("large-1")
    refused.expect(f"[{SCORE}, {IS_WARNED}, {OFFERS_DISCARD}]", ["2 5 –", True, False])


def the_offer_to_discard_ends_when_a_later_read_is_refused(damaging):
    plant_save(damaging, CUT_SHORT)
    refused = damaging.open_another()
    refused.expect(OFFERS_DISCARD, True)
    refused.run(REFUSE_FROM_NOW_ON)

    damaging.open_another().discard_save()
    refused.expect(f"[{IS_WARNED}, {OFFERS_DISCARD}]", [True, False])


run_checks(
    play_after_a_refused_read_leaves_the_save_alone_even_once_storage_works,
    the_offer_to_discard_ends_when_a_later_read_is_refused,
)
