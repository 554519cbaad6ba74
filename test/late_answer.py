#!/usr/bin/env python3
"""What was begun after the page gave up on its saves has to fit in with them when they come."""
from support.chromium import BATTERY, IN_ALL, IS_WARNED, OFFERS_DISCARD, SCORE, run_checks
from support.storage import CUT_SHORT, HOLD_UP_READS, plant_save

PLAN_NOTE = "document.querySelector('.plan-note').textContent"


def open_and_wait_for_the_warning(tab):
    waiting = tab.open_another(HOLD_UP_READS)
    waiting.expect(IS_WARNED, True)
    return waiting


def a_save_that_turns_out_damaged_can_be_discarded_for_the_game_played_meanwhile(tab):
    plant_save(tab, CUT_SHORT)
    waiting = open_and_wait_for_the_warning(tab)
    waiting.tilt("left down")
    assert not waiting.run(OFFERS_DISCARD)
    waiting.run("answer()")
    waiting.expect(OFFERS_DISCARD, True)
    waiting.discard_save()
    tab.open_another().expect(f"[{BATTERY}, parseInt({SCORE}), {IN_ALL}]", ["C3", 2, 2])


def a_plan_made_meanwhile_starts_from_the_saved_game_and_its_run_is_saved(tab):
    tab.tilt("left")
    waiting = open_and_wait_for_the_warning(tab)
    waiting.plan("down")
    waiting.expect(PLAN_NOTE, "On your map, that ends at D4.")
    waiting.run("answer()")
    waiting.expect(f"[{IS_WARNED}, {BATTERY}, {PLAN_NOTE}]",
                   [False, "C2", "On your map, that's out in 1."])
    waiting.click("Tilt for real")
    waiting.expect(PLAN_NOTE, "Step 1 should have ended at C4, but the scales say C3.")
    tab.open_another().expect(f"[{BATTERY}, parseInt({SCORE})]", ["C3", 2])


run_checks(
    a_save_that_turns_out_damaged_can_be_discarded_for_the_game_played_meanwhile,
    a_plan_made_meanwhile_starts_from_the_saved_game_and_its_run_is_saved,
)
