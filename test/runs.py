#!/usr/bin/env python3
"""Running a plan against Chromium's own timers and storage, while another tab plays."""
import time

from support.chromium import IN_ALL, STEPS, run_checks
from support.storage import HOLD_UP_READS, NEVER_GIVE_UP

# Column E has no partitions across it, so none of these is a surprise.
LONGEST_PLAN = "right " + "up down " * 19 + "up"


def the_longest_plan_runs_to_its_end_while_another_parcel_is_played(tab):
    other = tab.open_another()
    other.click("Absurd")
    tab.plan(LONGEST_PLAN)
    began, earlier = time.monotonic(), tab.run(IN_ALL)
    tab.click("Tilt for real")
    while tab.run(STEPS) > 0:
        other.press("left")
        time.sleep(0.07)
    assert time.monotonic() - began >= 39 * 0.5
    assert (tab.tilts(), tab.run(IN_ALL)) == (40, earlier + 40)
    other.click("Large")
    other.expect(IN_ALL, earlier + 40)


def nothing_runs_until_the_saves_have_been_read(tab):
    waiting = tab.open_another(HOLD_UP_READS + NEVER_GIVE_UP)
    waiting.plan("right")
    waiting.type_key("g")
    assert (waiting.run(STEPS), waiting.run(IN_ALL)) == (1, 0)


run_checks(
    the_longest_plan_runs_to_its_end_while_another_parcel_is_played,
    nothing_runs_until_the_saves_have_been_read,
)
