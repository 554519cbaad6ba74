#!/usr/bin/env python3
"""A browser that's slow to read the saves, or never does, mustn't stop play or cost a save.

A page test can't hold up a read, so this drives the built site in Chromium.
"""
import time

from support.chromium import IN_ALL, run_checks

# The page's request gets its answer only once `answer` has been called.
HOLD_UP_READS = """{
  const open = IDBFactory.prototype.open
  const released = new Promise(resolve => { window.answer = resolve })
  IDBFactory.prototype.open = function (...what) {
    const held = new EventTarget()
    released.then(({ isRefused } = {}) => {
      const pass = event => {
        held[`on${event.type}`]?.(event)
        held.dispatchEvent(new Event(event.type))
      }
      if (isRefused) {
        held.error = new DOMException("Connection lost", "UnknownError")
        return pass(new Event("error"))
      }
      const real = open.apply(this, what)
      for (const name of ["result", "error", "transaction"]) {
        Object.defineProperty(held, name, { get: () => real[name] })
      }
      real.onsuccess = real.onerror = real.onupgradeneeded = pass
    })
    return held
  }
}"""
BATTERY = """[...document.querySelectorAll('.answer')]
    .map(it => it.textContent.split(' ')[1]).join('')"""
MARKS = "document.querySelector('#pencil').ariaLabel"
IS_WARNED = """document.body.innerText.includes("this game won't be saved")"""
OFFERS_DISCARD = "document.body.innerText.includes('Discard the old save')"


def save_a_game(tab):
    """Pencils A1–A2 on Large No. 1, and tilts left. Returns "In all"."""
    for key in "ijjj":
        tab.type_key(key)
    tab.press("down", shift=True)
    tab.tilt("left")
    expect_the_saved_game(tab.open_another(), tab.run(IN_ALL))
    return tab.run(IN_ALL)


def expect_the_saved_game(tab, in_all):
    tab.expect(f"[{BATTERY}, {IN_ALL}, {MARKS}, {IS_WARNED}]",
               ["C2", in_all, "Pencil marks: above A2", False])
    assert tab.tilts() == 1


# Case 4 of "Five faults".
def a_read_that_is_never_answered_lets_me_play_unsaved(tab):
    in_all = save_a_game(tab)
    waiting = tab.open_another(HOLD_UP_READS)
    time.sleep(6)
    assert waiting.run(f"[{IS_WARNED}, {OFFERS_DISCARD}]") == [True, False], "there's no warning"
    waiting.tilt("left down")
    assert (waiting.run(BATTERY), waiting.tilts()) == ("C3", 2)
    expect_the_saved_game(tab.open_another(), in_all)


run_checks(a_read_that_is_never_answered_lets_me_play_unsaved)
