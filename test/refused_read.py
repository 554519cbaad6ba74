#!/usr/bin/env python3
"""A saved game has to outlast a visit on which the browser refuses to read it.

A page test can't make a read fail, so this drives the built site in Chromium.
"""
import time

from support.chromium import SCORE, Tab, open_site, run_checks

REFUSE_STORAGE = """{
  const open = IDBFactory.prototype.open
  IDBFactory.prototype.open = () => { throw new DOMException("Connection lost", "UnknownError") }
  window.mendStorage = () => { IDBFactory.prototype.open = open }
}"""
REFUSE_FROM_NOW_ON = """IDBDatabase.prototype.transaction = () => {
  throw new DOMException("Connection lost", "UnknownError")
}"""
CUT_SAVES_SHORT = """{
  const put = IDBObjectStore.prototype.put
  IDBObjectStore.prototype.put = function (file) {
    return put.call(this, { ...file, body: '{"tilts":["le' })
  }
}"""
MARKS = "document.querySelector('#pencil')?.ariaLabel"
IS_WARNED = """document.body.innerText.includes("this game won't be saved")"""
OFFERS_DISCARD = "document.body.innerText.includes('Discard the old save')"


def play(browser, address):
    # Nothing shows when a page has finished reading or saving, so these pauses allow for that.
    first = Tab(browser, address)
    time.sleep(3)
    first.press("up", shift=True)
    first.press("up left down left down right")
    Tab(browser, address).expect(SCORE, "6 5 6")

    refused = Tab(browser, address, REFUSE_STORAGE)
    time.sleep(3)
    refused.press("left")
    refused.expect(f"[{IS_WARNED}, {OFFERS_DISCARD}]", [True, False])
    refused.run("mendStorage()")
    refused.press("down")
    refused.expect(SCORE, "2 5 –")
    time.sleep(3)

    later = Tab(browser, address)
    later.expect(SCORE, "6 5 6")
    later.expect(MARKS, "Pencil marks: above D2")
    later.expect(IS_WARNED, False)
    refused.expect(IS_WARNED, True)
    refused.expect(OFFERS_DISCARD, False)


def the_offer_to_discard_ends_when_a_later_read_is_refused(damaging):
    damaging.run(CUT_SAVES_SHORT)
    damaging.press("left")
    refused = damaging.open_another()
    refused.expect(OFFERS_DISCARD, True)
    refused.run(REFUSE_FROM_NOW_ON)

    mending = damaging.open_another()
    mending.click("Discard the old save")
    mending.click("Discard it")
    mending.expect(IS_WARNED, False)
    refused.expect(f"[{IS_WARNED}, {OFFERS_DISCARD}]", [True, False])


with open_site() as site:
    play(*site)
run_checks(the_offer_to_discard_ends_when_a_later_read_is_refused)
