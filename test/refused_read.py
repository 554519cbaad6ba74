#!/usr/bin/env python3
"""A saved game has to outlast a visit on which the browser refuses to read it.

A page test can't make a read fail, so this drives the built site in Chromium.
"""
import time

from support.chromium import SCORE, Tab, open_site

REFUSE_STORAGE = """{
  const open = IDBFactory.prototype.open
  IDBFactory.prototype.open = () => { throw new DOMException("Connection lost", "UnknownError") }
  window.mendStorage = () => { IDBFactory.prototype.open = open }
}"""
MARKS = "document.querySelector('#pencil')?.ariaLabel"
IS_WARNED = """document.body.innerText.includes("this game won't be saved")"""


def play(browser, address):
    # Nothing shows when a page has finished reading or saving, so these pauses allow for that.
    first = Tab(browser, address)
    time.sleep(3)
    first.press("up", shift=True)
    first.press("up left down left down right")
    Tab(browser, address).expect(SCORE, "6 5 6")

    refused = Tab(browser, address, REFUSE_STORAGE)
    time.sleep(3)
    refused.press("left")
    refused.run("mendStorage()")
    refused.press("down")
    refused.expect(SCORE, "2 5 –")
    time.sleep(3)

    later = Tab(browser, address)
    later.expect(SCORE, "6 5 6")
    later.expect(MARKS, "Pencil marks: above D2")
    later.expect(IS_WARNED, False)
    refused.expect(IS_WARNED, True)


with open_site() as site:
    play(*site)
