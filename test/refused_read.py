#!/usr/bin/env python3
"""A saved game has to outlast a visit on which the browser refuses to read it.

A page test can't make a read fail, so this drives the built site in Chromium.
"""
import contextlib
import functools
import http.server
import itertools
import json
import os
import shutil
import subprocess
import tempfile
import threading
import time

REFUSE_STORAGE = """{
  const open = IDBFactory.prototype.open
  IDBFactory.prototype.open = () => { throw new DOMException("Connection lost", "UnknownError") }
  window.mendStorage = () => { IDBFactory.prototype.open = open }
}"""
SCORE = "[...document.querySelectorAll('.score dd')].map(it => it.textContent).join(' ')"
MARKS = "document.querySelector('#pencil')?.ariaLabel"
IS_WARNED = """document.body.innerText.includes("this game won't be saved")"""


class Chromium:
    """Speaks the DevTools protocol, which Chromium reads on descriptor 3 and answers on 4."""

    def __init__(self, profile):
        names = [os.getenv("CHROME_PATH"), "chromium", "chromium-browser", "google-chrome"]
        program = next(name for name in names if name and shutil.which(name))
        self.ids = itertools.count(1)
        self.process = subprocess.Popen(
            ["sh", "-c", 'exec "$@" 3<&0 4>&1 </dev/null >/dev/null 2>&1', "sh", program,
             "--headless", "--no-sandbox", "--disable-background-networking",
             "--remote-debugging-pipe", f"--user-data-dir={profile}"],
            stdin=subprocess.PIPE, stdout=subprocess.PIPE)
        self.time_limit = threading.Timer(180, self.process.kill)
        self.time_limit.start()

    def call(self, method, session=None, **params):
        request = {"id": next(self.ids), "method": method, "params": params, **(session or {})}
        self.process.stdin.write(json.dumps(request).encode() + b"\0")
        self.process.stdin.flush()
        while (reply := self.receive()).get("id") != request["id"]:
            pass
        assert "result" in reply, reply
        return reply["result"]

    def receive(self):
        message = bytearray()
        while (byte := self.process.stdout.read(1)) != b"\0":
            assert byte, "Chromium has gone"
            message += byte
        return json.loads(message)

    def close(self):
        self.process.communicate()
        self.time_limit.cancel()


class Tab:
    def __init__(self, browser, address, first_script=""):
        target = browser.call("Target.createTarget", url="about:blank", newWindow=True)
        session = browser.call("Target.attachToTarget", flatten=True, **target)
        self.call = functools.partial(browser.call, session=session)
        self.call("Page.enable")
        self.call("Page.addScriptToEvaluateOnNewDocument", source=first_script)
        self.call("Page.navigate", url=address)
        self.expect("document.querySelectorAll('.score').length", 1)

    def press(self, arrows, shift=False):
        for arrow, kind in itertools.product(arrows.split(), ["keyDown", "keyUp"]):
            self.call("Input.dispatchKeyEvent", type=kind, key=f"Arrow{arrow.title()}",
                      modifiers=8 if shift else 0)

    def run(self, script):
        return self.call("Runtime.evaluate", expression=script)["result"].get("value")

    def expect(self, script, wanted):
        deadline = time.monotonic() + 20
        while (found := self.run(script)) != wanted:
            assert time.monotonic() < deadline, f"wanted {wanted!r}, but found {found!r}"
            time.sleep(0.05)


def play(browser, address):
    # Nothing shows when a page has finished reading or saving, so these pauses allow for that.
    first = Tab(browser, address)
    time.sleep(3)
    first.press("up", shift=True)
    first.press("up left down left down right")
    Tab(browser, address).expect(SCORE, "6 5 6")

    refused = Tab(browser, address, REFUSE_STORAGE)
    time.sleep(3)
    refused.press("left")
    refused.run("mendStorage()")
    refused.press("down")
    refused.expect(SCORE, "2 5 –")
    time.sleep(3)

    later = Tab(browser, address)
    later.expect(SCORE, "6 5 6")
    later.expect(MARKS, "Pencil marks: above D2")
    later.expect(IS_WARNED, False)
    refused.expect(IS_WARNED, True)


class Site(http.server.SimpleHTTPRequestHandler):
    def __init__(self, *request):
        super().__init__(*request, directory=os.environ["SITE"])

    def log_message(self, *_):
        pass


server = http.server.ThreadingHTTPServer(("127.0.0.1", 0), Site)
threading.Thread(target=server.serve_forever, daemon=True).start()
with tempfile.TemporaryDirectory(ignore_cleanup_errors=True) as folder:
    with contextlib.closing(Chromium(folder)) as chromium:
        play(chromium, f"http://127.0.0.1:{server.server_port}/")
