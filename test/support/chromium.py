"""Drives the built site in Chromium, for the checks that a page test can't make."""
import contextlib
import functools
import http.server
import itertools
import json
import os
import shutil
import subprocess
import tempfile
import threading
import time

SCORE = """[...document.querySelectorAll('.score > :not(.in-all) dd')]
    .map(it => it.textContent).join(' ')"""
TITLE = "document.querySelector('aside h2')?.textContent"
IN_ALL = "parseInt(document.querySelector('.in-all dd').textContent)"
IS_PLANNING = "document.querySelector('.is-planning') !== null"
STEPS = "document.querySelectorAll('.steps li').length"
BATTERY = """[...document.querySelectorAll('.answer')]
    .map(it => it.textContent.split(' ')[1]).join('')"""
MARKS = "document.querySelector('#pencil').ariaLabel"
IS_WARNED = """document.body.innerText.includes("this game won't be saved")"""
OFFERS_DISCARD = "document.body.innerText.includes('Discard the old save')"


class Chromium:
    """Speaks the DevTools protocol, which Chromium reads on descriptor 3 and answers on 4."""

    def __init__(self, profile):
        names = [os.getenv("CHROME_PATH"), "chromium", "chromium-browser", "google-chrome"]
        program = next(name for name in names if name and shutil.which(name))
        self.ids = itertools.count(1)
        self.process = subprocess.Popen(
            ["sh", "-c", 'exec "$@" 3<&0 4>&1 </dev/null >/dev/null 2>&1', "sh", program,
             "--headless", "--no-sandbox", "--disable-background-networking",
             # Repainting part of a tile smooths its edges differently, so pictures would vary.
             "--disable-partial-raster",
             "--remote-debugging-pipe", f"--user-data-dir={profile}"],
            stdin=subprocess.PIPE, stdout=subprocess.PIPE)
        self.time_limit = threading.Timer(180, self.process.kill)
        self.time_limit.start()

    def call(self, method, session=None, **params):
        request = {"id": next(self.ids), "method": method, "params": params, **(session or {})}
        self.process.stdin.write(json.dumps(request).encode() + b"\0")
        self.process.stdin.flush()
        while (reply := self.receive()).get("id") != request["id"]:
            pass
        assert "result" in reply, reply
        return reply["result"]

    def receive(self):
        message = bytearray()
        while (byte := self.process.stdout.read(1)) != b"\0":
            assert byte, "Chromium has gone"
            message += byte
        return json.loads(message)

    def close(self):
        self.process.communicate()
        self.time_limit.cancel()


class Tab:
    def __init__(self, browser, address, first_script=""):
        target = browser.call("Target.createTarget", url="about:blank", newWindow=True)
        session = browser.call("Target.attachToTarget", flatten=True, **target)
        self.call = functools.partial(browser.call, session=session)
        self.open_another = functools.partial(Tab, browser, address)
        self.call("Page.enable")
        self.call("Page.addScriptToEvaluateOnNewDocument", source=first_script)
        self.call("Page.navigate", url=address)
        self.expect("document.querySelectorAll('.score').length", 1)

    def visit(self, code):
        """Goes to another parcel as its link would, with no reload."""
        self.run(f"""{{
          const link = document.body.appendChild(document.createElement('a'))
          link.href = '?parcel={code}'
          link.click()
          link.remove()
        }}""")
        self.expect(TITLE, code.title().replace("-", " No. "))

    def press(self, arrows, shift=False):
        for arrow, kind in itertools.product(arrows.split(), ["keyDown", "keyUp"]):
            self.call("Input.dispatchKeyEvent", type=kind, key=f"Arrow{arrow.title()}",
                      modifiers=8 if shift else 0)

    def type_key(self, character, place=""):
        for kind in ["keyDown", "keyUp"]:
            self.call("Input.dispatchKeyEvent", type=kind, key=character, code=place)

    def plan(self, directions):
        """Begins a new plan with these steps."""
        if self.run(IS_PLANNING):
            self.type_key("p")
        self.type_key("p")
        self.press(directions)
        self.expect(STEPS, len(directions.split()))

    def click(self, label):
        control = f"""[...document.querySelectorAll('a, button')]
            .find(it => (it.ariaLabel ?? it.textContent) === {json.dumps(label)})"""
        self.expect(f"{control} !== undefined", True)
        self.run(f"{control}.click()")

    def tilts(self):
        return int(self.run(SCORE).split()[0])

    def tilt(self, directions):
        wanted = self.tilts() + len(directions.split())
        self.press(directions)
        self.expect(f"parseInt({SCORE})", wanted)

    def start_over(self):
        self.click("Start over")
        self.expect(f"parseInt({SCORE})", 0)

    def cut_open(self):
        self.click("Cut it open")
        self.click("Cut the tape")
        self.expect("document.querySelector('.partition') !== null", True)

    def discard_save(self):
        self.click("Discard the old save")
        self.click("Discard it")
        self.expect(IS_WARNED, False)

    def wait_for_saves(self):
        """A tilt counts once the saves have been read, or once the page has given up and warns."""
        while self.tilts() == 0:
            self.press("up")
            time.sleep(0.05)
        assert not self.run(IS_WARNED), "the saves weren't read in time"
        self.start_over()

    def run(self, script):
        reply = self.call("Runtime.evaluate", expression=script, returnByValue=True)
        return reply["result"].get("value")

    def expect(self, script, wanted):
        deadline = time.monotonic() + 20
        while (found := self.run(script)) != wanted:
            assert time.monotonic() < deadline, f"wanted {wanted!r}, but found {found!r}"
            time.sleep(0.05)


class Site(http.server.SimpleHTTPRequestHandler):
    def __init__(self, *request):
        super().__init__(*request, directory=os.environ["SITE"])

    def log_message(self, *_):
        pass


@contextlib.contextmanager
def open_site():
    """Gives a new browser, and the address at which the site is served."""
    server = http.server.ThreadingHTTPServer(("127.0.0.1", 0), Site)
    threading.Thread(target=server.serve_forever, daemon=True).start()
    with tempfile.TemporaryDirectory(ignore_cleanup_errors=True) as folder:
        with contextlib.closing(Chromium(folder)) as browser:
            yield browser, f"http://127.0.0.1:{server.server_port}/"


def run_checks(*checks, first_script=""):
    """Gives each check a tab in a browser of its own, at the start of Large No. 1."""
    for check in checks:
        with open_site() as site:
            tab = Tab(*site, first_script)
            tab.wait_for_saves()
            check(tab)
