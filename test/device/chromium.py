# Drives the built site in Chromium, for what a page test can't try, such as sound, zoom and fonts.
import http.server
import json
import os
import shutil
import signal
import subprocess
import sys
import tempfile
import threading
import time
from concurrent.futures import ThreadPoolExecutor
from pathlib import Path


def find_chromium():
    names = [os.getenv("CHROME"), os.getenv("CHROME_PATH")]
    names += ["chromium", "chromium-browser", "google-chrome", "chrome-headless-shell"]
    return next((it for it in names if it and shutil.which(it)), None) or sys.exit("No Chromium.")


# Serves the built site, and the project's test/ at /test/.
class Files(http.server.SimpleHTTPRequestHandler):
    def translate_path(self, path):
        self.directory = Path(__file__).parents[2] if path.startswith("/test/") else os.environ["SITE"]
        return super().translate_path(path)

    def log_message(self, *_):
        pass


class Browser:
    def __enter__(self):
        self.server = http.server.ThreadingHTTPServer(("127.0.0.1", 0), Files)
        threading.Thread(target=self.server.serve_forever, daemon=True).start()

        # Chromium takes its commands on descriptor 3 and answers on 4. It has no sandbox for root.
        self.profile = tempfile.TemporaryDirectory(ignore_cleanup_errors=True)
        flags = ["--headless", "--remote-debugging-pipe", f"--user-data-dir={self.profile.name}"]
        flags += ["--no-sandbox"] * (os.getuid() == 0)

        # A tab with no touch screen has a mouse, which a headless browser otherwise lacks.
        flags += ["--blink-settings=primaryHoverType=2,availableHoverTypes=2,primaryPointerType=4,availablePointerTypes=4"]
        self.process = subprocess.Popen(
            ["sh", "-c", 'exec "$@" 3<&0 4>&1 >/dev/null 2>&1', "sh", find_chromium(), *flags],
            stdin=subprocess.PIPE,
            stdout=subprocess.PIPE,
            start_new_session=True,
        )
        self.last_id, self.unread = 0, b""
        return self

    def __exit__(self, *_):
        os.killpg(self.process.pid, signal.SIGKILL)
        self.process.wait()
        self.profile.cleanup()

    def call(self, method, session=None, **params):
        self.last_id += 1
        message = {"id": self.last_id, "method": method, "params": params}
        if session:
            message["sessionId"] = session
        self.process.stdin.write(json.dumps(message).encode() + b"\0")
        self.process.stdin.flush()
        while (reply := self.read()).get("id") != self.last_id:
            pass
        assert "error" not in reply, f"{method}: {reply['error']}"
        return reply["result"]

    def read(self):
        while b"\0" not in self.unread:
            self.unread += self.process.stdout.read1() or sys.exit("Chromium has gone.")
        message, self.unread = self.unread.split(b"\0", 1)
        return json.loads(message)


# A tab with storage of its own, which opens at the title of maze 21 unless it's given an address.
# A game in it, or in one of its frames, moves on only by `play`.
class Tab:
    def __init__(self, browser, width, height, has_touch=True, is_phone=True, address="/?maze=21"):
        self.browser, self.is_phone, self.fingers = browser, is_phone, {}
        self.context = browser.call("Target.createBrowserContext")["browserContextId"]
        target = browser.call("Target.createTarget", url="about:blank", browserContextId=self.context)
        self.session = browser.call("Target.attachToTarget", flatten=True, **target)["sessionId"]
        self.call("Page.enable")
        for script in ["rig.js", "faults.js"]:
            self.call("Page.addScriptToEvaluateOnNewDocument", source=(Path(__file__).parent / script).read_text())
        self.call("Emulation.setTouchEmulationEnabled", enabled=has_touch, maxTouchPoints=5)
        self.resize(width, height)
        self.call("Page.navigate", url=f"http://127.0.0.1:{browser.server.server_port}{address}")
        self.wait_for("document.querySelector('main')")
        assert self.run("matchMedia('(hover: none) and (pointer: coarse)').matches") == has_touch

    def __enter__(self):
        return self

    def __exit__(self, *_):
        self.browser.call("Target.disposeBrowserContext", browserContextId=self.context)

    def call(self, method, **params):
        return self.browser.call(method, self.session, **params)

    def run(self, script):
        reply = self.call("Runtime.evaluate", expression=script, awaitPromise=True, returnByValue=True)
        assert "exceptionDetails" not in reply, f"{script}: {reply['result'].get('description')}"
        return reply["result"].get("value")

    # The limit is only for a test that fails, so it allows for a busy machine.
    def wait_for(self, condition):
        limit = time.monotonic() + 20
        while not self.run(f"Boolean({condition})"):
            assert time.monotonic() < limit, f"it never came true that {condition}"
            time.sleep(0.02)

    def resize(self, width, height):
        self.width, self.height = width, height
        self.call("Emulation.setDeviceMetricsOverride", width=width, height=height, deviceScaleFactor=1, mobile=self.is_phone)

    # This is the browser's own setting of size, and the page gets the family whichever it asks for.
    def set_font(self, family, size):
        self.call("Page.setFontSizes", fontSizes={"standard": size})
        for name, face in [("--font-sans", f"{family} Sans"), ("--font-heading", f"{family} Serif")]:
            assert self.run(f"hasFont({face!r})"), f"this machine hasn't got {face}"
            self.run(f"document.documentElement.style.setProperty({name!r}, {face!r})")
        self.wait_for(f"getComputedStyle(document.documentElement).fontSize == '{size}px'")

    def click(self, *selectors):
        for selector in selectors:
            self.run(f"click({selector!r})")

    # Each frame is a tenth of a second.
    def play(self, frames):
        self.run(f"play({frames})")

    # Where she is, in the words that a screen reader gets.
    def place(self):
        return self.run("one('.first-person').ariaLabel")

    def key(self, kind, code, key):
        self.call("Input.dispatchKeyEvent", type=kind, code=code, key=key)

    def press(self, code, key):
        self.key("keyDown", code, key)
        self.key("keyUp", code, key)

    # Each keyword puts that finger down at a point, or moves it there. A zoom enlarges these pixels too.
    def touch(self, **fingers):
        kind = "touchMove" if fingers.keys() <= self.fingers.keys() else "touchStart"
        self.fingers |= {name: {"id": ["thumb", "finger"].index(name), "x": x, "y": y} for name, (x, y) in fingers.items()}
        self.call("Input.dispatchTouchEvent", type=kind, touchPoints=list(self.fingers.values()))

    def lift(self, *names):
        self.call("Input.dispatchTouchEvent", type="touchEnd", touchPoints=[self.fingers.pop(it) for it in names])
        self.run("drawn()")


def passes(test, case):
    title = f"{test.__name__.replace('_', ' ')} {case}"
    try:
        with Browser() as browser:
            test(browser, *case)
    except AssertionError as failure:
        print(f"FAILED {title}: {failure}", flush=True)
        return False
    print(f"passed {title}", flush=True)
    return True


# Runs each test for each of its cases, a few at once, and exits with whether any failed.
def run_tests(*tests):
    with ThreadPoolExecutor(4) as pool:
        runs = [pool.submit(passes, test, case) for test, cases in tests for case in cases]
    sys.exit(not all(run.result() for run in runs))
