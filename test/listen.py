#!/usr/bin/env python3
# A page test has no ears, so this runs the tests in listen/ on the built site, in Chromium.
import http.server
import json
import os
import queue
import shutil
import signal
import subprocess
import sys
import tempfile
import threading
from pathlib import Path

site = Path(os.environ["SITE"])
tests = Path(__file__).parent / "listen"
reports = queue.Queue()

# The tests are dealt out among this many browsers, to keep the script under a minute.
shares = 4


class Handler(http.server.SimpleHTTPRequestHandler):
    def translate_path(self, path):
        self.directory = tests.parent if path.startswith("/listen/") else site
        return super().translate_path(path)

    def do_GET(self):
        if self.path == "/listen/":
            self.send_page('<body><script type="module" src="tests.js"></script>')
        elif self.path.startswith("/?"):
            page = (site / "index.html").read_text(encoding="utf-8")
            self.send_page(page.replace("<head>", "<head><script>frameElement.rig(window)</script>"))
        else:
            super().do_GET()

    def do_POST(self):
        report = json.loads(self.rfile.read(int(self.headers["Content-Length"])))
        self.send_page("")
        reports.put(report)

    def send_page(self, html):
        self.send_response(200)
        self.send_header("Content-Type", "text/html; charset=utf-8")
        self.end_headers()
        self.wfile.write(html.encode())

    def log_message(self, *_):
        pass


def find_chromium():
    names = [os.getenv("CHROME"), os.getenv("CHROME_PATH")]
    names += ["chromium", "chromium-browser", "google-chrome", "chrome-headless-shell"]
    return next((it for it in names if it and shutil.which(it)), None) or sys.exit("No Chromium.")


def start_browser(profiles, share):
    # Chromium has no sandbox for root.
    flags = ["--headless", f"--user-data-dir={profiles}/{share}"] + ["--no-sandbox"] * (os.getuid() == 0)
    return subprocess.Popen(
        [find_chromium(), *flags, f"http://127.0.0.1:{server.server_port}/listen/#{share}/{shares}"],
        stderr=subprocess.DEVNULL,
        start_new_session=True,
    )


server = http.server.ThreadingHTTPServer(("127.0.0.1", 0), Handler)
threading.Thread(target=server.serve_forever, daemon=True).start()
with tempfile.TemporaryDirectory(ignore_cleanup_errors=True) as profiles:
    browsers, failures = [], {}
    try:
        for share in range(shares):
            browsers.append(start_browser(profiles, share))
        for _ in browsers:
            failures.update(reports.get(timeout=300))
    finally:
        for browser in browsers:
            os.killpg(browser.pid, signal.SIGKILL)
            browser.wait()

for title, failure in failures.items():
    print(f"FAILED {title}: {failure}" if failure else f"passed {title}")
sys.exit(any(failures.values()))
