"""Plays the built page in Chromium, with ear.js in it, and records what it sounds like."""
import array
import base64
import http.server
import json
import math
import os
import queue
import shutil
import signal
import subprocess
import tempfile
import threading
from pathlib import Path

# From 25 to 125 frames a second, in a pattern that never lines up with a beat.
UNEVEN_FRAMES = [0.008, 0.040, 0.017, 0.033, 0.011, 0.039, 0.023]

BITE = [["click", "Take a bite"], ["wait", 1.5]]

# On the first tongue, a beat is 0.6 seconds, and this herd arrives during the fourth.
CROWD_THE_DRUM = BITE + [["drag", [430, 580], [430, 810]]]


class Recording:
    """Times are in seconds from the start of the scene."""

    def __init__(self, heard, warm_up):
        self.rate = heard["rate"]
        self.samples = array.array("f", [0] * round(warm_up * self.rate))
        self.samples.frombytes(base64.b64decode(heard["samples"]))
        # When each oscillator or burst of noise was told to start.
        self.starts = sorted(set(heard["starts"]))

    def between(self, start, end):
        return self.samples[round(start * self.rate):round(end * self.rate)]

    def loudness(self, start, end):
        samples = self.between(start, end)
        return math.sqrt(sum(sample * sample for sample in samples) / len(samples))

    def onsets(self, start, end):
        """When a sound begins after at least 30 ms of quiet."""
        samples = self.between(start, end)
        loud = [start + i / self.rate for i, sample in enumerate(samples) if abs(sample) > 0.01]
        return [time for time, last in zip(loud, [start] + loud) if time - last > 0.03]


def listen(steps, seconds, warm_up=0):
    """Takes the steps, and then lets the game run on for `seconds`.

    The speaker's clock stands still for the first `warm_up` seconds, as while a device opens.
    """
    scene = {
        "steps": steps + [["wait", seconds]],
        "seconds": seconds + 6,  # This leaves room for the steps.
        "frame_gaps": UNEVEN_FRAMES,
        "warm_up": warm_up,
    }
    replies = queue.Queue()
    folder = tempfile.TemporaryDirectory(ignore_cleanup_errors=True)
    with serve(scene, replies) as server, folder as profile:
        threading.Thread(target=server.serve_forever, daemon=True).start()
        browser = open_browser(f"http://127.0.0.1:{server.server_port}/", profile)
        try:
            heard = replies.get(timeout=120)
        finally:
            os.killpg(browser.pid, signal.SIGKILL)
            browser.wait()
            server.shutdown()

    assert "error" not in heard, heard["error"]
    return Recording(heard, warm_up)


def serve(scene, replies):
    site = Path(os.environ["SITE"])
    page = (site / "index.html").read_text()
    extras = {
        "/": ("text/html", page.replace("<head>", '<head><script src="/ear.js"></script>')),
        "/ear.js": ("text/javascript", Path(__file__).with_name("ear.js").read_text()),
        "/scene": ("application/json", json.dumps(scene)),
    }

    class Handler(http.server.SimpleHTTPRequestHandler):
        def __init__(self, *connection):
            super().__init__(*connection, directory=site)

        def do_GET(self):
            if self.path in extras:
                self.reply(*extras[self.path])
            else:
                super().do_GET()

        def do_POST(self):
            body = self.rfile.read(int(self.headers["content-length"]))
            self.reply("text/plain", "")
            replies.put(json.loads(body))

        def reply(self, kind, text):
            self.send_response(200)
            self.send_header("content-type", f"{kind}; charset=utf-8")
            self.end_headers()
            self.wfile.write(text.encode())

        def log_message(self, *_):
            pass

    return http.server.ThreadingHTTPServer(("127.0.0.1", 0), Handler)


def open_browser(address, profile):
    """This goes by the same settings as Stet's own page tests."""
    names = [os.environ.get("CHROME"), os.environ.get("CHROME_PATH")]
    names += ["chromium", "chromium-browser", "google-chrome"]
    program = next((name for name in names if name and shutil.which(name)), None)
    assert program, "Chromium isn't on PATH, and CHROME_PATH doesn't name it"

    flags = ["--headless", "--disable-background-networking", f"--user-data-dir={profile}"]
    if os.environ.get("STET_NO_BROWSER_SANDBOX") == "1":
        flags.append("--no-sandbox")
    return subprocess.Popen(
        [program, *flags, address],
        stdout=subprocess.DEVNULL,
        stderr=subprocess.DEVNULL,
        start_new_session=True,
    )
