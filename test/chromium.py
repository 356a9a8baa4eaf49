"""Opens the built page in Chromium, with a script of ours in it."""
import http.server
import json
import os
import queue
import shutil
import signal
import subprocess
import tempfile
import threading
from pathlib import Path


def run_in_page(script, scene, extra_flags=()):
    """The script can use probe.js. It's given the scene, and this returns what it reports."""
    replies = queue.Queue()
    folder = tempfile.TemporaryDirectory(ignore_cleanup_errors=True)
    with serve(script, scene, replies) as server, folder as profile:
        threading.Thread(target=server.serve_forever, daemon=True).start()
        browser = open_browser(f"http://127.0.0.1:{server.server_port}/", profile, extra_flags)
        try:
            report = replies.get(timeout=120)
        finally:
            os.killpg(browser.pid, signal.SIGKILL)
            browser.wait()
            server.shutdown()

    assert "error" not in report, report["error"]
    return report


def serve(script, scene, replies):
    site = Path(os.environ["SITE"])
    page = (site / "index.html").read_text()
    probe = "\n".join(Path(__file__).with_name(name).read_text() for name in ["probe.js", script])
    extras = {
        "/": ("text/html", page.replace("<head>", '<head><script src="/probe.js"></script>')),
        "/probe.js": ("text/javascript", probe),
        "/scene": ("application/json", json.dumps(scene)),
    }

    class Handler(http.server.SimpleHTTPRequestHandler):
        def __init__(self, *connection):
            super().__init__(*connection, directory=site)

        def do_GET(self):
            if self.path in extras:
                self.reply(*extras[self.path])
            else:
                super().do_GET()

        def do_POST(self):
            body = self.rfile.read(int(self.headers["content-length"]))
            self.reply("text/plain", "")
            replies.put(json.loads(body))

        def reply(self, kind, text):
            self.send_response(200)
            self.send_header("content-type", f"{kind}; charset=utf-8")
            self.end_headers()
            self.wfile.write(text.encode())

        def log_message(self, *_):
            pass

    return http.server.ThreadingHTTPServer(("127.0.0.1", 0), Handler)


def open_browser(address, profile, extra_flags):
    """This goes by the same settings as Stet's own page tests."""
    names = [os.environ.get("CHROME"), os.environ.get("CHROME_PATH")]
    names += ["chromium", "chromium-browser", "google-chrome"]
    program = next((name for name in names if name and shutil.which(name)), None)
    assert program, "Chromium isn't on PATH, and CHROME_PATH doesn't name it"

    flags = ["--headless", "--disable-background-networking", f"--user-data-dir={profile}"]
    if os.environ.get("STET_NO_BROWSER_SANDBOX") == "1":
        flags.append("--no-sandbox")
    return subprocess.Popen(
        [program, *flags, *extra_flags, address],
        stdout=subprocess.DEVNULL,
        stderr=subprocess.DEVNULL,
        start_new_session=True,
    )
