"""Plays the built page in Chromium, and returns the sound that it makes."""
import array
import html
import http.server
import json
import os
import pathlib
import queue
import re
import shutil
import subprocess
import tempfile
import threading

SAMPLE_RATE = 24_000
TIME_LIMIT_SECONDS = 120


def record(seconds, moves, has_hall=True):
    """Returns the left and right channels. A move is such as (1.5, "click", "Start")."""
    site = pathlib.Path(os.environ["SITE"])
    plan = json.dumps({"seconds": seconds, "sampleRate": SAMPLE_RATE, "moves": moves, "hasHall": has_hall})
    recorder = f'<script src="/recorder.js" data-plan="{html.escape(plan)}"></script>'
    page = (site / "index.html").read_bytes().replace(b"</title>", b"</title>" + recorder.encode(), 1)
    # The page's content policy may not let the recorder post anything.
    page = re.sub(rb'<meta http-equiv="Content-Security-Policy"[^>]*>', b"", page)
    added = {
        "/": ("text/html", page),
        "/recorder.js": ("text/javascript", pathlib.Path(__file__).with_name("recorder.js").read_bytes()),
    }
    posts = queue.Queue()

    class Handler(http.server.SimpleHTTPRequestHandler):
        def __init__(self, *arguments):
            super().__init__(*arguments, directory=site)

        def do_GET(self):
            if self.path in added:
                self.reply(*added[self.path])
            else:
                super().do_GET()

        def do_POST(self):
            body = self.rfile.read(int(self.headers["Content-Length"]))
            self.reply("text/plain", b"")
            posts.put((self.path, body))

        def reply(self, content_type, body):
            self.send_response(200)
            self.send_header("Content-Type", content_type)
            self.end_headers()
            self.wfile.write(body)

        def log_message(self, *_):
            pass

    with http.server.ThreadingHTTPServer(("127.0.0.1", 0), Handler) as server:
        threading.Thread(target=server.serve_forever, daemon=True).start()
        with tempfile.TemporaryDirectory(ignore_cleanup_errors=True) as profile:
            browser = open_chromium(f"http://127.0.0.1:{server.server_port}/", profile)
            try:
                path, body = posts.get(timeout=TIME_LIMIT_SECONDS)
            except queue.Empty:
                raise RuntimeError("Chromium sent no recording") from None
            finally:
                browser.terminate()
                browser.wait()
                server.shutdown()

    if path != "/recording":
        raise RuntimeError(f"the page failed: {body.decode()}")

    samples = array.array("f", body)
    return samples[: len(samples) // 2], samples[len(samples) // 2 :]


def open_chromium(address, profile):
    return subprocess.Popen([*chromium_command(profile), address], stdout=subprocess.DEVNULL, stderr=subprocess.DEVNULL)


def chromium_command(profile):
    names = [os.environ.get("CHROME_PATH", ""), "chromium", "chromium-browser", "google-chrome"]
    program = next(filter(None, map(shutil.which, names)), None)
    if program is None:
        raise RuntimeError("this test needs Chromium")

    flags = ["--headless", "--disable-gpu", "--disable-background-networking", f"--user-data-dir={profile}"]
    if os.geteuid() == 0:
        flags.append("--no-sandbox")  # Chromium has no sandbox for root.
    return [program, *flags]
