"""Serves the built page, and opens it in Chromium."""
import contextlib
import functools
import http.server
import json
import os
import pathlib
import shutil
import subprocess
import tempfile
import threading
import time

TIME_LIMIT_SECONDS = 120


@contextlib.contextmanager
def open_page(prepare):
    """A first visit. `prepare` is given the Page before it loads."""
    with serve_site() as address, start_chromium() as browser:
        page = Page(browser)
        page.add_script("player.js")
        prepare(page)
        page.visit(address)
        yield page


class QuietHandler(http.server.SimpleHTTPRequestHandler):
    def log_message(self, *_):
        pass


@contextlib.contextmanager
def serve_site():
    handler = functools.partial(QuietHandler, directory=os.environ["SITE"])
    with http.server.ThreadingHTTPServer(("127.0.0.1", 0), handler) as server:
        threading.Thread(target=server.serve_forever, kwargs={"poll_interval": 0.05}, daemon=True).start()
        try:
            yield f"http://127.0.0.1:{server.server_port}/"
        finally:
            server.shutdown()


@contextlib.contextmanager
def start_chromium():
    # Chromium takes its commands on descriptor 3, and answers on 4.
    shell = ["sh", "-c", 'exec "$@" 3<&0 4>&1 </dev/null >/dev/null 2>&1', "sh"]
    with tempfile.TemporaryDirectory(ignore_cleanup_errors=True) as profile:
        command = [*shell, *chromium_command(profile)]
        with subprocess.Popen(command, stdin=subprocess.PIPE, stdout=subprocess.PIPE) as browser:
            watchdog = threading.Timer(TIME_LIMIT_SECONDS, browser.kill)
            watchdog.start()
            try:
                yield browser
            finally:
                watchdog.cancel()
                browser.terminate()


def chromium_command(profile):
    names = [os.environ.get("CHROME_PATH", ""), "chromium", "chromium-browser", "google-chrome"]
    program = next(filter(None, map(shutil.which, names)), None)
    if program is None:
        raise RuntimeError("this test needs Chromium")

    flags = ["--headless", "--disable-gpu", "--disable-background-networking", "--remote-debugging-pipe"]
    if os.geteuid() == 0:
        flags.append("--no-sandbox")  # Chromium has no sandbox for root.
    return [program, *flags, f"--user-data-dir={profile}"]


class Page:
    """A tab, which is driven by the DevTools protocol."""

    def __init__(self, browser):
        self.browser, self.unread, self.session = browser, bytearray(), {}
        target = self.call("Target.createTarget", url="about:blank")
        self.session = self.call("Target.attachToTarget", **target, flatten=True)
        self.call("Page.enable")

    def add_script(self, name):
        """Has a script from this folder run ahead of the page's own."""
        source = pathlib.Path(__file__).with_name(name).read_text()
        self.call("Page.addScriptToEvaluateOnNewDocument", source=source)

    def visit(self, address):
        self.call("Page.navigate", url=address)
        while not self.run("document.querySelector('main') !== null"):
            time.sleep(0.05)

    def call(self, method, **params):
        message = {"id": 1, "method": method, "params": params, **self.session}
        self.browser.stdin.write(json.dumps(message).encode() + b"\0")
        self.browser.stdin.flush()
        while True:
            while b"\0" not in self.unread:
                more = self.browser.stdout.read1()
                if not more:
                    raise RuntimeError("Chromium stopped answering")
                self.unread += more

            text, self.unread = self.unread.split(b"\0", 1)
            reply = json.loads(text)
            if "error" in reply:
                raise RuntimeError(f"{method}: {reply['error']}")
            if "id" in reply:
                return reply["result"]

    def run(self, script):
        reply = self.call("Runtime.evaluate", expression=script, returnByValue=True, awaitPromise=True)
        if "exceptionDetails" in reply:
            raise RuntimeError(reply["result"].get("description"))
        return reply["result"].get("value")

    def apply(self, function, *arguments):
        """Calls a function of a script that was added, such as "looker.contrasts"."""
        return self.run(f"{function}(...{json.dumps(arguments)})")

    def move(self, verb, target=None):
        """Makes one of player.js's moves, at once."""
        self.apply("player.move", verb, target)
