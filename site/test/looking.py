"""Opens the built page in Chromium with forced colors, which a page test can't turn on, and reads its pixels."""
import contextlib
import functools
import http.server
import json
import os
import pathlib
import subprocess
import tempfile
import threading
import time

from recording import TIME_LIMIT_SECONDS, chromium_command


class QuietHandler(http.server.SimpleHTTPRequestHandler):
    def log_message(self, *_):
        pass


@contextlib.contextmanager
def open_page(theme):
    """A first visit, Beat by beat, in the "light" or the "dark" theme."""
    handler = functools.partial(QuietHandler, directory=os.environ["SITE"])
    with http.server.ThreadingHTTPServer(("127.0.0.1", 0), handler) as server:
        threading.Thread(target=server.serve_forever, daemon=True).start()
        with tempfile.TemporaryDirectory(ignore_cleanup_errors=True) as profile:
            # Chromium takes its commands on descriptor 3, and answers on 4.
            shell = ["sh", "-c", 'exec "$@" 3<&0 4>&1 </dev/null >/dev/null 2>&1', "sh"]
            command = [*shell, *chromium_command(profile), "--remote-debugging-pipe"]
            with subprocess.Popen(command, stdin=subprocess.PIPE, stdout=subprocess.PIPE) as browser:
                watchdog = threading.Timer(TIME_LIMIT_SECONDS, browser.kill)
                watchdog.start()
                try:
                    yield Page(browser, f"http://127.0.0.1:{server.server_port}/", theme)
                finally:
                    watchdog.cancel()
                    browser.terminate()
                    server.shutdown()


class Page:
    def __init__(self, browser, address, theme):
        self.browser, self.unread, self.session = browser, b"", {}
        target = self.call("Target.createTarget", url="about:blank")
        self.session = self.call("Target.attachToTarget", **target, flatten=True)
        self.call("Emulation.setDeviceMetricsOverride", width=1280, height=800, deviceScaleFactor=2, mobile=False)
        media = {"forced-colors": "active", "prefers-color-scheme": theme, "prefers-reduced-motion": "reduce"}
        self.call("Emulation.setEmulatedMedia", features=[{"name": name, "value": media[name]} for name in media])
        self.call("Page.navigate", url=address)
        while not self.run("document.querySelector('main') !== null"):
            time.sleep(0.05)

        self.run(pathlib.Path(__file__).with_name("looker.js").read_text())
        self.do("pace", "stepwise")

    def call(self, method, **params):
        message = {"id": 1, "method": method, "params": params, **self.session}
        self.browser.stdin.write(json.dumps(message).encode() + b"\0")
        self.browser.stdin.flush()
        while True:
            while b"\0" not in self.unread:
                more = self.browser.stdout.read1()
                if not more:
                    raise RuntimeError("Chromium stopped answering")
                self.unread += more

            text, self.unread = self.unread.split(b"\0", 1)
            reply = json.loads(text)
            if "error" in reply:
                raise RuntimeError(f"{method}: {reply['error']}")
            if "id" in reply:
                return reply["result"]

    def run(self, script):
        reply = self.call("Runtime.evaluate", expression=script, returnByValue=True, awaitPromise=True)
        if "exceptionDetails" in reply:
            raise RuntimeError(reply["result"].get("description"))
        return reply["result"].get("value")

    def do(self, verb, *arguments):
        """Calls a function of looker.js."""
        return self.run(f"looker.{verb}(...{json.dumps(arguments)})")

    def look(self, verb, selector):
        return self.do(verb, self.call("Page.captureScreenshot")["data"], selector)
