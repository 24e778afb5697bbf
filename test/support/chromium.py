"""Opens the built site in Chromium, for what a page test can't set up, such as forced colors."""
import contextlib
import functools
import http.server
import json
import os
import signal
import subprocess
import sys
import tempfile
import threading
import time

TIME_LIMIT = 480


class QuietFiles(http.server.SimpleHTTPRequestHandler):
    def log_message(self, *_):
        pass


class Tab:
    """Talks to Chromium in the DevTools protocol, whose messages end with a zero byte."""

    def __init__(self, browser, origin):
        self.browser, self.origin = browser, origin
        self.last_id, self.unread, self.session = 0, b"", {}
        target = self.send("Target.createTarget", url="about:blank")
        self.session = self.send("Target.attachToTarget", flatten=True, **target)
        self.send("Emulation.setFocusEmulationEnabled", enabled=True)
        self.send(
            "Emulation.setDeviceMetricsOverride",
            width=800, height=1000, deviceScaleFactor=1, mobile=False,
        )

    def send(self, method, **params):
        self.last_id += 1
        message = {"id": self.last_id, "method": method, "params": params, **self.session}
        self.browser.stdin.write(json.dumps(message).encode() + b"\0")
        self.browser.stdin.flush()
        while True:
            while b"\0" not in self.unread:
                self.unread += self.browser.stdout.read1() or sys.exit("Chromium has stopped")
            text, self.unread = self.unread.split(b"\0", 1)
            reply = json.loads(text)
            if reply.get("id") == self.last_id:
                assert "error" not in reply, reply
                return reply["result"]

    def run(self, script):
        reply = self.send(
            "Runtime.evaluate", expression=script, awaitPromise=True, returnByValue=True
        )
        assert "exceptionDetails" not in reply, reply
        return reply["result"].get("value")

    def wait_for(self, selector, text=""):
        matches = f"[...document.querySelectorAll({selector!r})]"
        while not self.run(f"{matches}.some(match => match.textContent.includes({text!r}))"):
            time.sleep(0.1)

    def visit(self, address):
        self.send("Page.navigate", url=self.origin + address)
        self.wait_for("#fly")

    def click(self, label):
        self.wait_for("button", label)
        buttons = "[...document.querySelectorAll('button')]"
        self.run(f"{buttons}.find(button => button.textContent == {label!r}).click()")


@contextlib.contextmanager
def open_tab():
    signal.signal(signal.SIGALRM, lambda *_: sys.exit(f"not done after {TIME_LIMIT} seconds"))
    signal.alarm(TIME_LIMIT)
    files = functools.partial(QuietFiles, directory=os.environ["SITE"])
    server = http.server.ThreadingHTTPServer(("127.0.0.1", 0), files)
    threading.Thread(target=server.serve_forever, daemon=True).start()
    with tempfile.TemporaryDirectory(ignore_cleanup_errors=True) as profile:
        command = [os.environ.get("CHROME_PATH") or os.environ.get("CHROME") or "chromium"]
        command += ["--headless", "--remote-debugging-pipe", f"--user-data-dir={profile}"]
        if os.environ.get("STET_NO_BROWSER_SANDBOX"):
            command.append("--no-sandbox")

        # Chromium reads from descriptor 3, writes to 4, and quits when they're closed.
        shell = ["sh", "-c", 'exec "$@" 3<&0 4>&1 >/dev/null 2>&1', "sh"]
        pipes = {"stdin": subprocess.PIPE, "stdout": subprocess.PIPE}
        with subprocess.Popen(shell + command, **pipes) as browser:
            yield Tab(browser, f"http://127.0.0.1:{server.server_port}")
