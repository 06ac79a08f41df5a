"""Drives the built site in a Chromium of its own, for what a page test can't do to the browser."""
import contextlib
import functools
import http.server
import json
import os
import shutil
import subprocess
import tempfile
import threading
import time


class QuietHandler(http.server.SimpleHTTPRequestHandler):
    def log_message(self, *_):
        pass


class Tab:
    """Speaks the DevTools protocol, in which each message is JSON that ends with a zero byte."""

    def __init__(self, process, origin):
        self.process, self.origin = process, origin
        self.last_id, self.unread, self.session = 0, b"", {}
        target = self.ask_browser("Target.createTarget", url="about:blank")
        self.session = self.ask_browser("Target.attachToTarget", flatten=True, **target)
        self.ask("Page.enable")

    def ask(self, method, **params):
        return self.send({"method": method, "params": params, **self.session})

    def ask_browser(self, method, **params):
        return self.send({"method": method, "params": params})

    def send(self, message):
        self.last_id += 1
        self.process.stdin.write(json.dumps({"id": self.last_id, **message}).encode() + b"\0")
        self.process.stdin.flush()
        while True:
            while b"\0" not in self.unread:
                more = self.process.stdout.read1()
                assert more, "Chromium has gone"
                self.unread += more
            text, self.unread = self.unread.split(b"\0", 1)
            reply = json.loads(text)
            if reply.get("id") == self.last_id:
                assert "error" not in reply, reply
                return reply["result"]

    def run(self, script):
        reply = self.ask("Runtime.evaluate", expression=script, returnByValue=True, awaitPromise=True)
        assert "exceptionDetails" not in reply, reply
        return reply["result"].get("value")

    def wait_until(self, script, seconds=120):
        deadline = time.monotonic() + seconds
        while not self.run(f"Boolean({script})"):
            assert time.monotonic() < deadline, f"this never became true: {script}"
            time.sleep(0.05)

    def visit(self, address, first_script):
        self.ask("Page.addScriptToEvaluateOnNewDocument", source=first_script)
        self.ask("Page.navigate", url=self.origin + address)
        self.wait_until("document.querySelector('main')")

    def text(self, selector):
        return self.run(f"document.querySelector({json.dumps(selector)}).textContent")

    def click(self, selector):
        self.run(f"document.querySelector({json.dumps(selector)}).click()")


@contextlib.contextmanager
def open_tab(*flags):
    program = os.environ.get("CHROME") or os.environ.get("CHROME_PATH") or shutil.which("chromium")
    assert program, "Chromium wasn't found on PATH, or by CHROME or CHROME_PATH"
    handler = functools.partial(QuietHandler, directory=os.environ["SITE"])
    server = http.server.ThreadingHTTPServer(("127.0.0.1", 0), handler)
    threading.Thread(target=server.serve_forever, daemon=True).start()

    # Chromium can't have its own sandbox as root.
    sandbox = ["--no-sandbox"] if os.geteuid() == 0 else []
    with tempfile.TemporaryDirectory(ignore_cleanup_errors=True) as profile:
        # It reads commands from file 3, and replies on file 4.
        process = subprocess.Popen(
            ["sh", "-c", 'exec "$@" 3<&0 4>&1 </dev/null >/dev/null 2>&1', "sh", program, "--headless",
             "--remote-debugging-pipe", f"--user-data-dir={profile}", "--window-size=1280,800",
             *sandbox, *flags],
            stdin=subprocess.PIPE, stdout=subprocess.PIPE,
        )
        try:
            yield Tab(process, f"http://127.0.0.1:{server.server_port}")
        finally:
            process.terminate()
            process.wait()
