"""The built page in Chromium, for what a Stet test can't do: set the browser's font, or read a style."""
import contextlib, functools, http.server, json, os, shutil, subprocess, sys, tempfile, threading
from pathlib import Path


class QuietHandler(http.server.SimpleHTTPRequestHandler):
    def log_message(self, *_):
        pass


class Tab:
    def __init__(self, commands, replies):
        self.commands, self.replies, self.unread, self.count, self.session = commands, replies, b"", 0, {}
        target = self.call("Target.createTarget", url="about:blank")
        self.session = self.call("Target.attachToTarget", **target, flatten=True)

    def wait_for(self, is_wanted):
        while True:
            while b"\0" not in self.unread:
                self.unread += os.read(self.replies, 1 << 20) or sys.exit("Chromium stopped")
            text, self.unread = self.unread.split(b"\0", 1)
            if is_wanted(message := json.loads(text)):
                return message

    def call(self, method, **params):
        self.count += 1
        command = {"id": self.count, "method": method, "params": params, **self.session}
        os.write(self.commands, json.dumps(command).encode() + b"\0")
        reply = self.wait_for(lambda message: message.get("id") == self.count)
        assert "result" in reply, reply
        return reply["result"]

    def run(self, code):
        """Runs JavaScript, which may use what's in page.js."""
        reply = self.call("Runtime.evaluate", expression=code, awaitPromise=True, returnByValue=True)
        assert "exceptionDetails" not in reply, reply
        return reply["result"].get("value")

    def resize(self, width, height, font):
        self.call("Page.setFontSizes", fontSizes={"standard": font})
        self.call("Emulation.setDeviceMetricsOverride",
                  width=width, height=height, deviceScaleFactor=1, mobile=False)
        self.run(f"until(() => innerWidth == {width} && innerHeight == {height} && rem() == {font})")


@contextlib.contextmanager
def open_bay():
    program = os.environ.get("CHROME") or os.environ.get("CHROME_PATH") or shutil.which("chromium")
    assert program, "these tests need Chromium"
    handler = functools.partial(QuietHandler, directory=os.environ["SITE"])
    server = http.server.ThreadingHTTPServer(("127.0.0.1", 0), handler)
    threading.Thread(target=server.serve_forever, daemon=True).start()

    # Chromium reads commands from descriptor 3, and replies on 4.
    with tempfile.TemporaryDirectory(ignore_cleanup_errors=True) as profile:
        flags = ["--headless", "--remote-debugging-pipe", f"--user-data-dir={profile}"]
        flags += ["--no-sandbox"] if os.environ.get("STET_NO_BROWSER_SANDBOX") == "1" else []
        with subprocess.Popen(["sh", "-c", 'exec "$0" "$@" 3<&0 4>&1 >/dev/null 2>&1', program, *flags],
                              stdin=subprocess.PIPE, stdout=subprocess.PIPE) as browser:
            try:
                tab = Tab(browser.stdin.fileno(), browser.stdout.fileno())
                tab.call("Page.enable")
                tab.call("Page.addScriptToEvaluateOnNewDocument",
                         source=Path(__file__).with_name("page.js").read_text())
                tab.call("Page.navigate", url=f"http://127.0.0.1:{server.server_port}/")
                tab.wait_for(lambda message: message.get("method") == "Page.loadEventFired")
                tab.run("until(() => one('#bay')).then(() => runFrames(2))")
                yield tab
            finally:
                browser.terminate()
