"""Drives the built page in Chromium by DevTools, for what Stet's page tests can't see or do."""
import contextlib
import functools
import http.server
import json
import os
import shutil
import signal
import subprocess
import tempfile
import threading
import time

SEVEN_PINGS = [7, 21, 36, 50, 64, 79, 93]


class QuietHandler(http.server.SimpleHTTPRequestHandler):
    def log_message(self, *_):
        pass


def find_chromium():
    names = [os.environ.get("CHROME"), os.environ.get("CHROME_PATH")]
    names += ["chromium", "chromium-browser", "google-chrome"]
    for name in names:
        if name and shutil.which(name):
            return name
    raise SystemExit("This needs Chromium, on PATH or in CHROME_PATH.")


@contextlib.contextmanager
def start(*flags):
    """Serves $SITE on the loopback address, and gives a browser with nothing saved."""
    # This ends a script that hangs, by way of the cleanup below.
    signal.signal(signal.SIGALRM, signal.default_int_handler)
    signal.alarm(300)
    handler = functools.partial(QuietHandler, directory=os.environ["SITE"])
    server = http.server.ThreadingHTTPServer(("127.0.0.1", 0), handler)
    threading.Thread(target=server.serve_forever, daemon=True).start()
    with tempfile.TemporaryDirectory(ignore_cleanup_errors=True) as profile:
        # Chromium takes commands on file 3, and answers on file 4.
        command = ["sh", "-c", 'exec "$@" 3<&0 4>&1 >/dev/null 2>&1', "sh", find_chromium()]
        command += ["--headless", "--remote-debugging-pipe", f"--user-data-dir={profile}"]
        command += ["--disable-background-networking", *flags]
        if os.geteuid() == 0:
            command.append("--no-sandbox")
        process = subprocess.Popen(
            command, stdin=subprocess.PIPE, stdout=subprocess.PIPE, start_new_session=True
        )
        try:
            yield Browser(process, f"http://127.0.0.1:{server.server_port}")
        finally:
            os.killpg(process.pid, signal.SIGKILL)
            process.wait()


class Browser:
    def __init__(self, process, address):
        self.process, self.address, self.calls, self.unread = process, address, 0, b""

    def call(self, method, session=None, **params):
        self.calls += 1
        message = {"id": self.calls, "method": method, "params": params}
        if session:
            message["sessionId"] = session
        self.process.stdin.write(json.dumps(message).encode() + b"\0")
        self.process.stdin.flush()
        while True:
            while b"\0" not in self.unread:
                more = self.process.stdout.read1(1 << 20)
                assert more, "Chromium has ended"
                self.unread += more
            text, self.unread = self.unread.split(b"\0", 1)
            reply = json.loads(text)
            if reply.get("id") == self.calls:
                assert "error" not in reply, (method, reply)
                return reply["result"]

    def open(self, voyage=None, size=(1280, 800), before=""):
        """Opens a tab, on this save if there is one. The script `before` runs ahead of the page's."""
        tab = Tab(self)
        tab.resize(*size)
        tab.call("Page.enable")
        # The page's content policy would stop that script from loading a worklet.
        tab.call("Page.setBypassCSP", enabled=before != "")
        if voyage is not None:
            before += f";localStorage.voyage = {json.dumps(json.dumps(voyage))}"
        tab.call("Page.addScriptToEvaluateOnNewDocument", source=before)
        tab.call("Page.navigate", url=self.address)
        tab.wait_until("document.querySelector('.chart') !== null")
        return tab


class Tab:
    def __init__(self, browser):
        self.browser = browser
        self.target = browser.call("Target.createTarget", url="about:blank")["targetId"]
        attached = browser.call("Target.attachToTarget", targetId=self.target, flatten=True)
        self.session = attached["sessionId"]

    def call(self, method, **params):
        return self.browser.call(method, self.session, **params)

    def show(self):
        self.call("Page.bringToFront")

    def close(self):
        self.browser.call("Target.closeTarget", targetId=self.target)

    def resize(self, width, height):
        size = {"width": width, "height": height, "deviceScaleFactor": 1, "mobile": False}
        self.call("Emulation.setDeviceMetricsOverride", **size)

    def run(self, script):
        options = {"awaitPromise": True, "returnByValue": True, "userGesture": True}
        reply = self.call("Runtime.evaluate", expression=script, **options)
        assert "exceptionDetails" not in reply, (script, reply)
        return reply["result"].get("value")

    def emulate(self, **media):
        """Sets media features, and reduces motion so that one frame is just like the next."""
        media["prefers_reduced_motion"] = "reduce"
        features = [{"name": name.replace("_", "-"), "value": media[name]} for name in media]
        self.call("Emulation.setEmulatedMedia", features=features)

    def next_frame(self):
        self.run("new Promise(done => requestAnimationFrame(() => requestAnimationFrame(done)))")

    def wait_until(self, condition, seconds=30):
        end = time.monotonic() + seconds
        while not self.run(condition):
            assert time.monotonic() < end, f"never true: {condition}"
            time.sleep(0.02)

    def click(self, label):
        """Presses the button that has this label, once it's there and enabled."""
        button = f"""[...document.querySelectorAll("button:enabled")].find(
            it => (it.ariaLabel ?? it.textContent.trim()) == {json.dumps(label)})"""
        self.wait_until(f"{button} !== undefined")
        self.run(f"{button}.click()")

    def slide(self, label, value):
        self.run(f"""{{
            const slider = document.querySelector("input[aria-label={label}]");
            slider.value = {value};
            slider.dispatchEvent(new Event("input", {{ bubbles: true }}));
        }}""")

    def hook_from(self, position):
        self.slide("Boat", position)
        self.click("Lower hook")

    def end_with_hook_from(self, position):
        """Lowers a hook that wins or is the last, and waits for the valley to be shown."""
        self.hook_from(position)
        self.wait_until("document.querySelector('#valley') !== null")
