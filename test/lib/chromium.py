"""Drives the built page in a Chromium whose scroll bars take up room, as on most desktops.

Stet's page tests hide the scroll bars, so they can't see what one does to the layout.
"""
import contextlib
import functools
import http.server
import json
import os
import shutil
import subprocess
import tempfile
import threading


class Files(http.server.SimpleHTTPRequestHandler):
    def log_message(self, *_):
        pass


@contextlib.contextmanager
def open_tab():
    files = functools.partial(Files, directory=os.environ["SITE"])
    server = http.server.ThreadingHTTPServer(("127.0.0.1", 0), files)
    threading.Thread(target=server.serve_forever, daemon=True).start()
    with tempfile.TemporaryDirectory(ignore_cleanup_errors=True) as profile:
        program = os.environ.get("CHROME_PATH") or shutil.which("chromium")
        flags = ["--headless", "--remote-debugging-pipe", f"--user-data-dir={profile}"]
        if os.geteuid() == 0:
            flags.append("--no-sandbox")

        # Chromium takes commands on descriptor 3, and answers on 4.
        command = ["sh", "-c", 'exec "$@" 3<&0 4>&1 >/dev/null 2>&1', "sh", program, *flags]
        with subprocess.Popen(command, stdin=subprocess.PIPE, stdout=subprocess.PIPE) as browser:
            watchdog = threading.Timer(300, browser.kill)
            watchdog.start()
            try:
                yield Tab(browser, f"http://127.0.0.1:{server.server_port}")
            finally:
                watchdog.cancel()
                browser.terminate()


class Tab:
    def __init__(self, browser, origin):
        self.browser, self.origin, self.session, self.unread = browser, origin, {}, b""
        target = self.send("Target.createTarget", url="about:blank")
        self.session = self.send("Target.attachToTarget", flatten=True, **target)

    def send(self, method, **params):
        command = {"id": 1, "method": method, "params": params, **self.session}
        self.browser.stdin.write(json.dumps(command).encode() + b"\0")
        self.browser.stdin.flush()
        while True:
            while b"\0" not in self.unread:
                more = self.browser.stdout.read1()
                assert more, "Chromium has stopped"
                self.unread += more
            message, self.unread = self.unread.split(b"\0", 1)
            reply = json.loads(message)
            if "id" in reply:
                assert "result" in reply, reply
                return reply["result"]

    def ask(self, script):
        answer = self.send(
            "Runtime.evaluate", expression=script, awaitPromise=True, returnByValue=True
        )
        assert "exceptionDetails" not in answer, answer
        return answer["result"].get("value")

    def wait_until(self, condition):
        while not self.ask(f"Boolean({condition})"):
            self.wait_for_frames()

    def wait_for_frames(self):
        self.ask("new Promise(done => requestAnimationFrame(() => requestAnimationFrame(done)))")

    def resize(self, width, height):
        size = {"width": width, "height": height, "deviceScaleFactor": 1, "mobile": False}
        self.send("Emulation.setDeviceMetricsOverride", **size)
        self.wait_for_frames()

    def open_new_sea(self, width, height):
        self.send("Page.navigate", url="about:blank")
        self.send("Storage.clearDataForOrigin", origin=self.origin, storageTypes="local_storage")
        self.resize(width, height)
        self.open_paused()

    def open_paused(self):
        self.send("Page.navigate", url=self.origin)
        self.wait_until("document.querySelector('.sea')")
        self.press("p")

    def box(self, selector):
        return self.ask(f"document.querySelector({selector!r}).getBoundingClientRect().toJSON()")

    def text(self, selector):
        return self.ask(f"document.querySelector({selector!r}).innerText")

    def press(self, key):
        self.send("Input.dispatchKeyEvent", type="keyDown", key=key, text=key)
        self.send("Input.dispatchKeyEvent", type="keyUp", key=key)
        self.wait_for_frames()

    def point_at(self, x, y):
        self.pointer = {"x": x, "y": y}
        self.send("Input.dispatchMouseEvent", type="mouseMoved", **self.pointer)
        self.wait_for_frames()

    def click(self, button="left"):
        press = {"button": button, "clickCount": 1, **self.pointer}
        for step in ["mousePressed", "mouseReleased"]:
            self.send("Input.dispatchMouseEvent", type=step, **press)
        self.wait_for_frames()

    def click_on(self, selector):
        self.ask(f"document.querySelector({selector!r}).scrollIntoView({{block: 'nearest'}})")
        box = self.box(selector)
        self.point_at(box["x"] + box["width"] / 2, box["y"] + box["height"] / 2)
        self.click()

    def rename(self, village, name):
        self.click_on(f"#rename-{village}")
        self.send("Input.insertText", text=name)
        self.click_on("form .primary")
