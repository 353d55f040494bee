"""What the scripts share: a real Chromium, and a tab on the built site."""
import functools
import http.server
import json
import os
import shutil
import signal
import subprocess
import sys
import tempfile
import threading
import time

HELPERS = "window.all = selector => [...document.querySelectorAll(selector)]"


def expect(found, wanted):
    assert found == wanted, f"found {found}, and wanted {wanted}"


class Tab:
    # What a subclass runs before each of its pages.
    setup = ""

    def __init__(self, browser, address):
        target = browser.call("Target.createTarget", url="about:blank", newWindow=True)["targetId"]
        session = browser.call("Target.attachToTarget", targetId=target, flatten=True)["sessionId"]
        self.call = functools.partial(browser.call, session=session)
        self.call("Page.enable")
        self.call("Page.addScriptToEvaluateOnNewDocument", source=f"{HELPERS}\n{self.setup}")
        self.call("Page.navigate", url=address)
        self.wait_for("document.querySelector('#tray')")

    def run(self, code):
        reply = self.call("Runtime.evaluate", expression=code, returnByValue=True)
        assert "exceptionDetails" not in reply, reply
        return reply["result"].get("value")

    def wait_for(self, condition):
        deadline = time.monotonic() + 60
        while time.monotonic() < deadline:
            try:
                if self.run(f"Boolean({condition})"):
                    return
            except CallFailed:  # There's no page to ask in the middle of a reload.
                pass
            time.sleep(0.05)
        raise AssertionError(f"gave up waiting for {condition}")

    def reload(self):
        self.run("window.is_old = true")
        self.call("Page.reload")
        self.wait_for("!window.is_old && document.querySelector('#tray')")

    def click(self, label):
        # A tool's label comes after its picture, which may have text of its own.
        button = f"""all('button:enabled, [role=menuitem]')
          .find(it => (it.ariaLabel ?? it.innerText).split('\\n').at(-1) == {label!r})"""
        self.wait_for(button)
        self.run(f"{button}.click()")

    def spot(self, at):
        """Where the middle of a centimeter of the open tray is in the window."""
        box = self.run("all('#tray')[0].getBoundingClientRect().toJSON()")
        x = box["x"] + (65 + at % 100 * 10) * box["width"] / 1120
        y = box["y"] + (75 + at % 500 // 100 * 104) * box["width"] / 1120
        return x, y

    def sweep(self, start, end):
        """Presses the mouse at one position in the tray, and lets go at another."""
        for event, at in [("mousePressed", start), ("mouseMoved", end), ("mouseReleased", end)]:
            x, y = self.spot(at)
            self.call("Input.dispatchMouseEvent", type=event, x=x, y=y, button="left", clickCount=1)

    def give_water_level(self, typed):
        self.run("all('.well-design input')[0].focus(); document.activeElement.select()")
        self.call("Input.insertText", text=typed)
        self.run("document.activeElement.blur()")

        # Typing scrolls down to the field, and a mark needs the tray in the window.
        self.run("scrollTo(0, 0)")

    def finish_example(self):
        """Logs the example to its last block without a mistake, with a water level of 20."""
        self.click("Tray 3")
        self.click("Block")
        for at in [1273, 1470]:
            self.sweep(at, at)
            self.click("Save")
            self.wait_for("!all('dialog[open]').length")
        for tool, start, end in [
            ("Gneiss", 1071, 1467), ("Dolerite", 1118, 1280), ("Granite", 1281, 1420),
            ("Stained", 1110, 1144), ("Natural", 1146, 1195), ("Drill", 1205, 1467),
        ]:
            self.click(tool)
            self.sweep(start, end)
        self.give_water_level("20")
        self.click("Tray 1")
        self.click("Natural")
        expect(self.texts(".notes p"), ["Order 6 m of screen and 36 m of plain casing."])

    def texts(self, selector):
        return self.run(f"all({selector!r}).map(it => it.textContent)")


class CallFailed(Exception):
    pass


class Chromium:
    """Speaks the DevTools protocol, on the file descriptors 3 and 4 where Chromium expects it."""

    def __init__(self, profile):
        path = os.environ.get("CHROME_PATH") or os.environ.get("CHROME") or "chromium"
        self.process = subprocess.Popen(
            ["sh", "-c", 'exec "$@" 3<&0 4>&1 >/dev/null 2>&1', "sh", path, "--headless",
             "--no-sandbox", "--disable-background-networking", "--remote-debugging-pipe",
             "--window-size=1280,900", f"--user-data-dir={profile}"],
            stdin=subprocess.PIPE, stdout=subprocess.PIPE)
        self.unread, self.calls = b"", 0

    def call(self, method, session=None, **params):
        self.calls += 1
        message = {"id": self.calls, "method": method, "params": params}
        if session:
            message["sessionId"] = session
        self.process.stdin.write(json.dumps(message).encode() + b"\0")
        self.process.stdin.flush()
        while (reply := self.receive()).get("id") != self.calls:
            pass
        if "error" in reply:
            raise CallFailed(reply["error"])
        return reply["result"]

    def receive(self):
        while b"\0" not in self.unread:
            more = self.process.stdout.read1()
            assert more, "Chromium couldn't be started, or has gone"
            self.unread += more
        text, self.unread = self.unread.split(b"\0", 1)
        return json.loads(text)


def run_cases(cases, kind_of_tab):
    """Each case has a browser of its own, and is given a function that opens a tab in it."""
    signal.signal(signal.SIGALRM, lambda *_: sys.exit("out of time"))
    signal.alarm(300)
    files = functools.partial(http.server.SimpleHTTPRequestHandler, directory=os.environ["SITE"])
    http.server.SimpleHTTPRequestHandler.log_message = lambda *_: None
    server = http.server.ThreadingHTTPServer(("127.0.0.1", 0), files)
    threading.Thread(target=server.serve_forever, daemon=True).start()
    for case in cases:
        profile = tempfile.mkdtemp()
        browser = Chromium(profile)
        try:
            case(lambda: kind_of_tab(browser, f"http://127.0.0.1:{server.server_port}/"))
        finally:
            browser.process.terminate()
            browser.process.wait()
            shutil.rmtree(profile, ignore_errors=True)
    print(f"{len(cases)} cases passed")
