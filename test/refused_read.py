#!/usr/bin/env python3
"""Opens the built site in a Chromium that refuses to read what's saved, as no page test can."""
import functools
import http.server
import json
import os
import shutil
import signal
import subprocess
import sys
import tempfile
import threading
import time

WARNING = "The saved holes couldn't be read, so some may be missing. Reload to try again."
NOT_SAVED = "That wasn't saved"

# The example has drill breaks at these positions, in its first row and its second.
FIRST, SECOND, THIRD = 48, 92, 146


def a_mark_after_a_refused_read_spares_the_saved_example(open_tab):
    tab = open_tab()
    tab.save(lambda: tab.mark(FIRST))
    expect(tab.warnings(), [])

    tab.set_refusing(True)
    tab.reload()
    expect((tab.warnings(), tab.marks()), ([WARNING], []))
    tab.save(lambda: tab.mark(SECOND))

    tab.set_refusing(False)
    tab.reload()
    expect((tab.warnings(), tab.marks()), ([], [SECOND]))
    expect(tab.marks_of_every_hole(), [[FIRST], [SECOND]])


def a_refused_read_does_not_forget_the_open_hole(open_tab):
    tab = open_tab()
    tab.save(lambda: tab.mark(FIRST))
    tab.set_refusing(True)
    tab.reload()
    tab.save(lambda: tab.mark(SECOND))
    tab.set_refusing(False)
    tab.reload()

    # There are two holes now, so one of them isn't the first in the list.
    for index in [0, 1]:
        marks = tab.open_hole(index)
        for refuses in [True, False]:
            tab.set_refusing(refuses)
            tab.reload()
        expect(tab.marks(), marks)


def no_change_replaces_what_another_tab_saved_and_this_one_could_not_read(change, open_tab):
    behind = open_tab()
    behind.save(lambda: behind.mark(FIRST))
    behind.save(lambda: behind.mark(THIRD))
    behind.save(lambda: behind.click("Undo"))
    ahead = open_tab()
    behind.set_refusing(True)
    ahead.save(lambda: ahead.mark(SECOND))
    behind.wait_for("all('.app > .alert').length")
    expect((behind.warnings(), behind.marks()), ([WARNING], [FIRST]))

    writes = behind.run("writes")
    change(behind)
    behind.wait_for(f"writes > {writes} || document.body.innerText.includes({NOT_SAVED!r})")
    ahead.reload()
    expect(ahead.marks_of_every_hole(), [[FIRST, SECOND]])

    # Once it can read again, it catches up and carries on, even if the next save is another hole's.
    behind.set_refusing(False)
    ahead.save(lambda: [ahead.click("New hole"), ahead.click("Drill it")])
    behind.wait_for("!all('.app > .alert').length")
    behind.save(lambda: behind.mark(THIRD))
    expect(behind.marks(), [FIRST, SECOND, THIRD])


def rename(tab):
    for label in ["Boreholes", "Rename…", "Rename"]:
        tab.click(label)


def give_water_level(tab):
    tab.run("all('.well-design input')[0].focus()")
    tab.call("Input.insertText", text="20")
    tab.run("document.activeElement.blur()")

    # Typing scrolls down to the field, and a mark needs the tray in the window.
    tab.run("scrollTo(0, 0)")


CHANGES = [
    lambda tab: tab.mark(THIRD),
    lambda tab: tab.click("Undo"),
    lambda tab: tab.click("Redo"),
    rename,
    give_water_level,
]

CASES = [
    a_mark_after_a_refused_read_spares_the_saved_example,
    a_refused_read_does_not_forget_the_open_hole,
]
CASES += [
    functools.partial(no_change_replaces_what_another_tab_saved_and_this_one_could_not_read, change)
    for change in CHANGES
]

# Reads fail while the tab's flag is set. Writes still work, which is what could do harm.
REFUSAL = """{
  window.writes = 0
  const begin = IDBDatabase.prototype.transaction
  IDBDatabase.prototype.transaction = function (stores, mode, ...rest) {
    if (sessionStorage.refuses && mode != "readwrite") throw new DOMException("no", "UnknownError")
    const transaction = begin.call(this, stores, mode, ...rest)
    if (mode == "readwrite") transaction.addEventListener("complete", () => window.writes++)
    return transaction
  }
  window.all = selector => [...document.querySelectorAll(selector)]
}"""


def expect(found, wanted):
    assert found == wanted, f"found {found}, and wanted {wanted}"


class Tab:
    def __init__(self, browser, address):
        target = browser.call("Target.createTarget", url="about:blank", newWindow=True)["targetId"]
        session = browser.call("Target.attachToTarget", targetId=target, flatten=True)["sessionId"]
        self.call = functools.partial(browser.call, session=session)
        self.call("Page.enable")
        self.call("Page.addScriptToEvaluateOnNewDocument", source=REFUSAL)
        self.call("Page.navigate", url=address)
        self.wait_for("document.querySelector('#tray')")

    def run(self, code):
        reply = self.call("Runtime.evaluate", expression=code, returnByValue=True)
        assert "exceptionDetails" not in reply, reply
        return reply["result"].get("value")

    def wait_for(self, condition):
        deadline = time.monotonic() + 60
        while time.monotonic() < deadline:
            try:
                if self.run(f"Boolean({condition})"):
                    return
            except CallFailed:  # There's no page to ask in the middle of a reload.
                pass
            time.sleep(0.05)
        raise AssertionError(f"gave up waiting for {condition}")

    def set_refusing(self, refuses):
        self.run(f"sessionStorage.refuses = '{'yes' if refuses else ''}'")

    def reload(self):
        self.run("window.is_old = true")
        self.call("Page.reload")
        self.wait_for("!window.is_old && document.querySelector('#tray')")

    def mark(self, at):
        """Calls a break natural, which is the tool that the example opens with."""
        box = self.run("all('#tray')[0].getBoundingClientRect().toJSON()")
        x = box["x"] + (65 + at % 100 * 10) * box["width"] / 1120
        y = box["y"] + (75 + at // 100 * 104) * box["width"] / 1120
        for event in ["mousePressed", "mouseReleased"]:
            self.call("Input.dispatchMouseEvent", type=event, x=x, y=y, button="left", clickCount=1)

    def click(self, label):
        button = f"""all('button, [role=menuitem]')
          .find(it => !it.disabled && (it.ariaLabel ?? it.innerText) == {label!r})"""
        self.wait_for(button)
        self.run(f"{button}.click()")

    def save(self, change):
        writes = self.run("writes")
        change()
        self.wait_for(f"writes > {writes}")

    def marks(self):
        """Which of the three drill breaks have been called natural."""
        pins = self.run("all('#tray .break.natural').map(it => it.getAttribute('transform'))")
        place = lambda at: f"translate({60 + at % 100 * 10} {46 + at // 100 * 104})"
        return [at for at in [FIRST, SECOND, THIRD] if any(it.startswith(place(at)) for it in pins)]

    def warnings(self):
        return self.run("all('.app > .alert').map(it => it.innerText)")

    def open_hole(self, index):
        """Gives the hole's marks, or None if the list has no such hole."""
        self.click("Boreholes")
        self.wait_for("all('[role=menuitemradio]').length")
        if index >= self.run("all('[role=menuitemradio]').length"):
            return None
        self.run(f"all('[role=menuitemradio]')[{index}].click()")
        self.wait_for("!all('[role=menuitemradio]').length")
        return self.marks()

    def marks_of_every_hole(self):
        found = []
        while (marks := self.open_hole(len(found))) is not None:
            found.append(marks)
        return sorted(found)


class CallFailed(Exception):
    pass


class Chromium:
    """Speaks the DevTools protocol, on the file descriptors 3 and 4 where Chromium expects it."""

    def __init__(self, profile):
        path = os.environ.get("CHROME_PATH") or os.environ.get("CHROME") or "chromium"
        self.process = subprocess.Popen(
            ["sh", "-c", 'exec "$@" 3<&0 4>&1 >/dev/null 2>&1', "sh", path, "--headless",
             "--no-sandbox", "--disable-background-networking", "--remote-debugging-pipe",
             "--window-size=1280,900", f"--user-data-dir={profile}"],
            stdin=subprocess.PIPE, stdout=subprocess.PIPE)
        self.unread, self.calls = b"", 0

    def call(self, method, session=None, **params):
        self.calls += 1
        message = {"id": self.calls, "method": method, "params": params}
        if session:
            message["sessionId"] = session
        self.process.stdin.write(json.dumps(message).encode() + b"\0")
        self.process.stdin.flush()
        while (reply := self.receive()).get("id") != self.calls:
            pass
        if "error" in reply:
            raise CallFailed(reply["error"])
        return reply["result"]

    def receive(self):
        while b"\0" not in self.unread:
            more = self.process.stdout.read1()
            assert more, "Chromium couldn't be started, or has gone"
            self.unread += more
        text, self.unread = self.unread.split(b"\0", 1)
        return json.loads(text)


def main():
    signal.signal(signal.SIGALRM, lambda *_: sys.exit("out of time"))
    signal.alarm(300)
    files = functools.partial(http.server.SimpleHTTPRequestHandler, directory=os.environ["SITE"])
    http.server.SimpleHTTPRequestHandler.log_message = lambda *_: None
    server = http.server.ThreadingHTTPServer(("127.0.0.1", 0), files)
    threading.Thread(target=server.serve_forever, daemon=True).start()
    for case in CASES:
        profile = tempfile.mkdtemp()
        browser = Chromium(profile)
        try:
            case(lambda: Tab(browser, f"http://127.0.0.1:{server.server_port}/"))
        finally:
            browser.process.terminate()
            browser.process.wait()
            shutil.rmtree(profile, ignore_errors=True)
    print(f"{len(CASES)} cases passed")


if __name__ == "__main__":
    main()
