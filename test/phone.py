#!/usr/bin/env python3
"""Touches the built site on an emulated phone. In a page test, nothing glides or stays zoomed."""
import functools
import time

from chromium import Tab, expect, run_cases

# The drill break at tray 1, row 2, 46 cm.
DRILL_BREAK = 146

BEST_ZONE = ["32.13–32.66 m", "9 fractures in 53 cm, 5 stained"]


def flick_up_to_the_tray(tab):
    tab.run("scrollTo(0, 700)")
    time.sleep(0.2)
    tab.slide([(200, y) for y in range(300, 460, 20)])


def flick_while_zoomed(tab):
    """The page then glides within the window, which itself doesn't scroll."""
    for scale in [1, 1.4]:
        tab.run("scrollTo(0, 0)")
        tab.call("Emulation.setPageScaleFactor", pageScaleFactor=scale)
    time.sleep(1)
    tab.slide([(100, y) for y in range(390, 330, -8)])


def a_touch_that_stops_a_glide_marks_nothing(tool, flick, open_tab):
    tab = open_tab()
    tab.click(tool)
    marks = tab.marks()

    # A busy machine can miss the glide or the break. That touch is taken back, and tried again.
    while not tab.stop_a_glide(flick, DRILL_BREAK):
        if tab.marks() != marks:
            tab.click("Undo")
    expect((tab.fractures(), tab.marks() == marks), (27, True))

    stopped_at = tab.spot(DRILL_BREAK)
    time.sleep(1)
    expect(tab.spot(DRILL_BREAK), stopped_at)

    # Now that the page is at rest, a tap and a drag both mark.
    tab.click("Natural")
    tab.slide([tab.spot(DRILL_BREAK)])
    expect(tab.fractures(), 28)
    tab.slide([tab.spot(at) for at in range(140, 171, 5)])
    expect(tab.fractures(), 29)


def a_pinch_only_zooms(tool, second_at, spread, open_tab):
    tab = open_tab()
    tab.click(tool)
    marks = tab.marks()
    (first, y), (second, _) = tab.spot(240), tab.spot(second_at)

    tab.touch("Start", (first, y))
    for moved in range(5, 21, 5):
        tab.touch("Move", (first - moved, y))
    tab.touch("Start", (first - 20, y), (second, y))
    for moved in range(5, spread + 1, 5):
        tab.touch("Move", (first - 20 - moved, y), (second + moved, y))
    tab.touch("End")

    tab.wait_for("visualViewport.scale > 1")
    expect(tab.texts(".zone:first-child :is(strong, small)")[:2], BEST_ZONE)
    expect(tab.marks() == marks, True)


CASES = [
    functools.partial(a_touch_that_stops_a_glide_marks_nothing, tool, flick)
    for tool in ["Natural", "Erase"]
    for flick in [flick_up_to_the_tray, flick_while_zoomed]
]
CASES += [
    functools.partial(a_pinch_only_zooms, "Natural", 270, 30),
    functools.partial(a_pinch_only_zooms, "Erase", 260, 60),
]

# Notes how the last finger landed: how long after a scroll, and in which row of the tray.
LANDING = """{
  let scrolledAt = -Infinity
  for (const scroller of [window, visualViewport])
    scroller.addEventListener("scroll", event => scrolledAt = event.timeStamp)
  addEventListener("pointerdown", event => {
    const tray = all("#tray")[0].getBoundingClientRect()
    const row = Math.floor(((event.clientY - tray.y) * 1120 / tray.width - 22) / 104)
    window.landing = { row, pause: event.timeStamp - scrolledAt }
  }, true)
}"""


class Phone(Tab):
    """A tab of 390 by 800, on the finished example."""

    setup = LANDING

    def __init__(self, browser, address):
        super().__init__(browser, address)
        self.finish_example()
        self.call(
            "Emulation.setDeviceMetricsOverride",
            width=390, height=800, deviceScaleFactor=1, mobile=True)
        self.call("Emulation.setTouchEmulationEnabled", enabled=True, maxTouchPoints=5)
        time.sleep(1)

    def spot(self, at):
        """A touch is placed in the part of the window that the zoom leaves in view."""
        x, y = super().spot(at)
        left, top = self.run("[visualViewport.offsetLeft, visualViewport.offsetTop]")
        return x - left, y - top

    def touch(self, kind, *points, **timing):
        """`points` has every finger that's down, in the order that they landed."""
        fingers = [{"id": id, "x": x, "y": y} for id, (x, y) in enumerate(points)]
        self.call("Input.dispatchTouchEvent", type=f"touch{kind}", touchPoints=fingers, **timing)

    def slide(self, path):
        """Its stamps give a finger the same speed however busy the machine is."""
        start = time.time()
        for step, point in enumerate(path):
            self.touch("Move" if step else "Start", point, timestamp=start + step / 60)
        self.touch("End", timestamp=start + len(path) / 60)

    def stop_a_glide(self, flick, at):
        """Returns whether the finger caught the row while it was still gliding."""
        flick(self)

        # A finger can hit a row once the glide has slowed.
        last_y, (x, y) = -1000, self.spot(at)
        while abs(y - last_y) > 12:
            time.sleep(0.05)
            last_y, (x, y) = y, self.spot(at)
        self.touch("Start", (x, y))
        time.sleep(0.05)
        self.touch("End")
        landing = self.run("landing")
        return y != last_y and landing["row"] == at // 100 and landing["pause"] < 200

    def marks(self):
        return self.run("all('.ribbon, .break, .depth-tag, .loss-tag').map(it => it.outerHTML)")

    def fractures(self):
        return int(self.texts(".summary")[0].split()[-2])


if __name__ == "__main__":
    run_cases(CASES, Phone)
