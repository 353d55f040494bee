#!/usr/bin/env python3
"""Opens the built site in a Chromium that refuses to read what's saved, as no page test can."""
import functools

from chromium import Tab, expect, run_cases

WARNING = "The saved holes couldn't be read, so some may be missing. Reload to try again."
NOT_DELETED = "The hole wasn't deleted, since another tab may have changed it. Reload first."
REFUSED = "/That wasn't saved|The hole wasn't deleted/.test(document.body.innerText)"

# The example has drill breaks at these positions, in its first row and its second.
FIRST, SECOND, THIRD = 48, 92, 146


def a_mark_after_a_refused_read_spares_the_saved_example(open_tab):
    tab = open_tab()
    tab.save(lambda: tab.mark(FIRST))
    expect(tab.warnings(), [])

    tab.set_refusing(True)
    tab.reload()
    expect((tab.warnings(), tab.marks()), ([WARNING], []))
    tab.save(lambda: tab.mark(SECOND))

    tab.set_refusing(False)
    tab.reload()
    expect((tab.warnings(), tab.marks()), ([], [SECOND]))
    expect(tab.marks_of_every_hole(), [[FIRST], [SECOND]])


def a_refused_read_does_not_forget_the_open_hole(open_tab):
    tab = open_tab()
    tab.save(lambda: tab.mark(FIRST))
    tab.set_refusing(True)
    tab.reload()
    tab.save(lambda: tab.mark(SECOND))
    tab.set_refusing(False)
    tab.reload()

    # There are two holes now, so one of them isn't the first in the list.
    for index in [0, 1]:
        marks = tab.open_hole(index)
        for refuses in [True, False]:
            tab.set_refusing(refuses)
            tab.reload()
        expect(tab.marks(), marks)


def no_change_replaces_what_another_tab_saved_and_this_one_could_not_read(change, open_tab):
    behind = open_tab()
    behind.save(lambda: behind.mark(FIRST))
    behind.save(lambda: behind.mark(THIRD))
    behind.save(lambda: behind.click("Undo"))
    ahead = open_tab()
    behind.set_refusing(True)
    ahead.save(lambda: ahead.mark(SECOND))
    behind.wait_for("all('.app > .alert').length")
    expect((behind.warnings(), behind.marks()), ([WARNING], [FIRST]))

    writes = behind.run("writes")
    change(behind)
    behind.wait_for(f"writes > {writes} || {REFUSED}")
    ahead.reload()
    expect(ahead.marks_of_every_hole(), [[FIRST, SECOND]])

    # Once it can read again, it catches up and carries on, even if the next save is another hole's.
    behind.set_refusing(False)
    ahead.save(lambda: [ahead.click("New hole"), ahead.click("Drill it")])
    behind.wait_for("!all('.app > .alert').length")
    behind.save(lambda: behind.mark(THIRD))
    expect(behind.marks(), [FIRST, SECOND, THIRD])


def a_tab_that_is_out_of_date_refuses_to_delete(open_tab):
    behind = open_tab()
    behind.finish_example()
    ahead = open_tab()
    ahead.wait_for("all('.well-design input')[0].value == '20.00'")
    behind.set_refusing(True)
    ahead.save(lambda: ahead.give_water_level("25"))
    behind.wait_for("all('.app > .alert').length")

    writes = behind.run("writes")
    delete(behind)
    behind.wait_for(f"writes > {writes} || all('.toast').length")
    expect(behind.texts(".toast span"), [NOT_DELETED])

    behind.set_refusing(False)
    behind.reload()
    expect(behind.water_level(), "25.00")
    behind.save(lambda: delete(behind))
    behind.reload()
    expect(behind.water_level(), "")


def no_answer_to_a_question_harms_unread_work(item, is_saved, is_asked_first, open_tab):
    """The tab can fall behind while the question is open, even on an example that isn't saved."""
    behind = open_tab()
    if is_saved:
        behind.save(lambda: behind.mark(FIRST))
    ahead = open_tab()

    def ask():
        behind.click("Boreholes")
        behind.wait_for("all('[role=menuitem]').length")
        expect(behind.texts("[role=menuitem]"), MENU)
        behind.click(item)

    def fall_behind():
        behind.set_refusing(True)
        ahead.save(lambda: ahead.mark(SECOND))
        behind.wait_for("all('.app > .alert').length")

    for step in [ask, fall_behind] if is_asked_first else [fall_behind, ask]:
        step()
    work = ahead.marks()
    behind.click(item.rstrip("…"))

    # A save of its own, which is stored after any that the answer made.
    behind.wait_for("!all('dialog[open]').length")
    behind.click("New hole")
    behind.click("Drill it")
    ahead.wait_for_hole("Borehole 1")
    ahead.reload()
    expect([marks for marks in ahead.marks_of_every_hole() if SECOND in marks], [work])


def delete(tab):
    for label in ["Boreholes", "Delete…", "Delete"]:
        tab.click(label)


def rename(tab):
    for label in ["Boreholes", "Rename…", "Rename"]:
        tab.click(label)


CHANGES = [
    lambda tab: tab.mark(THIRD),
    lambda tab: tab.click("Undo"),
    lambda tab: tab.click("Redo"),
    rename,
    delete,
    lambda tab: tab.give_water_level("20"),
]

# All that the holes' menu can do to one.
MENU = ["Rename…", "Delete…"]

CASES = [
    a_mark_after_a_refused_read_spares_the_saved_example,
    a_refused_read_does_not_forget_the_open_hole,
    a_tab_that_is_out_of_date_refuses_to_delete,
]
CASES += [
    functools.partial(no_change_replaces_what_another_tab_saved_and_this_one_could_not_read, change)
    for change in CHANGES
]
CASES += [
    functools.partial(no_answer_to_a_question_harms_unread_work, item, is_saved, is_asked_first)
    for item in MENU
    for is_saved in [True, False]
    for is_asked_first in [True, False]
]

# Reads fail while the tab's flag is set. Writes still work, which is what could do harm.
REFUSAL = """{
  window.writes = 0
  const begin = IDBDatabase.prototype.transaction
  IDBDatabase.prototype.transaction = function (stores, mode, ...rest) {
    if (sessionStorage.refuses && mode != "readwrite") throw new DOMException("no", "UnknownError")
    const transaction = begin.call(this, stores, mode, ...rest)
    if (mode == "readwrite") transaction.addEventListener("complete", () => window.writes++)
    return transaction
  }
}"""


class RefusingTab(Tab):
    setup = REFUSAL

    def set_refusing(self, refuses):
        self.run(f"sessionStorage.refuses = '{'yes' if refuses else ''}'")

    def mark(self, at):
        """Calls a break natural, which is the tool that the example opens with."""
        self.sweep(at, at)

    def save(self, change):
        writes = self.run("writes")
        change()
        self.wait_for(f"writes > {writes}")

    def marks(self):
        """Which of the three drill breaks have been called natural."""
        pins = self.run("all('#tray .break.natural').map(it => it.getAttribute('transform'))")
        place = lambda at: f"translate({60 + at % 100 * 10} {46 + at // 100 * 104})"
        return [at for at in [FIRST, SECOND, THIRD] if any(it.startswith(place(at)) for it in pins)]

    def water_level(self):
        return self.run("all('.well-design input')[0].value")

    def warnings(self):
        return self.run("all('.app > .alert').map(it => it.innerText)")

    def wait_for_hole(self, name):
        self.click("Boreholes")
        self.wait_for(f"all('[role=menuitemradio]').some(it => it.innerText.includes({name!r}))")

    def open_hole(self, index):
        """Gives the hole's marks, or None if the list has no such hole."""
        self.click("Boreholes")
        self.wait_for("all('[role=menuitemradio]').length")
        if index >= self.run("all('[role=menuitemradio]').length"):
            return None
        self.run(f"all('[role=menuitemradio]')[{index}].click()")
        self.wait_for("!all('[role=menuitemradio]').length")
        return self.marks()

    def marks_of_every_hole(self):
        found = []
        while (marks := self.open_hole(len(found))) is not None:
            found.append(marks)
        return sorted(found)


if __name__ == "__main__":
    run_cases(CASES, RefusingTab)
