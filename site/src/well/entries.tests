import test_tabs { becomes_true, css, open_tab, role }
import ../hands { give, given, mark, pins }

with test_tabs

test "both start blank, are saved with the hole, and can be cleared" {
  tab = open_tab("/")
  expect given(tab) == ["", ""]
  give(tab, "Water level", "20,5 m")
  give(tab, "Screen on hand", "3")
  mark(tab, "Natural", 48)
  tab.reload()
  expect given(tab) == ["20.50", "3"] and pins(tab) == [7, 5, 6]

  for field in ["Water level", "Screen on hand"] { give(tab, field, "") }
  tab.reload()
  expect given(tab) == ["", ""]
}

test "each entry is one step of undo, among the marks" {
  tab = open_tab("/")
  give(tab, "Water level", "20")
  mark(tab, "Natural", 48)

  // Leaving a field does as well as Enter, and the same number again isn't a step.
  tab.type("Screen on hand", "12")
  give(tab, "Water level", "20.0")
  expect given(tab) == ["20.00", "12"]
  tab.click("Undo")
  expect given(tab) == ["20.00", ""] and pins(tab) == [7, 5, 6]
  for _ in 0..2 { tab.click("Undo") }
  expect given(tab) == ["", ""] and tab.is_disabled("Undo")
  for _ in 0..3 { tab.click("Redo") }
  expect given(tab) == ["20.00", "12"]
}

test "the keys undo an entry from within its field, but not while another is being typed" {
  tab = open_tab("/")
  for typed in ["20", "25"] { give(tab, "Water level", typed) }
  tab.press("ctrl+z")
  expect given(tab) == ["20.00", ""]
  tab.press("ctrl+shift+z")
  expect given(tab) == ["25.00", ""]
  tab.type("Screen on hand", "3")
  tab.press("ctrl+z")
  expect tab.value("Water level") == "25.00" and tab.is_disabled("Redo")
}

test "a bad entry is refused with a message, which goes once the field changes" {
  tab = open_tab("/")
  give(tab, "Water level", "0")
  give(tab, "Water level", "deep")
  give(tab, "Screen on hand", "2.5")
  expect given(tab) == ["0.00", ""]
  expect tab.texts(css(".entries [role=alert]")) == [
    "“deep” wasn't taken. Give a depth from 0 to 300 m, to the centimeter, such as 12.50.",
    "“2.5” wasn't taken. Give whole meters from 1 to 99, or leave it blank.",
  ]

  tab.click("Undo")
  give(tab, "Screen on hand", "99")
  expect given(tab) == ["", "99"] and tab.count(css(".entries [role=alert]")) == 0
}

test "a new hole has both blank, and no refusal from the last" {
  tab = open_tab("/")
  give(tab, "Water level", "20")
  give(tab, "Screen on hand", "0")
  for target in ["New hole", "Drill it"] { tab.click(target) }
  expect given(tab) == ["", ""] and tab.count(css(".entries [role=alert]")) == 0
  for target in ["Boreholes", role(:menuitemradio, "Example: school borehole")] {
    tab.click(target)
  }

  expect given(tab) == ["20.00", ""]
}

test "two tabs build on each other's entries, and what's being typed outlasts the other's save" {
  set_time_limit(120s)
  (first, second) = (open_tab("/"), open_tab("/"))
  first.type("Water level", "20")
  give(second, "Screen on hand", "3")
  give(second, "Pump depth", "24")
  mark(second, "Natural", 48)
  expect becomes_true(2s, () => pins(first) == [7, 5, 6])
  first.press("enter")
  expect becomes_true(2s, () => given(second) == ["20.00", "3"])
  expect given(first) == ["20.00", "3"] and pins(second) == [7, 5, 6] and second.is_disabled("Undo")
  expect first.value("Pump depth") == "24.00" and second.value("Pump depth") == "24.00"
}
