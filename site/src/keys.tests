// Logging by the keys. Those for undo are in undo.tests.
import test_tabs { css, open_tab }
import ./eyes { fracture_count, pins }
import ./hands { open_finished }

with test_tabs

test "the arrows go from break to break and on into the next tray, and Enter marks" {
  tab = open_tab("/")
  tab.focus(css("#tray"))
  for key in ["s", "right", "right", "right", "enter"] { tab.press(key) }
  expect pins(tab) == [6, 6, 6]
  for key in ["b", "right", "right", "enter"] { tab.press(key) }
  expect tab.value("Depth in meters") == "34.00"
}

test "Down and Up go a row at a time, but not above the first, and Space marks" {
  set_time_limit(120s)
  tab = open_finished("20")
  tab.reload()
  expect fracture_count(tab) == "27 fractures"
  tab.focus(css("#tray"))
  for key in ["s", "right", "right", "down", "up"] { tab.press(key) }
  expect tab.is_visible("Tray 1, row 1, 48 cm · Run 1")
  tab.press("up")
  expect tab.is_visible("Tray 1, row 1, 48 cm · Run 1")
  tab.press("space")
  expect tab.is_visible("29.41 m · Gneiss · Stained fracture")
  expect fracture_count(tab) == "28 fractures"
}

test "Shift and the arrows drag, and a key changes the tool" {
  tab = open_tab("/")
  tab.focus(css("#tray"))
  for key in ["1", "right", "shift+down", "enter"] { tab.press(key) }
  expect tab.texts(css(".ribbon text"))[..2] == ["Granite", "Gneiss"]
}

test "each key picks up its own tool" {
  tab = open_tab("/")
  tab.focus(css("#tray"))
  tools = [
    ("b", "Block"), ("1", "Granite"), ("4", "Quartzite"), ("n", "Natural"), ("s", "Stained"),
    ("d", "Drill"), ("l", "Loss"), ("e", "Erase"),
  ]
  for (key, tool) in tools {
    tab.press(key)
    expect tab.attribute(tool, "aria-pressed") == "true"
  }
}

test "the guide lists the keys" {
  tab = open_tab("/")
  tab.click("Guide")
  expect tab.has_text(css("dl.shortcuts"), "Quartzite")
  tab.click("Close")
  expect tab.count(css("dl.shortcuts")) == 0
}
