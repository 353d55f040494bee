import test_tabs { css, open_tab }
import ./eyes { pins }
import ./hands { hold, point }

with test_tabs

test "the arrows go from break to break and on into the next tray, and Enter marks" {
  tab = open_tab("/")
  tab.focus(css("#tray"))
  for key in ["s", "right", "right", "right", "enter"] { tab.press(key) }
  expect pins(tab) == [6, 6, 6]
  for key in ["b", "right", "right", "enter"] { tab.press(key) }
  expect tab.value("Depth in meters") == "34.00"
}

test "Shift and the arrows drag, and a key changes the tool" {
  tab = open_tab("/")
  tab.focus(css("#tray"))
  for key in ["1", "right", "shift+down", "enter"] { tab.press(key) }
  expect tab.texts(css(".ribbon text"))[..2] == ["Granite", "Gneiss"]
}

test "each key picks up its own tool" {
  tab = open_tab("/")
  tab.focus(css("#tray"))
  tools = [
    ("b", "Block"), ("1", "Granite"), ("4", "Quartzite"), ("n", "Natural"), ("s", "Stained"),
    ("d", "Drill"), ("l", "Loss"), ("e", "Erase"),
  ]
  for (key, tool) in tools {
    tab.press(key)
    expect tab.attribute(tool, "aria-pressed") == "true"
  }
}

test "a drag by the keys is dropped when the mouse takes over" {
  tab = open_tab("/")
  tab.focus(css("#tray"))
  for key in ["right", "shift+down"] { tab.press(key) }
  point(tab, 450)
  tab.pointer_down()
  tab.pointer_up()
  expect pins(tab) == [7, 5, 6]
}

test "changing tools in the middle of a drag drops it" {
  tab = open_tab("/")
  hold(tab, 10, 490)
  tab.press("e")
  tab.pointer_up()
  expect pins(tab) == [6, 5, 7] and tab.is_disabled("Undo")
}

test "the guide lists the keys" {
  tab = open_tab("/")
  tab.click("Guide")
  expect tab.has_text(css("dl.shortcuts"), "Quartzite")
  tab.click("Close")
  expect tab.count(css("dl.shortcuts")) == 0
}
