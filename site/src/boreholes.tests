// Drilling, renaming and deleting holes.
import test_tabs { css, open_tab, role }
import ./eyes { pins }
import ./hands { delete_hole, drill_hole, give_depth, mark, pick_hole, rename_hole, sweep }

with test_tabs

test "a new hole starts afresh, with no tray, tool or undo from the last" {
  tab = open_tab("/")
  tab.click("Tray 3")
  mark(tab, "Granite", 1350)
  drill_hole(tab, "Market")
  expect tab.texts(css("[role=tab]")) == ["Tray 1", "Tray 2"]
  expect tab.texts(css("[role=tab][aria-selected=true]")) == ["Tray 1"]
  expect tab.attribute("Block", "aria-pressed") == "true" and tab.is_visible("Basalt")
  expect tab.is_disabled("Undo") and tab.is_visible("No depths yet")

  tab.reload()
  expect tab.texts("Boreholes") == ["Market"]
  pick_hole(tab, "Example: school borehole")
  expect pins(tab) == [6, 5, 7]
}

test "a hole needs a name and a sensible number of trays" {
  tab = open_tab("/")
  tab.click("New hole")
  tab.type(css("[type=number]"), "7")
  tab.click("Drill it")
  tab.type("Name", " ")
  expect tab.is_disabled("Drill it")
  tab.click("Cancel")
  expect tab.texts("Boreholes") == ["Example: school borehole"]
}

test "a hole can be renamed, and is deleted only once that's confirmed" {
  tab = open_tab("/")
  drill_hole(tab, "Market")
  rename_hole(tab, "Clinic")
  for target in ["Boreholes", "Delete…", "Cancel"] { tab.click(target) }
  expect tab.texts("Boreholes") == ["Clinic"] and tab.texts(css("#chart > text")) == ["Clinic"]
  delete_hole(tab)
  tab.click("Boreholes")
  expect tab.texts(role(:menuitemradio)) == ["Example: school borehole"]
}

test "renaming a hole keeps its marks" {
  tab = open_tab("/")
  mark(tab, "Natural", 48)
  rename_hole(tab, "Clinic")
  tab.reload()
  expect tab.texts("Boreholes") == ["Clinic"] and pins(tab) == [7, 5, 6]
}

test "the example stays beside a first hole, and a deleted hole's undo can't overwrite it" {
  tab = open_tab("/")
  drill_hole(tab, "Market")
  mark(tab, "Basalt", 10)
  expect not tab.is_disabled("Undo")
  tab.click("Boreholes")
  expect tab.texts(role(:menuitemradio)) == ["Example: school borehole", "Market"]
  tab.press("escape")
  delete_hole(tab)
  expect tab.is_disabled("Undo") and pins(tab) == [6, 5, 7]
}

test "deleting the last hole brings back the example, as it first was" {
  tab = open_tab("/")
  mark(tab, "Natural", 48)
  delete_hole(tab)
  expect pins(tab) == [6, 5, 7] and tab.is_disabled("Undo")
}

test "the largest hole can be logged down to the greatest depth" {
  set_time_limit(120s)
  tab = open_tab("/")
  tab.click("New hole")
  tab.type(css("[type=number]"), "6")
  tab.click("Drill it")
  give_depth(tab, 3, "0")

  tab.click("Tray 6")
  tab.focus(css("#tray"))
  for _ in 0..8 { tab.press("right") }
  tab.press("enter")
  tab.type("Depth in meters", "300")
  tab.click("Save")
  sweep(tab, "Natural", 0, 499)
  sweep(tab, "Shale", 0, 499)
  expect tab.has_text(css(".summary"), "0.00–300.00 m · 9% recovered")
}
