import json
import test_tabs { BrowserTab, becomes_true, css, open_tab, role }
import ./eyes { pins }
import ./hands {
  delete_hole, drill_hole, give_depth, mark, open_stored, pick_hole, rename_hole, sweep,
}

with test_tabs

// Where the open hole is saved.
fn open_file(tab: BrowserTab) -> Text {
  id = json.decode<Text>(tab.stored(:local, "last-opened") else panic("no hole has been saved"))
  "boreholes/{id}"
}

test "marks are still there after a reload" {
  tab = open_tab("/")
  mark(tab, "Natural", 48)
  tab.reload()
  expect pins(tab) == [7, 5, 6] and tab.texts(css(".loss-tag")) == ["23 cm"]
}

test "a new hole starts afresh, with no tray, tool or undo from the last" {
  tab = open_tab("/")
  tab.click("Tray 3")
  mark(tab, "Granite", 1350)
  drill_hole(tab, "Market")
  expect tab.texts(css("[role=tab]")) == ["Tray 1", "Tray 2"]
  expect tab.texts(css("[role=tab][aria-selected=true]")) == ["Tray 1"]
  expect tab.attribute("Block", "aria-pressed") == "true" and tab.is_visible("Basalt")
  expect tab.is_disabled("Undo") and tab.is_visible("No depths yet")

  tab.reload()
  expect tab.texts("Boreholes") == ["Market"]
  pick_hole(tab, "Example: school borehole")
  expect pins(tab) == [6, 5, 7]
}

test "a hole needs a name and a sensible number of trays" {
  tab = open_tab("/")
  tab.click("New hole")
  tab.type(css("[type=number]"), "7")
  tab.click("Drill it")
  tab.type("Name", " ")
  expect tab.is_disabled("Drill it")
  tab.click("Cancel")
  expect tab.texts("Boreholes") == ["Example: school borehole"]
}

test "a hole can be renamed, and is deleted only once that's confirmed" {
  tab = open_tab("/")
  drill_hole(tab, "Market")
  rename_hole(tab, "Clinic")
  for target in ["Boreholes", "Delete…", "Cancel"] { tab.click(target) }
  expect tab.texts("Boreholes") == ["Clinic"] and tab.texts(css("#chart > text")) == ["Clinic"]
  delete_hole(tab)
  tab.click("Boreholes")
  expect tab.texts(role(:menuitemradio)) == ["Example: school borehole"]
}

test "renaming a hole keeps its marks" {
  tab = open_tab("/")
  mark(tab, "Natural", 48)
  rename_hole(tab, "Clinic")
  tab.reload()
  expect tab.texts("Boreholes") == ["Clinic"] and pins(tab) == [7, 5, 6]
}

test "a reload stays on the hole that took a deleted one's place, even once it's renamed" {
  tab = open_tab("/")
  for name in ["Clinic", "Market"] { drill_hole(tab, name) }
  delete_hole(tab)
  expect tab.texts("Boreholes") == ["Clinic"]
  rename_hole(tab, "Well A")
  tab.reload()
  expect tab.texts("Boreholes") == ["Well A"]
}

// The ways that a hole comes to be open.
type Arrival = drilled | picked | after_deleting | after_damage

test "however a hole came to be open, and wherever its name sorts, a reload opens it again" {
  set_time_limit(120s)
  tab = open_tab("/")
  for name in ["Clinic", "Market"] { drill_hole(tab, name) }
  match each(Arrival.drilled, :picked, :after_deleting, :after_damage) {
    :drilled => {}
    :picked => pick_hole(tab, "Clinic")
    :after_deleting => delete_hole(tab)
    :after_damage => {
      tab.store_file(open_file(tab), "damaged".bytes)
      tab.reload()
    }
  }

  for name in ["Well Z", "Abbey"] {
    rename_hole(tab, name)
    tab.reload()
    expect tab.texts("Boreholes") == [name]
  }
}

test "the example stays beside a first hole, and a deleted hole's undo can't overwrite it" {
  tab = open_tab("/")
  drill_hole(tab, "Market")
  mark(tab, "Basalt", 10)
  expect not tab.is_disabled("Undo")
  tab.click("Boreholes")
  expect tab.texts(role(:menuitemradio)) == ["Example: school borehole", "Market"]
  tab.press("escape")
  delete_hole(tab)
  expect tab.is_disabled("Undo") and pins(tab) == [6, 5, 7]
}

test "deleting the last hole brings back the example, as it first was" {
  tab = open_tab("/")
  mark(tab, "Natural", 48)
  delete_hole(tab)
  expect pins(tab) == [6, 5, 7] and tab.is_disabled("Undo")
}

test "a question about a block goes if another tab deletes its hole" {
  first = open_tab("/")
  drill_hole(first, "Market")
  mark(first, "Block", 3)
  expect first.is_visible("Depth block")
  second = open_tab("/")
  delete_hole(second)
  expect becomes_true(2s, () => not first.is_visible("Depth block"))
}

test "two tabs build on each other's marks, and neither can undo the other's" {
  (first, second) = (open_tab("/"), open_tab("/"))
  mark(first, "Natural", 48)
  expect becomes_true(2s, () => pins(second) == [7, 5, 6])
  mark(first, "Block", 3)
  mark(second, "Stained", 92)
  expect becomes_true(2s, () => first.count(css("[aria-label=Undo]:disabled")) == 1)
  first.type("Depth in meters", "28.90")
  first.click("Save")
  expect becomes_true(2s, () => second.texts(css(".depth-tag")) == ["28.90 m", "31.50 m"])
  expect pins(first) == [7, 6, 5] and pins(second) == [7, 6, 5]
}

test "a tab stays on its hole when another tab drills a new one" {
  (first, second) = (open_tab("/"), open_tab("/"))
  mark(first, "Natural", 48)
  drill_hole(second, "Clinic")
  first.click("Boreholes")
  expect becomes_true(2s, () => first.count(role(:menuitemradio)) == 2)
  expect first.texts(css(".borehole")) == ["Example: school borehole"]
}

test "a tab stays on the untouched example when another tab drills a new hole" {
  (first, second) = (open_tab("/"), open_tab("/"))
  drill_hole(second, "Clinic")
  first.click("Boreholes")
  expect becomes_true(2s, () => first.count(role(:menuitemradio)) == 2)
  expect first.texts(css(".borehole")) == ["Example: school borehole"]
}

test "what's being typed in one tab outlasts a save in another, even the first save of all" {
  set_time_limit(120s)
  (first, second) = (open_tab("/"), open_tab("/"))
  is_renaming = each(true, false)
  if is_renaming {
    for target in ["Boreholes", "Rename…"] { first.click(target) }
  } else {
    mark(first, "Block", 3)
  }

  first.type(css("dialog input"), "28.90")
  mark(second, "Natural", 48)
  expect becomes_true(2s, () => pins(first) == [7, 5, 6])
  first.press("enter")
  shown = if is_renaming { first.texts("Boreholes") } else { first.texts(css(".depth-tag")) }
  expect shown[0].starts_with("28.90") and pins(first) == [7, 5, 6]
}

test "a question about a loss goes if another tab takes away its run" {
  (first, second) = (open_tab("/"), open_tab("/"))
  mark(first, "Loss", 306)
  expect first.is_visible("Missing core")
  for at in [3, 260] { mark(second, "Erase", at) }
  expect becomes_true(2s, () => not first.is_visible("Missing core"))
}

test "a saved hole that breaks the rules is left alone, and isn't shown" {
  tab = open_tab("/")
  tab.store_file("boreholes/1", saved_hole(bottom: 101).bytes)
  expect becomes_true(2s, () => tab.is_visible("1 saved hole couldn't be read by this page."))
  tab.store_file("boreholes/1", saved_hole(bottom: 102).bytes)
  expect becomes_true(2s, () => tab.texts("Boreholes") == ["Tiny"])
}

// Working out this hole's run a centimeter at a time would hang the page, at every visit.
test "a saved block that's far beyond the core doesn't stop the page from opening" {
  saved = saved_hole(bottom: 102).replace("[9,102]", "[9000000000000,102]")
  tab = open_stored(saved)
  expect tab.is_visible("1 saved hole couldn't be read by this page.")
  mark(tab, "Natural", 48)
  expect pins(tab) == [7, 5, 6] and tab.stored_file("boreholes/1")?.text() == saved
}

test "marks on a fresh example aren't saved over an earlier one that can't be read" {
  tab = open_tab("/")
  mark(tab, "Natural", 48)
  expect becomes_true(2s, () => tab.stored_file("boreholes/example") is not none)
  tab.store_file("boreholes/example", "damaged".bytes)
  tab.reload()
  mark(tab, "Stained", 92)
  tab.reload()
  expect pins(tab) == [6, 6, 6] and tab.stored_file("boreholes/example")?.text() == "damaged"
}

test "nor are they saved over the example that took its place, if that can't be read either" {
  set_time_limit(120s)
  tab = open_tab("/")
  tab.store_file("boreholes/example", "damaged".bytes)
  tab.reload()
  mark(tab, "Natural", 48)
  file = open_file(tab)
  expect becomes_true(2s, () => tab.stored_file(file) is not none)
  tab.store_file(file, "damaged".bytes)
  expect becomes_true(2s, () => pins(tab) == [6, 5, 7])
  mark(tab, "Stained", 92)
  tab.reload()
  expect pins(tab) == [6, 6, 6] and tab.stored_file(file)?.text() == "damaged"
}

test "an answer leaves a hole alone if it became unreadable while the question was open" {
  tab = open_tab("/")
  mark(tab, "Natural", 48)
  (item, answer) = each(("Rename…", "Rename"), ("Delete…", "Delete"))
  for target in ["Boreholes", item] { tab.click(target) }
  tab.store_file("boreholes/example", "from a newer page".bytes)
  expect becomes_true(2s, () => tab.is_visible("1 saved hole couldn't be read by this page."))
  tab.click(answer)
  tab.reload()
  expect tab.stored_file("boreholes/example")?.text() == "from a newer page"
}

// It has 2 cm of core, in a run from 100 cm to `bottom`.
fn saved_hole(bottom: Int) -> Text {
  block = "null,null,null,null,null,null,null"
  marks = `"blocks":[[0,100],[9,BOTTOM]],"rocks":[BLOCK,null,null,BLOCK],"breaks":[],"losses":[]`
  core = `"rocks":[BLOCK,"shale","shale",BLOCK],"breaks":[],"gaps":[],`
    + `"blocks":[{"at":0,"depth":100},{"at":9,"depth":102}]`
  hole = "\{{marks},\"core\":\{{core}}}".replace("BLOCK", block).replace("BOTTOM", "{bottom}")
  `{"name":"Tiny","ground":"basin","hole":HOLE}`.replace("HOLE", hole)
}

test "the largest hole can be logged down to the greatest depth" {
  set_time_limit(120s)
  tab = open_tab("/")
  tab.click("New hole")
  tab.type(css("[type=number]"), "6")
  tab.click("Drill it")
  give_depth(tab, 3, "0")

  tab.click("Tray 6")
  tab.focus(css("#tray"))
  for _ in 0..8 { tab.press("right") }
  tab.press("enter")
  tab.type("Depth in meters", "300")
  tab.click("Save")
  sweep(tab, "Natural", 0, 499)
  sweep(tab, "Shale", 0, 499)
  expect tab.has_text(css(".summary"), "0.00–300.00 m · 9% recovered")
}
