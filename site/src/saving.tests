// What's saved: after a reload, in two tabs at once, from an older page, and when it can't be read.
import json
import test_tabs { BrowserTab, becomes_true, css, open_tab, role }
import ./eyes { given, has_pump_at, no_level, notes, pins }
import ./hands { delete_hole, drill_hole, give, mark, open_stored, pick_hole, rename_hole }
import ./rules/samples { finished_example }

with test_tabs

// Where the open hole is saved.
fn open_file(tab: BrowserTab) -> Text {
  id = json.decode<Text>(tab.stored(:local, "last-opened") else panic("no hole has been saved"))
  "boreholes/{id}"
}

test "marks are still there after a reload" {
  tab = open_tab("/")
  mark(tab, "Natural", 48)
  tab.reload()
  expect pins(tab) == [7, 5, 6] and tab.texts(css(".loss-tag")) == ["23 cm"]
}

test "a reload stays on the hole that took a deleted one's place, even once it's renamed" {
  tab = open_tab("/")
  for name in ["Clinic", "Market"] { drill_hole(tab, name) }
  delete_hole(tab)
  expect tab.texts("Boreholes") == ["Clinic"]
  rename_hole(tab, "Well A")
  tab.reload()
  expect tab.texts("Boreholes") == ["Well A"]
}

// The ways that a hole comes to be open.
type Arrival = drilled | picked | after_deleting | after_damage

test "however a hole came to be open, and wherever its name sorts, a reload opens it again" {
  set_time_limit(120s)
  tab = open_tab("/")
  for name in ["Clinic", "Market"] { drill_hole(tab, name) }
  match each(Arrival.drilled, :picked, :after_deleting, :after_damage) {
    :drilled => {}
    :picked => pick_hole(tab, "Clinic")
    :after_deleting => delete_hole(tab)
    :after_damage => {
      tab.store_file(open_file(tab), "damaged".bytes)
      tab.reload()
    }
  }

  for name in ["Well Z", "Abbey"] {
    rename_hole(tab, name)
    tab.reload()
    expect tab.texts("Boreholes") == [name]
  }
}

test "two tabs build on each other's marks, and neither can undo the other's" {
  (first, second) = (open_tab("/"), open_tab("/"))
  mark(first, "Natural", 48)
  expect becomes_true(2s, () => pins(second) == [7, 5, 6])
  mark(first, "Block", 3)
  mark(second, "Stained", 92)
  expect becomes_true(2s, () => first.count(css("[aria-label=Undo]:disabled")) == 1)
  first.type("Depth in meters", "28.90")
  first.click("Save")
  expect becomes_true(2s, () => second.texts(css(".depth-tag")) == ["28.90 m", "31.50 m"])
  expect pins(first) == [7, 6, 5] and pins(second) == [7, 6, 5]
}

test "two tabs build on each other's entries, and what's being typed outlasts the other's save" {
  set_time_limit(120s)
  (first, second) = (open_tab("/"), open_tab("/"))
  first.type("Water level", "20")
  give(second, "Screen on hand", "3")
  give(second, "Pump depth", "24")
  mark(second, "Natural", 48)
  expect becomes_true(2s, () => pins(first) == [7, 5, 6])
  first.press("enter")
  expect becomes_true(2s, () => given(second) == ["20.00", "3", "24.00"])
  expect given(first) == ["20.00", "3", "24.00"]
  expect pins(second) == [7, 5, 6] and second.is_disabled("Undo")
}

test "a tab stays on its hole when another tab drills a new one" {
  (first, second) = (open_tab("/"), open_tab("/"))
  mark(first, "Natural", 48)
  drill_hole(second, "Clinic")
  first.click("Boreholes")
  expect becomes_true(2s, () => first.count(role(:menuitemradio)) == 2)
  expect first.texts(css(".borehole")) == ["Example: school borehole"]
}

test "a tab stays on the untouched example when another tab drills a new hole" {
  (first, second) = (open_tab("/"), open_tab("/"))
  drill_hole(second, "Clinic")
  first.click("Boreholes")
  expect becomes_true(2s, () => first.count(role(:menuitemradio)) == 2)
  expect first.texts(css(".borehole")) == ["Example: school borehole"]
}

test "what's being typed in one tab outlasts a save in another, even the first save of all" {
  set_time_limit(120s)
  (first, second) = (open_tab("/"), open_tab("/"))
  is_renaming = each(true, false)
  if is_renaming {
    for target in ["Boreholes", "Rename…"] { first.click(target) }
  } else {
    mark(first, "Block", 3)
  }

  first.type(css("dialog input"), "28.90")
  mark(second, "Natural", 48)
  expect becomes_true(2s, () => pins(first) == [7, 5, 6])
  first.press("enter")
  shown = if is_renaming { first.texts("Boreholes") } else { first.texts(css(".depth-tag")) }
  expect shown[0].starts_with("28.90") and pins(first) == [7, 5, 6]
}

test "a question about a block goes if another tab deletes its hole" {
  first = open_tab("/")
  drill_hole(first, "Market")
  mark(first, "Block", 3)
  expect first.is_visible("Depth block")
  second = open_tab("/")
  delete_hole(second)
  expect becomes_true(2s, () => not first.is_visible("Depth block"))
}

test "a question about a loss goes if another tab takes away its run" {
  (first, second) = (open_tab("/"), open_tab("/"))
  mark(first, "Loss", 306)
  expect first.is_visible("Missing core")
  for at in [3, 260] { mark(second, "Erase", at) }
  expect becomes_true(2s, () => not first.is_visible("Missing core"))
}

fn open_old(hole: Str) -> BrowserTab {
  open_stored(`{"name":"Old","ground":"basement","hole":HOLE}`.replace("HOLE", hole))
}

test "a hole that was saved before there were designs opens with its marks, and no entries" {
  set_time_limit(120s)
  hole = json.encode(finished_example())
  expect not hole.contains("water_level") and not hole.contains("screen_on_hand")
  tab = open_old(hole)
  expect given(tab) == ["", "", ""] and notes(tab) == [no_level]
  expect pins(tab) == [6, 5, 7] and tab.is_disabled("All logged")
}

test "a hole that was saved before there were pump depths opens as it was" {
  set_time_limit(120s)
  hole = json.encode(finished_example())
    .replace(`"losses":`, `"water_level":2801,"screen_on_hand":3,"losses":`)
  expect not hole.contains("pump_depth")
  tab = open_old(hole)
  expect given(tab) == ["28.01", "3", ""] and has_pump_at(tab, "31.00")
  expect pins(tab) == [6, 5, 7] and tab.is_disabled("All logged")
}

// It has 2 cm of core, in a run from 100 cm to `bottom`.
fn saved_hole(bottom: Int) -> Text {
  block = "null,null,null,null,null,null,null"
  marks = `"blocks":[[0,100],[9,BOTTOM]],"rocks":[BLOCK,null,null,BLOCK],"breaks":[],"losses":[]`
  core = `"rocks":[BLOCK,"shale","shale",BLOCK],"breaks":[],"gaps":[],`
    + `"blocks":[{"at":0,"depth":100},{"at":9,"depth":102}]`
  hole = "\{{marks},\"core\":\{{core}}}".replace("BLOCK", block).replace("BOTTOM", "{bottom}")
  `{"name":"Tiny","ground":"basin","hole":HOLE}`.replace("HOLE", hole)
}

test "a saved hole that breaks the rules is left alone, and isn't shown" {
  tab = open_tab("/")
  tab.store_file("boreholes/1", saved_hole(bottom: 101).bytes)
  expect becomes_true(2s, () => tab.is_visible("1 saved hole couldn't be read by this page."))
  tab.store_file("boreholes/1", saved_hole(bottom: 102).bytes)
  expect becomes_true(2s, () => tab.texts("Boreholes") == ["Tiny"])
}

// Working out this hole's run a centimeter at a time would hang the page, at every visit.
test "a saved block that's far beyond the core doesn't stop the page from opening" {
  saved = saved_hole(bottom: 102).replace("[9,102]", "[9000000000000,102]")
  tab = open_stored(saved)
  expect tab.is_visible("1 saved hole couldn't be read by this page.")
  mark(tab, "Natural", 48)
  expect pins(tab) == [7, 5, 6] and tab.stored_file("boreholes/1")?.text() == saved
}

test "marks on a fresh example aren't saved over an earlier one that can't be read" {
  tab = open_tab("/")
  mark(tab, "Natural", 48)
  expect becomes_true(2s, () => tab.stored_file("boreholes/example") is not none)
  tab.store_file("boreholes/example", "damaged".bytes)
  tab.reload()
  mark(tab, "Stained", 92)
  tab.reload()
  expect pins(tab) == [6, 6, 6] and tab.stored_file("boreholes/example")?.text() == "damaged"
}

test "nor are they saved over the example that took its place, if that can't be read either" {
  set_time_limit(120s)
  tab = open_tab("/")
  tab.store_file("boreholes/example", "damaged".bytes)
  tab.reload()
  mark(tab, "Natural", 48)
  file = open_file(tab)
  expect becomes_true(2s, () => tab.stored_file(file) is not none)
  tab.store_file(file, "damaged".bytes)
  expect becomes_true(2s, () => pins(tab) == [6, 5, 7])
  mark(tab, "Stained", 92)
  tab.reload()
  expect pins(tab) == [6, 6, 6] and tab.stored_file(file)?.text() == "damaged"
}

test "an answer leaves a hole alone if it became unreadable while the question was open" {
  tab = open_tab("/")
  mark(tab, "Natural", 48)
  (item, answer) = each(("Rename…", "Rename"), ("Delete…", "Delete"))
  for target in ["Boreholes", item] { tab.click(target) }
  tab.store_file("boreholes/example", "from a newer page".bytes)
  expect becomes_true(2s, () => tab.is_visible("1 saved hole couldn't be read by this page."))
  tab.click(answer)
  tab.reload()
  expect tab.stored_file("boreholes/example")?.text() == "from a newer page"
}
