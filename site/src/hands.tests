// What a person does to the page, for its tests.
//
// The example hole has its blocks at these positions, and it's logged as far as 39.50 m.
//   0: 29.00 m, 257: 31.50, 500: 34.00, 757: 36.50, 1064: 39.50, 1271: 41.50, 1468: 43.40
import json
import test_tabs { BrowserTab, TestFile, css, open_blank_tab, open_tab, role }
import ./logbook { Borehole }
import ./rules/hole { Hole }
import ./rules/rocks { Ground }
import ./rules/samples { finished_example }

// Opens the page with this JSON already in the browser, as its one saved hole.
pub fn open_stored(saved: Str) -> BrowserTab {
  tab = open_tab("/")
  tab.store_file("boreholes/1", saved.bytes)
  tab.reload()
  tab
}

// Opens the page on a hole that's already saved, which is called Clinic.
pub fn open_saved(take hole: Hole, ground: Ground = :basement) -> BrowserTab {
  open_stored(json.encode(Borehole { name: "Clinic", ground, hole }))
}

pub fn open_finished(water_level: Str) -> BrowserTab {
  tab = open_saved(finished_example())
  give(tab, "Water level", water_level)
  tab
}

pub fn open_with_pump(depth: Str) -> BrowserTab {
  tab = open_finished("20")
  give(tab, "Pump depth", depth)
  tab
}

pub fn open_phone() -> BrowserTab {
  tab = open_blank_tab()
  tab.add_touch_screen()
  tab.resize(390, 800)
  tab.visit("/")
  tab
}

// Where the middle of a centimeter is in the drawing of its tray.
pub fn spot(at: Int) -> (F64, F64) { (F64(65 + at % 100 * 10), F64(75 + at % 500 / 100 * 104)) }

pub fn point(tab: BrowserTab, at: Int) {
  (x, y) = spot(at)
  tab.point_at(css("#tray"), x, y)
}

// Presses at one position and moves to another, without letting go.
pub fn hold(tab: BrowserTab, from: Int, to: Int) {
  point(tab, from)
  tab.pointer_down()
  point(tab, to)
}

pub fn sweep(tab: BrowserTab, tool: Str, from: Int, to: Int) {
  tab.click(tool)
  hold(tab, from, to)
  tab.pointer_up()
}

pub fn mark(tab: BrowserTab, tool: Str, at: Int) { sweep(tab, tool, at, at) }

pub fn give_depth(tab: BrowserTab, at: Int, depth: Str) {
  mark(tab, "Block", at)
  tab.type("Depth in meters", depth)
  tab.click("Save")
}

pub fn tap(tab: BrowserTab, at: Int) {
  (x, y) = spot(at)
  tab.finger_down(css("#tray"), x, y)
  tab.finger_up()
}

pub const well_picture = "The well as a picture (SVG)"

pub fn exported(tab: BrowserTab, item: Str) -> TestFile {
  tab.click("Export")
  tab.click(item)
  tab.downloads().last() else panic("nothing was downloaded")
}

// Types in one of the well's fields.
pub fn give(tab: BrowserTab, field: Str, typed: Str) {
  tab.type(field, typed)
  tab.press_in(field, "enter")
}

pub fn drill_hole(tab: BrowserTab, name: Str) {
  tab.click("New hole")
  tab.type("Name", name)
  tab.type(css("dialog select"), "Volcanic highland")
  tab.click("Drill it")
}

pub fn rename_hole(tab: BrowserTab, name: Str) {
  for target in ["Boreholes", "Rename…"] { tab.click(target) }
  tab.type("Name", name)
  tab.click("Rename")
}

pub fn delete_hole(tab: BrowserTab) {
  for target in ["Boreholes", "Delete…", "Delete"] { tab.click(target) }
}

pub fn pick_hole(tab: BrowserTab, name: Str) {
  for target in ["Boreholes", role(:menuitemradio, name)] { tab.click(target) }
}
