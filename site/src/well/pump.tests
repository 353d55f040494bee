// Where the pump goes, and the warning about a pump depth that isn't safe.
import test_tabs { css, open_tab }
import ../eyes { full_order, has_pump_at, no_well, notes, parts, uncovered }
import ../hands {
  exported, give, give_depth, mark, open_finished, open_with_pump, sweep, well_picture,
}

with test_tabs

const field = "Pump depth"

test "a pump depth moves the pump on the page, in both files and in print, and nothing else" {
  set_time_limit(120s)
  tab = open_finished("20")
  expect tab.value(field) == "" and has_pump_at(tab, "30.00")
  expect tab.is_visible("Where you'd like it, or blank for 1 m above the first screen.")
  rows = exported(tab, "Well (CSV)").text().lines().map(it => Text(it))

  give(tab, field, "24")
  expect has_pump_at(tab, "24.00") and notes(tab) == [full_order]
  sheet = exported(tab, "Well (CSV)")
  expect sheet.name == "Clinic well.csv"
  expect sheet.text().lines().join("\n") == "{rows[..rows.size - 1].join("\n")}\n24.00,24.00,Pump"
  picture = exported(tab, well_picture).text()
  expect picture.contains(" 24.00 m") and not picture.contains(" 30.00 m")

  tab.set_printing(true)
  expect has_pump_at(tab, "24.00")
  expect tab.texts(css(".well-design p")) == [
    "Water level: 20.00 m. Screen on hand: no limit. Pump depth asked for: 24.00 m.",
    full_order,
  ]
}

test "the pump stays where it was put as the other entries change, until its own is cleared" {
  set_time_limit(120s)
  tab = open_with_pump("27.25")
  give(tab, "Screen on hand", "1")
  expect parts(tab) == [
    "Plain casing 0.00–32.00 m", "Screen 32.00–33.00 m", "Sump 33.00–34.00 m",
    "Cement 0.00–6.00 m", "Backfill 6.00–29.00 m", "Clay 29.00–30.00 m", "Gravel 30.00–43.40 m",
    "Pump 27.25 m",
  ]
  give(tab, "Water level", "12")
  expect has_pump_at(tab, "27.25")
  give(tab, field, "")
  expect tab.value(field) == "" and has_pump_at(tab, "31.00")
}

test "a pump depth can come before the design, and lasts as she goes on logging" {
  set_time_limit(120s)
  tab = open_tab("/")
  give(tab, field, "18")
  expect tab.value(field) == "18.00" and tab.count(css(".entries [role=alert]")) == 0
  expect notes(tab) == ["A design needs a water level. Give one above."]
  give(tab, "Water level", "10")
  expect has_pump_at(tab, "18.00")
  expect notes(tab) == [uncovered, "Order 4 m of screen and 35 m of plain casing."]

  tab.click("Tray 3")
  for (at, depth) in [(1273, "41.5"), (1470, "43.4")] { give_depth(tab, at, depth) }
  for (tool, from, to) in [
    ("Gneiss", 1071, 1467), ("Dolerite", 1118, 1280), ("Granite", 1281, 1420),
    ("Stained", 1110, 1144), ("Natural", 1146, 1195), ("Drill", 1205, 1467),
  ] {
    sweep(tab, tool, from, to)
  }

  expect tab.is_disabled("All logged")
  expect has_pump_at(tab, "18.00") and notes(tab) == [full_order]
}

fn unsafe_warning(wish: Str, used: Str, room: Str) -> Text {
  "The pump can't go at {wish} m, so it's at {used} m. "
    + "To be 2 m under water and above every screen, it needs a depth from {room} m."
}

test "a depth that isn't safe is kept but not used, and the warning gives those that would do" {
  set_time_limit(120s)
  tab = open_finished("20")
  for depth in ["22.00", "30.00", "30.99"] {
    give(tab, field, depth)
    expect has_pump_at(tab, depth) and notes(tab) == [full_order]
  }

  for depth in ["0.00", "21.99", "31.00", "34.50", "300.00"] {
    give(tab, field, depth)
    expect tab.value(field) == depth and has_pump_at(tab, "30.00")
    expect notes(tab) == [unsafe_warning(depth, "30.00", "22.00 to 30.99"), full_order]
  }

  sheet = exported(tab, "Well (CSV)")
  expect sheet.name == "Clinic well.csv" and sheet.text().lines().last() == "30.00,30.00,Pump"
  tab.set_printing(true)
  expect notes(tab) == [unsafe_warning("300.00", "30.00", "22.00 to 30.99"), full_order]
}

test "a lower water level moves the pump for only as long as it would run dry" {
  set_time_limit(120s)
  tab = open_with_pump("24")
  give(tab, "Water level", "22.01")
  expect has_pump_at(tab, "30.00")
  expect notes(tab) == [unsafe_warning("24.00", "30.00", "24.01 to 30.99"), full_order]
  give(tab, "Water level", "37.01")
  expect notes(tab) == [no_well, "Left out: 6 m too shallow."]
  tab.reload()
  give(tab, "Water level", "22")
  expect has_pump_at(tab, "24.00") and notes(tab) == [full_order]
}

test "a mark moves the pump for only as long as it puts a screen there" {
  set_time_limit(120s)
  tab = open_with_pump("24")

  // These stretch the loss up to 5.80 m, so the screen begins as high as the water allows.
  give_depth(tab, 3, "2.9")
  mark(tab, "Erase", 260)
  expect parts(tab)[1] == "Screen 23.00–33.00 m"
  expect tab.value(field) == "24.00" and has_pump_at(tab, "22.00")
  expect notes(tab)[1] == unsafe_warning("24.00", "22.00", "22.00 to 22.99")
  give_depth(tab, 260, "31.5")
  expect has_pump_at(tab, "24.00") and notes(tab) == ["Draft: 1 misread block.", full_order]
}
