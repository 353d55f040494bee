// Giving the three entries, and having a bad one refused. Their undo is in undo.tests.
import test_tabs { css, open_tab }
import ../eyes { full_order, full_well, given, has_pump_at, notes, parts, pins }
import ../hands { drill_hole, give, mark, open_finished, open_with_pump, pick_hole }

with test_tabs

test "all three start blank, are saved with the hole, and can be cleared" {
  tab = open_tab("/")
  expect given(tab) == ["", "", ""]
  give(tab, "Water level", "20,5 m")
  give(tab, "Screen on hand", "3")
  give(tab, "Pump depth", "24")
  mark(tab, "Natural", 48)
  tab.reload()
  expect given(tab) == ["20.50", "3", "24.00"] and pins(tab) == [7, 5, 6]

  for field in ["Water level", "Screen on hand", "Pump depth"] { give(tab, field, "") }
  tab.reload()
  expect given(tab) == ["", "", ""]
}

test "a pump depth is typed like the water level, covered by undo, and saved" {
  set_time_limit(120s)
  tab = open_with_pump("24")
  give(tab, "Pump depth", "25,5")
  expect tab.value("Pump depth") == "25.50" and has_pump_at(tab, "25.50")
  tab.click("Undo")
  expect tab.value("Pump depth") == "24.00" and has_pump_at(tab, "24.00")
  tab.click("Undo")
  expect tab.value("Pump depth") == "" and has_pump_at(tab, "30.00")
  tab.click("Redo")
  tab.reload()
  expect tab.value("Pump depth") == "24.00" and has_pump_at(tab, "24.00")
}

test "what's typed but not yet taken changes no design, and isn't saved" {
  set_time_limit(120s)
  tab = open_finished("20")
  tab.type("Water level", "29.5")
  expect given(tab) == ["29.5", "", ""] and notes(tab) == [full_order]
  tab.reload()
  expect given(tab) == ["20.00", "", ""]
}

test "a bad entry is refused with a message, which goes once the field changes" {
  tab = open_tab("/")
  give(tab, "Water level", "0")
  give(tab, "Water level", "deep")
  give(tab, "Screen on hand", "2.5")
  expect given(tab) == ["0.00", "", ""]
  expect tab.texts(css(".entries [role=alert]")) == [
    "“deep” wasn't taken. Give a depth from 0 to 300 m, to the centimeter, such as 12.50.",
    "“2.5” wasn't taken. Give whole meters from 1 to 99, or leave it blank.",
  ]

  tab.click("Undo")
  give(tab, "Screen on hand", "99")
  expect given(tab) == ["", "99", ""] and tab.count(css(".entries [role=alert]")) == 0
}

test "a refused entry leaves the design as it was" {
  set_time_limit(120s)
  tab = open_finished("20")
  give(tab, "Screen on hand", "3")
  designed = parts(tab)
  for (field, entries) in [
    ("Water level", ["-1", "300.01", "deep"]),
    ("Screen on hand", ["0", "2.5", "100"]),
  ] {
    for typed in entries {
      give(tab, field, typed)
      expect tab.has_text(css(".entries [role=alert]"), "“{typed}” wasn't taken.")
      expect parts(tab) == designed and given(tab) == ["20.00", "3", ""]
    }
  }

  give(tab, "Screen on hand", "")
  expect parts(tab) == full_well and notes(tab) == [full_order]
}

test "a bad pump depth is refused with a message, and leaves the pump where it was" {
  set_time_limit(120s)
  tab = open_with_pump("24")
  for typed in ["-1", "300.01", "low"] {
    give(tab, "Pump depth", typed)
    expect tab.texts(css(".entries [role=alert]"))
      == ["“{typed}” wasn't taken. Give a depth from 0 to 300 m, to the centimeter, such as 12.50."]
    expect tab.value("Pump depth") == "24.00" and has_pump_at(tab, "24.00")
  }
}

test "a new hole has all three blank, and no refusal from the last" {
  tab = open_tab("/")
  give(tab, "Water level", "20")
  give(tab, "Screen on hand", "0")
  drill_hole(tab, "Market")
  expect given(tab) == ["", "", ""] and tab.count(css(".entries [role=alert]")) == 0
  pick_hole(tab, "Example: school borehole")
  expect given(tab) == ["20.00", "", ""]
}

test "each hole has its own pump depth" {
  set_time_limit(120s)
  tab = open_with_pump("24")
  drill_hole(tab, "Market")
  expect tab.value("Pump depth") == ""
  pick_hole(tab, "Clinic")
  expect tab.value("Pump depth") == "24.00" and has_pump_at(tab, "24.00")
}
