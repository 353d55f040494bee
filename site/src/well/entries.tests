import test_tabs { css, open_tab }
import ../eyes { given, pins }
import ../hands { drill_hole, give, mark, pick_hole }

with test_tabs

test "all three start blank, are saved with the hole, and can be cleared" {
  tab = open_tab("/")
  expect given(tab) == ["", "", ""]
  give(tab, "Water level", "20,5 m")
  give(tab, "Screen on hand", "3")
  give(tab, "Pump depth", "24")
  mark(tab, "Natural", 48)
  tab.reload()
  expect given(tab) == ["20.50", "3", "24.00"] and pins(tab) == [7, 5, 6]

  for field in ["Water level", "Screen on hand", "Pump depth"] { give(tab, field, "") }
  tab.reload()
  expect given(tab) == ["", "", ""]
}

test "a bad entry is refused with a message, which goes once the field changes" {
  tab = open_tab("/")
  give(tab, "Water level", "0")
  give(tab, "Water level", "deep")
  give(tab, "Screen on hand", "2.5")
  expect given(tab) == ["0.00", "", ""]
  expect tab.texts(css(".entries [role=alert]")) == [
    "“deep” wasn't taken. Give a depth from 0 to 300 m, to the centimeter, such as 12.50.",
    "“2.5” wasn't taken. Give whole meters from 1 to 99, or leave it blank.",
  ]

  tab.click("Undo")
  give(tab, "Screen on hand", "99")
  expect given(tab) == ["", "99", ""] and tab.count(css(".entries [role=alert]")) == 0
}

test "a new hole has all three blank, and no refusal from the last" {
  tab = open_tab("/")
  give(tab, "Water level", "20")
  give(tab, "Screen on hand", "0")
  drill_hole(tab, "Market")
  expect given(tab) == ["", "", ""] and tab.count(css(".entries [role=alert]")) == 0
  pick_hole(tab, "Example: school borehole")
  expect given(tab) == ["20.00", "", ""]
}
