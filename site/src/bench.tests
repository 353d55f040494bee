// What each tool marks, and what the page says when there's nothing to mark.
import test_tabs { css, open_tab }
import ./eyes { pins }
import ./hands { mark, sweep }

with test_tabs

test "a click changes one break's cause, and a drag changes all that it crosses" {
  tab = open_tab("/")
  expect pins(tab) == [6, 5, 7]
  mark(tab, "Natural", 48)
  expect pins(tab) == [7, 5, 6]
  sweep(tab, "Drill", 370, 330)
  expect pins(tab) == [6, 1, 11]
  mark(tab, "Erase", 48)
  expect pins(tab) == [5, 1, 11]
}

test "a gap's fracture can be clicked on its upper face, and a drag across the gap erases its loss" {
  tab = open_tab("/")
  mark(tab, "Natural", 303)
  expect pins(tab) == [7, 4, 7] and tab.texts(css(".loss-tag")) == ["23 cm"]
  sweep(tab, "Erase", 304, 309)
  expect tab.count(css(".loss-tag")) == 0
}

test "the end of a row can't be marked as a fracture, and the page says why" {
  tab = open_tab("/")
  mark(tab, "Natural", 99)
  expect pins(tab) == [6, 5, 7]
  expect tab.is_visible(
    "The core was broken here to fit the row, so it never counts as a fracture."
  )
}

test "a rock's name runs on from row to row, in place of those that were there" {
  tab = open_tab("/")
  sweep(tab, "Quartzite", 50, 220)
  expect tab.texts(css(".ribbon text"))[..5]
    == ["Gneiss", "Quartzite", "Quartzite", "Quartzite", "Dolerite"]
}

test "a click with nothing to mark says why, and changes nothing" {
  set_time_limit(120s)
  tab = open_tab("/")
  clicks: List<(Text, Int, Text)> = [
    (
      "Natural",
      7,
      "The drill snapped the core here between runs, so it never counts as a fracture.",
    ),
    ("Natural", 20, "There's no break there. Click where two pieces meet."),
    ("Loss", 20, "Core can only be missing between two pieces. Click a gap or a break."),
    ("Granite", 3, "There's no rock there."),
    ("Erase", 499, "There's no mark there."),
  ]
  for (tool, at, message) in clicks {
    mark(tab, tool, at)
    expect tab.is_visible(message) and tab.is_disabled("Undo")
  }

  tab.click("Check my marks")
  expect tab.is_visible("Every mark so far agrees with the core, and there's more to log.")
}
