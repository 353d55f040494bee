// Next to log, and Check my marks.
import test_tabs { BrowserTab, css, open_tab }
import ./hands { give_depth, mark, open_finished, sweep }

with test_tabs

test "the example can be finished by following the page's lead" {
  set_time_limit(120s)
  tab = open_tab("/")
  expect tab.texts(css(".left")) == ["2 left", "3.90 m left", "13 left", "Done"]
  for at in [1273, 1470] {
    tab.click("Next to log")
    expect tab.attribute("Block", "aria-pressed") == "true"
    mark(tab, "Block", at)
    tab.click("Save")
  }

  expect tab.texts(css(".caution")) == List.filled(2, "Draft: 13 unjudged breaks.")
  sweep(tab, "Gneiss", 1071, 1467)
  sweep(tab, "Dolerite", 1118, 1280)
  sweep(tab, "Granite", 1281, 1420)
  tab.click("Next to log")
  expect tab.is_visible("39.98 m · Dolerite · Break, not judged yet")

  sweep(tab, "Stained", 1110, 1144)
  sweep(tab, "Natural", 1146, 1195)
  sweep(tab, "Drill", 1205, 1467)
  expect tab.texts(css(".left")) == ["Done", "Done", "Done", "Done"]
  expect tab.is_disabled("All logged") and tab.count(css(".caution")) == 0
  expect tab.texts(css(".zone strong")) == ["32.13–32.66 m", "39.98–40.27 m", "36.81–37.16 m"]
  tab.click("Check my marks")
  expect tab.is_visible("The whole hole is logged, and every mark agrees with the core.")
}

// Presses Next to log, and gives the place in the lens and the tool that's then in hand.
fn next_to_log(tab: BrowserTab) -> List<Text> {
  tab.click("Next to log")
  tools = ["Block", "Granite", "Gneiss", "Dolerite", "Natural", "Stained", "Drill", "Loss", "Erase"]
  in_hand = tools.filter(tool => tab.attribute(tool, "aria-pressed") == "true")
  tab.texts(css(".reading small")) + in_hand.map(tool => Text(tool))
}

test "Next to log takes rock, then breaks, then gaps, and keeps a tool of the right kind" {
  set_time_limit(120s)
  tab = open_finished("20")
  for at in [20, 48, 306] { mark(tab, "Erase", at) }
  tab.click("Tray 3")
  expect next_to_log(tab) == ["Tray 1, row 1, 27 cm · Run 1", "Granite"]
  tab.click("Dolerite")
  expect next_to_log(tab) == ["Tray 1, row 1, 27 cm · Run 1", "Dolerite"]

  mark(tab, "Gneiss", 27)
  expect next_to_log(tab) == ["Tray 1, row 1, 48 cm · Run 1", "Natural"]
  tab.click("Drill")
  expect next_to_log(tab) == ["Tray 1, row 1, 48 cm · Run 1", "Drill"]

  mark(tab, "Drill", 48)
  expect next_to_log(tab) == ["Tray 1, row 4, 7 cm · Run 2", "Loss"]
  mark(tab, "Loss", 307)
  expect tab.is_disabled("All logged")
}

test "the check finds each kind of mistake, and leads to it" {
  tab = open_tab("/")
  give_depth(tab, 3, "28")
  mark(tab, "Natural", 48)
  mark(tab, "Granite", 150)
  mark(tab, "Loss", 420)

  // This puts a boundary just 3 cm out, which is near enough.
  sweep(tab, "Gneiss", 120, 138)
  tab.click("Tray 2")
  tab.click("Check my marks")
  expect tab.texts(css(".mistake span")) == [
    "This block says 29.00 m",
    "This is a drill break",
    "This is dolerite",
    "No core is missing here",
  ]
  tab.click(css(".mistake:nth-of-type(2)"))
  expect tab.is_visible("Tray 1, row 1, 48 cm · Run 1") and tab.count(css(".spotlight")) == 1
}

test "the check finds a gap that was given the wrong length" {
  tab = open_tab("/")
  mark(tab, "Loss", 306)
  tab.type("Length in centimeters", "2")
  tab.click("Save")
  tab.click("Check my marks")
  expect tab.texts(css(".mistake span")) == ["About 23 cm is missing here, not 2"]
}

test "the check finds a sliver of the wrong rock in the middle of a layer" {
  tab = open_tab("/")
  sweep(tab, "Granite", 20, 22)
  tab.click("Check my marks")
  expect tab.texts(css(".mistake span")) == ["This is gneiss"]
}
