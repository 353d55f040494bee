// The example in README.md, step by step. Change the two together.
import test_tabs { css, open_tab, role }
import ./hands { give, mark, sweep }

with test_tabs

fn in_tray_3(row: Int, centimeter: Int) -> Int { 1000 + 100 * (row - 1) + centimeter }

test "the README's example goes from a first visit to a finished log and an order" {
  set_time_limit(120s)
  tab = open_tab("/")
  tab.click("Tray 3")
  for (at, written) in [(in_tray_3(3, 73), "41.50"), (in_tray_3(5, 70), "43.40")] {
    mark(tab, "Block", at)
    expect tab.value("Depth in meters") == written
    tab.click("Save")
  }

  expect tab.texts(css(".findings .caution")) == ["Draft: 13 unjudged breaks."]

  sweep(tab, "Gneiss", in_tray_3(1, 71), in_tray_3(5, 67))
  sweep(tab, "Dolerite", in_tray_3(2, 18), in_tray_3(3, 80))
  sweep(tab, "Granite", in_tray_3(3, 81), in_tray_3(5, 20))

  sweep(tab, "Stained", in_tray_3(2, 10), in_tray_3(2, 44))
  sweep(tab, "Natural", in_tray_3(2, 46), in_tray_3(2, 95))
  sweep(tab, "Drill", in_tray_3(3, 5), in_tray_3(5, 67))

  expect tab.is_visible("All logged")
  expect tab.texts(css(".summary")) == ["29.00–43.40 m · 98% recovered · RQD 90% · 27 fractures"]
  tab.click("Check my marks")
  expect tab.is_visible("The whole hole is logged, and every mark agrees with the core.")
  tab.click("Close")

  give(tab, "Water level", "20")
  expect tab.is_visible(css("#well"))
  expect tab.is_visible("Order 6 m of screen and 36 m of plain casing.")
  tab.click("Export")
  expect tab.is_enabled(role(:menuitem, "Print a report"))
}
