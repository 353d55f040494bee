// The table of runs, and the zones' cards.
import test_tabs { BrowserTab, css, open_tab }
import ./hands { mark, sweep }

with test_tabs

fn runs(tab: BrowserTab) -> List<Text> {
  cells = tab.texts(css("tbody td")).filter(it => not it.is_empty())
  List.filled_by(cells.size / 7, row => cells[7 * row..7 * row + 7].join(" | "))
}

test "the table has each run's figures, and follows the marks" {
  tab = open_tab("/")
  expect runs(tab) == [
    "1 | 29.00–31.50 | 2.50 | 2.50 100% | 0.00 | 1 0.4/m | 100% Excellent",
    "2 | 31.50–34.00 | 2.50 | 2.27 90% | 0.23 | 10 4.4/m | 69% Fair",
    "3 | 34.00–36.50 | 2.50 | 2.50 100% | 0.00 | 2 0.8/m | 100% Excellent",
    "4 | 36.50–39.50 | 3.00 | 3.00 100% | 0.00 | 7 2.3/m | 91% Excellent",
  ]

  mark(tab, "Erase", 260)
  expect runs(tab)[0] == "1 | 29.00–34.00 | 5.00 | 4.77 95% | 0.23 | 11 2.3/m | 84% Good"
}

test "a zone's card opens its tray, and outlines it there" {
  tab = open_tab("/")
  expect tab.texts(css(".zone strong")) == ["32.13–32.66 m", "36.81–37.16 m"]
  expect tab.texts(css(".zone small"))
    == ["9 fractures in 53 cm, 5 stained", "6 fractures in 35 cm, 4 stained"]
  tab.click(css(".zone:last-child"))
  expect tab.texts(css("[role=tab][aria-selected=true]")) == ["Tray 2"]
  expect tab.count(css(".spotlight")) == 2
}

test "with nothing marked, the log and the findings say what to do" {
  tab = open_tab("/")
  for tray in ["Tray 1", "Tray 2"] {
    tab.click(tray)
    sweep(tab, "Erase", 0, 499)
  }

  expect tab.is_visible("No depths yet") and tab.is_visible("Mark two depth blocks to get a run.")
  expect tab.has_text(css(".findings"), "No broken zone so far.")
}
