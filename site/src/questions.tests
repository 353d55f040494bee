// The questions that ask for a block's depth and for a loss's length.
import test_tabs { BrowserTab, css, open_tab }
import ./hands { mark, tap }
import ./rules/hole { Hole }
import ./rules/lengths { max_depth }
import ./rules/samples { small_core }

with test_tabs

fn answer(tab: BrowserTab, text: Str) {
  tab.type(css("dialog input"), text)
  tab.press("enter")
}

fn problem(tab: BrowserTab) -> Text { tab.texts(css("dialog .alert")).join("") }

test "a block offers what's written on it, and marking it gives the core above it depths" {
  tab = open_tab("/")
  tab.click("Tray 3")
  mark(tab, "Block", 1273)
  expect tab.value("Depth in meters") == "41.50" and tab.texts(css(".row-depth")) == ["38.86"]
  tab.click("Save")
  expect tab.texts(css(".depth-tag")) == ["39.50 m", "41.50 m"]
  expect tab.texts(css(".row-depth")) == ["38.86", "39.79", "39.79", "40.79", "40.79"]
}

test "a tap opens a block's question, and Cancel leaves it as it was" {
  tab = open_tab("/")
  tab.click("Block")
  tap(tab, 3)
  tab.type("Depth in meters", "28")
  tab.click("Cancel")
  expect tab.texts(css(".depth-tag")) == ["29.00 m", "31.50 m"]
  mark(tab, "Block", 3)
  expect tab.value("Depth in meters") == "29.00"
}

test "an impossible depth is refused, with the nearest that would do" {
  tab = open_tab("/")
  mark(tab, "Block", 260)
  answer(tab, "deep")
  expect problem(tab).starts_with("Give a depth from 0 to 300 m")
  answer(tab, "31.49")
  expect problem(tab)
    == "There's 2.50 m of core between this block and the one at 29.00 m, so its depth is at least 31.50 m."
  answer(tab, "31.74")
  expect problem(tab).ends_with("the one at 34.00 m, so its depth is at most 31.73 m.")
  answer(tab, "31.73")
  expect tab.texts(css(".depth-tag")) == ["29.00 m", "31.73 m"]
  expect tab.texts(css(".loss-tag")) == ["0 cm"]
}

test "losses share what their run is missing, and can't be measured at more" {
  tab = open_tab("/")
  expect tab.texts(css(".loss-tag")) == ["23 cm"]
  mark(tab, "Loss", 420)
  expect tab.texts(css(".loss-tag")) == ["12 cm", "11 cm"]
  mark(tab, "Loss", 420)
  answer(tab, "5")
  expect tab.texts(css(".loss-tag")) == ["18 cm", "5 cm"]

  mark(tab, "Loss", 306)
  answer(tab, "19")
  expect problem(tab) == "Give a whole number of centimeters up to 18, or leave it empty."
  tab.press("escape")
  mark(tab, "Loss", 420)
  expect tab.has_text(css("dialog"), "Run 2 has 23 cm to account for.")
  answer(tab, "")
  expect tab.texts(css(".loss-tag")) == ["12 cm", "11 cm"]
}

test "a loss needs a run that has lost something" {
  tab = open_tab("/")
  mark(tab, "Loss", 48)
  expect tab.is_visible("Nothing is missing from run 1.") and tab.count(css(".loss-tag")) == 1
  tab.click("Tray 3")
  mark(tab, "Loss", 1119)
  expect tab.is_visible("First mark the blocks on each side. They tell how much core is missing.")
}

test "a corrected block offers her depth, and says if another is too shallow to leave it room" {
  tab = open_tab("/")
  mark(tab, "Erase", 3)
  mark(tab, "Block", 260)
  answer(tab, "2.49")
  mark(tab, "Block", 3)
  answer(tab, "0")
  expect problem(tab).ends_with("the one at 2.49 m, so that one is too shallow. Correct it first.")
  tab.click("Cancel")

  mark(tab, "Block", 260)
  expect tab.value("Depth in meters") == "2.49"
  answer(tab, "2.50")
  mark(tab, "Block", 3)
  answer(tab, "0.01")
  expect problem(tab).ends_with("so its depth is at most 0.00 m.")
}

test "a loss can be measured at all that's missing, but not at less than nothing" {
  tab = open_tab("/")
  for _ in 0..2 { mark(tab, "Loss", 420) }
  answer(tab, "-1")
  expect problem(tab) == "Give a whole number of centimeters up to 23, or leave it empty."
  answer(tab, "23")
  expect tab.texts(css(".loss-tag")) == ["0 cm", "23 cm"]
}

test "a block says if another is too deep to leave it room" {
  tab = open_tab("/")
  tab.click("Tray 3")
  mark(tab, "Block", 1067)
  answer(tab, "299")
  mark(tab, "Block", 1274)
  tab.press("enter")
  expect problem(tab).ends_with("the one at 299.00 m, so that one is too deep. Correct it first.")
}

test "a refusal offers a depth that's then accepted, or else blames the other block" (
  marked: Depth,
  typed: Depth,
) {
  (other, at) = each((0, 162), (162, 0))
  var hole = Hole(small_core())
  hole.mark_block(Block { at: other, depth: marked })
  hole.mark_block(Block { at, depth: typed }) catch clash {
    advice = explain(clash, at)
    if advice.ends_with("Correct it first.") {
      expect hole.mark_block(Block { at, depth: each(0, max_depth) }) fails _
    } else {
      depth = read_meters(advice.words().list().reversed()[1]) else panic("that can't be typed")
      expect hole.mark_block(Block { at, depth }) succeeds
    }
  }
}
