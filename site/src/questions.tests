import test_tabs { BrowserTab, css, open_tab, wait }
import ./eyes { full_order, notes }
import ./hands { exported, mark, open_finished, open_phone, point, spot, tap }
import ./rules/hole { Hole }
import ./rules/samples { small_core }

with test_tabs

fn answer(tab: BrowserTab, text: Str) {
  tab.type(css("dialog input"), text)
  tab.press("enter")
}

fn problem(tab: BrowserTab) -> Text { tab.texts(css("dialog .alert")).join("") }

test "a block offers what's written on it, and marking it gives the core above it depths" {
  tab = open_tab("/")
  tab.click("Tray 3")
  mark(tab, "Block", 1273)
  expect tab.value("Depth in meters") == "41.50" and tab.texts(css(".row-depth")) == ["38.86"]
  tab.click("Save")
  expect tab.texts(css(".depth-tag")) == ["39.50 m", "41.50 m"]
  expect tab.texts(css(".row-depth")) == ["38.86", "39.79", "39.79", "40.79", "40.79"]
}

test "a tap opens a block's question, and Cancel leaves it as it was" {
  tab = open_tab("/")
  tab.click("Block")
  tap(tab, 3)
  tab.type("Depth in meters", "28")
  tab.click("Cancel")
  expect tab.texts(css(".depth-tag")) == ["29.00 m", "31.50 m"]
  mark(tab, "Block", 3)
  expect tab.value("Depth in meters") == "29.00"
}

test "on a phone, a tap on a block doesn't press the button that opens under the finger" {
  tab = open_phone()
  for target in ["Block", "Tray 3"] { tab.click(target) }
  tap(tab, 1274)
  expect tab.texts(css(".depth-tag")) == ["39.50 m"] and tab.is_visible("Depth block")
}

// A stray press anywhere but in the field would take the focus from it.
fn is_waiting_for_an_answer(tab: BrowserTab) -> Bool {
  tab.count(css("dialog input:focus")) == 1 and tab.count(css("[aria-label=Undo]:disabled")) == 1
}

test "wherever a tap opens a question, the question is left waiting for its answer" {
  set_time_limit(120s)
  tab = open_phone()
  for (tool, at) in [("Block", 3), ("Block", 260), ("Loss", 306)] {
    tab.click(tool)
    for height in [560, 680, 800] {
      tab.resize(390, height)

      // It may take a scroll to reach the place, and that has to be over before the tap.
      point(tab, at)
      wait(1s)
      tap(tab, at)
      expect is_waiting_for_an_answer(tab)
      tab.press("escape")
    }
  }

  // The finger can also land on something that its own touch takes away, as it does this outline.
  for target in ["Enlarge the tray", css(".zone:first-child")] { tab.click(target) }
  wait(1s)
  (x, y) = spot(311)
  tab.finger_down(css("#tray"), x, y - 31.0)
  tab.finger_up()
  expect is_waiting_for_an_answer(tab)
}

test "an impossible depth is refused, with the nearest that would do" {
  tab = open_tab("/")
  mark(tab, "Block", 260)
  answer(tab, "deep")
  expect problem(tab).starts_with("Give a depth from 0 to 300 m")
  answer(tab, "31.49")
  expect problem(tab)
    == "There's 2.50 m of core between this block and the one at 29.00 m, so its depth is at least 31.50 m."
  answer(tab, "31.74")
  expect problem(tab).ends_with("the one at 34.00 m, so its depth is at most 31.73 m.")
  answer(tab, "31.73")
  expect tab.texts(css(".depth-tag")) == ["29.00 m", "31.73 m"]
  expect tab.texts(css(".loss-tag")) == ["0 cm"]
}

test "losses share what their run is missing, and can't be measured at more" {
  tab = open_tab("/")
  expect tab.texts(css(".loss-tag")) == ["23 cm"]
  mark(tab, "Loss", 420)
  expect tab.texts(css(".loss-tag")) == ["12 cm", "11 cm"]
  mark(tab, "Loss", 420)
  answer(tab, "5")
  expect tab.texts(css(".loss-tag")) == ["18 cm", "5 cm"]

  mark(tab, "Loss", 306)
  answer(tab, "19")
  expect problem(tab) == "Give a whole number of centimeters up to 18, or leave it empty."
  tab.press("escape")
  mark(tab, "Loss", 420)
  expect tab.has_text(css("dialog"), "Run 2 has 23 cm to account for.")
  answer(tab, "")
  expect tab.texts(css(".loss-tag")) == ["12 cm", "11 cm"]
}

test "a loss needs a run that has lost something" {
  tab = open_tab("/")
  mark(tab, "Loss", 48)
  expect tab.is_visible("Nothing is missing from run 1.") and tab.count(css(".loss-tag")) == 1
  tab.click("Tray 3")
  mark(tab, "Loss", 1119)
  expect tab.is_visible("First mark the blocks on each side. They tell how much core is missing.")
}

test "a corrected block offers her depth, and says if another is too shallow to leave it room" {
  tab = open_tab("/")
  mark(tab, "Erase", 3)
  mark(tab, "Block", 260)
  answer(tab, "2.49")
  mark(tab, "Block", 3)
  answer(tab, "0")
  expect problem(tab).ends_with("the one at 2.49 m, so that one is too shallow. Correct it first.")
  tab.click("Cancel")

  mark(tab, "Block", 260)
  expect tab.value("Depth in meters") == "2.49"
  answer(tab, "2.50")
  mark(tab, "Block", 3)
  answer(tab, "0.01")
  expect problem(tab).ends_with("so its depth is at most 0.00 m.")
}

test "a loss can be measured at all that's missing, but not at less than nothing" {
  tab = open_tab("/")
  for _ in 0..2 { mark(tab, "Loss", 420) }
  answer(tab, "-1")
  expect problem(tab) == "Give a whole number of centimeters up to 23, or leave it empty."
  answer(tab, "23")
  expect tab.texts(css(".loss-tag")) == ["0 cm", "23 cm"]
}

test "a block says if another is too deep to leave it room" {
  tab = open_tab("/")
  tab.click("Tray 3")
  mark(tab, "Block", 1067)
  answer(tab, "299")
  mark(tab, "Block", 1274)
  tab.press("enter")
  expect problem(tab).ends_with("the one at 299.00 m, so that one is too deep. Correct it first.")
}

test "a refusal offers a depth that's then accepted, or else blames the other block" (
  marked: Depth,
  typed: Depth,
) {
  (other, at) = each((0, 162), (162, 0))
  var hole = Hole(small_core())
  hole.mark_block(Block { at: other, depth: marked })
  hole.mark_block(Block { at, depth: typed }) catch clash {
    advice = explain(clash, at)
    if advice.ends_with("Correct it first.") {
      expect hole.mark_block(Block { at, depth: each(0, max_depth) }) fails _
    } else {
      depth = read_meters(advice.words().list().reversed()[1]) else panic("that can't be typed")
      expect hole.mark_block(Block { at, depth }) succeeds
    }
  }
}

// The dialog has gone by the second click.
fn double_click_save(tab: BrowserTab) {
  tab.hover("Save")
  for _ in 0..2 {
    tab.pointer_down()
    tab.pointer_up()
    wait(100ms)
  }
}

fn losses(tab: BrowserTab) -> List<Text> {
  rows = exported(tab, "Layers (CSV)").text().lines().map(it => Text(it))
  rows.filter(it => it.lower_ascii().contains("lost"))
}

test "a double click on Save changes just that loss, and a click a second later marks another" {
  set_time_limit(120s)
  tab = open_finished("20")
  (width, height) = each((1366, 768), (1280, 720))
  tab.resize(width, height)

  // With the page at its top, Save is over a break.
  tab.hover(css("h1"))
  mark(tab, "Loss", 306)
  tab.type("Length in centimeters", "20")
  double_click_save(tab)
  expect losses(tab) == ["31.90,32.10,Core lost", `33.97,34.00,"Lost, not placed"`]
  expect notes(tab) == [full_order]
  tab.click("Undo")
  expect losses(tab) == ["31.90,32.13,Core lost"]

  tab.click("Redo")
  wait(1s)
  mark(tab, "Loss", 400)
  expect losses(tab) == ["31.90,32.10,Core lost", "33.00,33.03,Core lost"]
  expect notes(tab) == ["Order 7 m of screen and 35 m of plain casing."]
}
