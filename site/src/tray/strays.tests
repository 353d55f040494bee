// A press counts only if it was meant to: no scroll, pinch or double click marks the core, and no
// tap answers the question that it opens. Most of these tests try many presses that weren't meant,
// and then see that the same press does mark when it is.
import test_tabs { BrowserTab, css, open_tab, role, wait }
import ../eyes { full_order, notes, pins }
import ../hands { exported, hold, mark, open_finished, open_phone, point, spot, tap }

with test_tabs

// Each kind of tool, and a place in the example's first tray where it marks or asks a question.
const uses: List<(Text, Int)> = [
  ("Block", 3), ("Quartzite", 20), ("Natural", 146), ("Loss", 420), ("Erase", 146),
]

// Whether a press has marked the core or opened a question. That's then taken back.
fn took_effect(tab: BrowserTab) -> Bool {
  if tab.count(css("dialog input")) > 0 {
    tab.press("escape")
  } else if tab.is_enabled("Undo") {
    tab.press("ctrl+z")
  } else {
    return false
  }

  true
}

// A tap, or a drag along the row that ends at the position.
fn touch(tab: BrowserTab, at: Int, drags: Bool) {
  (x, y) = spot(at)
  tab.finger_down(css("#tray"), if drags { x + 120.0 } else { x }, y)
  if drags { tab.finger_move(css("#tray"), x, y) }
  tab.finger_up()
}

// The finger begins on the tray, and the browser takes it for a scroll.
fn swipe(tab: BrowserTab, right: F64, down: F64) {
  tab.finger_down(css("#tray"), 450.0, 30.0)
  tab.finger_move(css("#tray"), 450.0 + right, 30.0 + down)
  tab.finger_up()
}

test "with any tool, a touch marks only once the page has been still for half a second" {
  set_time_limit(120s)
  tab = open_phone()
  for (tool, at) in uses {
    tab.click(tool)
    for (pause, drags) in [(0ms, true), (400ms, false), (550ms, true), (550ms, false)] {
      swipe(tab, 0.0, if drags { -150.0 } else { 150.0 })
      wait(pause)
      touch(tab, at, drags)
      expect took_effect(tab) == (pause > 500ms)
    }
  }
}

test "a touch that follows a sideways scroll of the enlarged tray marks nothing" {
  tab = open_phone()
  tab.click("Enlarge the tray")
  for pause in [0ms, 550ms] {
    swipe(tab, -130.0, 0.0)
    wait(pause)
    touch(tab, 146, drags: false)
    expect took_effect(tab) == (pause > 500ms)
  }
}

test "a scroll doesn't stretch the mouse's press into a drag, or stop its next click" {
  set_time_limit(120s)
  tab = open_phone()
  for (tool, at) in uses {
    tab.click(tool)
    hold(tab, at, at)
    tab.scroll_by(css("#tray"), 0.0, 40.0)
    wait(100ms)
    tab.pointer_up()
    expect not took_effect(tab)

    tab.scroll_by(css("#tray"), 0.0, -40.0)
    hold(tab, at, at)
    tab.pointer_up()
    expect took_effect(tab)
  }
}

test "a second finger ends a drag, and doesn't take it over" {
  tab = open_tab("/")
  ((x, y), (palm_x, palm_y)) = (spot(48), spot(190))
  tab.finger_down(css("#tray"), x, y)
  tab.finger_down(css("#tray"), palm_x, palm_y, finger: 2)
  tab.finger_up(finger: 2)
  tab.finger_up()
  expect pins(tab) == [6, 5, 7] and tab.is_disabled("Undo")
}

// Where another finger, or a palm, is during a touch.
type Other = on_the_tray | off_the_tray | after_scrolling

fn put_down(tab: BrowserTab, other: Other) {
  target = if other == :on_the_tray { css("#tray") } else { css(".lens") }
  tab.finger_down(target, 200.0, 70.0, finger: 2)
  if other == :after_scrolling {
    tab.finger_move(target, 200.0, 20.0, finger: 2)
    wait(1s)
  }
}

test "a touch marks nothing if another finger was down for any of it, anywhere on the page" {
  set_time_limit(120s)
  tab = open_phone()
  other = each(Other.on_the_tray, :off_the_tray, :after_scrolling)
  (x, y) = spot(146)
  for lands_first in [true, false] {
    for lifting in [[1, 2], [2, 1]] {
      for drags in [true, false] {
        wait(1s)
        if lands_first { put_down(tab, other) }
        tab.finger_down(css("#tray"), if drags { x + 60.0 } else { x }, y)
        if drags { tab.finger_move(css("#tray"), x, y) }
        if not lands_first { put_down(tab, other) }
        for finger in lifting { tab.finger_up(finger: finger) }
        expect not took_effect(tab)
      }
    }
  }

  wait(1s)
  touch(tab, 146, drags: false)
  expect took_effect(tab)
}

test "with any tool, a finger that comes back while the other stays down marks nothing either" {
  set_time_limit(120s)
  tab = open_phone()
  for (tool, at) in uses {
    tab.click(tool)
    put_down(tab, :on_the_tray)
    for _ in 0..2 { touch(tab, at, drags: false) }
    tab.finger_up(finger: 2)
    expect not took_effect(tab)
    touch(tab, at, drags: false)
    expect took_effect(tab)
  }
}

fn press(tab: BrowserTab, target: Str, by_finger: Bool) {
  if by_finger { tab.tap(target) } else { tab.click(target) }
}

fn press_tray(tab: BrowserTab, at: Int, by_finger: Bool) {
  if by_finger { return touch(tab, at, drags: false) }
  hold(tab, at, at)
  tab.pointer_up()
}

// Each list of presses ends with one on something that then goes away.
fn dismissals() -> List<List<Text>> {
  [
    ["Check my marks", "Close"],
    ["Guide", "Close"],
    ["New hole", "Cancel"],
    ["Boreholes", "Rename…", "Cancel"],
    ["Boreholes", "Rename…", "Rename"],
    ["Boreholes", "Delete…", "Cancel"],
    ["Boreholes", "Delete…", "Delete"],
    ["Boreholes", role(:menuitemradio)],
    ["Export", "Runs (CSV)"],
    [css("#tray"), "Dismiss"],
    ["Enlarge the tray"],
    ["Fit the tray, to drag along it"],
    [css(".zone:first-child")],
    ["New hole", "Drill it"],
  ]
}

test "the tray ignores a press for half a second after one on anything that then went away" {
  set_time_limit(120s)
  tab = open_phone()
  by_finger = each(false, true)
  tab.click("Block")
  for targets in dismissals() {
    for target in targets {
      wait(1s)
      press(tab, target, by_finger)
    }

    wait(400ms)
    press_tray(tab, 3, by_finger)
    expect (targets, tab.is_visible("Depth block")) == (targets, false)
    wait(1s)
    press_tray(tab, 3, by_finger)
    expect (targets, took_effect(tab)) == (targets, true)
  }
}

test "and after any press that ends one of the tray's own questions, but not after a key" {
  set_time_limit(120s)
  tab = open_phone()
  by_finger = each(false, true)
  tab.click("Block")
  for ending in ["Save", "Cancel", "outside", "enter", "escape"] {
    wait(1s)
    press_tray(tab, 3, by_finger)
    wait(1s)
    is_key = ending is "enter" | "escape"
    if is_key {
      tab.press(ending)
    } else if ending == "outside" {
      tab.point_at(css("dialog"), 100.0, -50.0)
      tab.pointer_down()
      tab.pointer_up()
    } else {
      press(tab, ending, by_finger)
    }

    press_tray(tab, 3, by_finger)
    expect (ending, took_effect(tab)) == (ending, is_key)
  }
}

test "quick presses on a still page all count, from one control to the tray and back" {
  set_time_limit(120s)
  tab = open_phone()
  by_finger = each(false, true)
  for (control, at) in [("Stained", 48), ("Undo", 92), ("Tray 1", 146), ("Natural", 310)] {
    press(tab, control, by_finger)
    press_tray(tab, at, by_finger)
  }

  press_tray(tab, 332, by_finger)
  expect pins(tab) == [8, 5, 5]
}

// The dialog has gone by the second click.
fn double_click_save(tab: BrowserTab) {
  tab.hover("Save")
  for _ in 0..2 {
    tab.pointer_down()
    tab.pointer_up()
    wait(100ms)
  }
}

fn losses(tab: BrowserTab) -> List<Text> {
  rows = exported(tab, "Layers (CSV)").text().lines().map(it => Text(it))
  rows.filter(it => it.lower_ascii().contains("lost"))
}

test "a double click on Save changes just that loss, and a click a second later marks another" {
  set_time_limit(120s)
  tab = open_finished("20")
  (width, height) = each((1366, 768), (1280, 720))
  tab.resize(width, height)

  // With the page at its top, Save is over a break.
  tab.hover(css("h1"))
  mark(tab, "Loss", 306)
  tab.type("Length in centimeters", "20")
  double_click_save(tab)
  expect losses(tab) == ["31.90,32.10,Core lost", `33.97,34.00,"Lost, not placed"`]
  expect notes(tab) == [full_order]
  tab.click("Undo")
  expect losses(tab) == ["31.90,32.13,Core lost"]

  tab.click("Redo")
  wait(1s)
  mark(tab, "Loss", 400)
  expect losses(tab) == ["31.90,32.10,Core lost", "33.00,33.03,Core lost"]
  expect notes(tab) == ["Order 7 m of screen and 35 m of plain casing."]
}

test "on a phone, a tap on a block doesn't press the button that opens under the finger" {
  tab = open_phone()
  for target in ["Block", "Tray 3"] { tab.click(target) }
  tap(tab, 1274)
  expect tab.texts(css(".depth-tag")) == ["39.50 m"] and tab.is_visible("Depth block")
}

// A stray press anywhere but in the field would take the focus from it.
fn is_waiting_for_an_answer(tab: BrowserTab) -> Bool {
  tab.count(css("dialog input:focus")) == 1 and tab.count(css("[aria-label=Undo]:disabled")) == 1
}

test "wherever a tap opens a question, the question is left waiting for its answer" {
  set_time_limit(120s)
  tab = open_phone()
  for (tool, at) in [("Block", 3), ("Block", 260), ("Loss", 306)] {
    tab.click(tool)
    for height in [560, 680, 800] {
      tab.resize(390, height)

      // It may take a scroll to reach the place, and that has to be over before the tap.
      point(tab, at)
      wait(1s)
      tap(tab, at)
      expect is_waiting_for_an_answer(tab)
      tab.press("escape")
    }
  }

  // The finger can also land on something that its own touch takes away, as it does this outline.
  for target in ["Enlarge the tray", css(".zone:first-child")] { tab.click(target) }
  wait(1s)
  (x, y) = spot(311)
  tab.finger_down(css("#tray"), x, y - 31.0)
  tab.finger_up()
  expect is_waiting_for_an_answer(tab)
}
