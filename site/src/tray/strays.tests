// A press marks the core only if it was meant to. Each test tries many that weren't, and then sees
// that the same press does mark when it is.
import test_tabs { BrowserTab, css, role, wait }
import ../eyes { pins }
import ../hands { hold, open_phone, spot }

with test_tabs

// Each kind of tool, and a place in the example's first tray where it marks or asks a question.
const uses: List<(Text, Int)> = [
  ("Block", 3), ("Quartzite", 20), ("Natural", 146), ("Loss", 420), ("Erase", 146),
]

// Whether a press has marked the core or opened a question. That's then taken back.
fn took_effect(tab: BrowserTab) -> Bool {
  if tab.count(css("dialog input")) > 0 {
    tab.press("escape")
  } else if tab.is_enabled("Undo") {
    tab.press("ctrl+z")
  } else {
    return false
  }

  true
}

// A tap, or a drag along the row that ends at the position.
fn touch(tab: BrowserTab, at: Int, drags: Bool) {
  (x, y) = spot(at)
  tab.finger_down(css("#tray"), if drags { x + 120.0 } else { x }, y)
  if drags { tab.finger_move(css("#tray"), x, y) }
  tab.finger_up()
}

// The finger begins on the tray, and the browser takes it for a scroll.
fn swipe(tab: BrowserTab, right: F64, down: F64) {
  tab.finger_down(css("#tray"), 450.0, 30.0)
  tab.finger_move(css("#tray"), 450.0 + right, 30.0 + down)
  tab.finger_up()
}

test "with any tool, a touch marks only once the page has been still for half a second" {
  set_time_limit(120s)
  tab = open_phone()
  for (tool, at) in uses {
    tab.click(tool)
    for (pause, drags) in [(0ms, true), (400ms, false), (550ms, true), (550ms, false)] {
      swipe(tab, 0.0, if drags { -150.0 } else { 150.0 })
      wait(pause)
      touch(tab, at, drags)
      expect took_effect(tab) == (pause > 500ms)
    }
  }
}

test "a touch that follows a sideways scroll of the enlarged tray marks nothing" {
  tab = open_phone()
  tab.click("Enlarge the tray")
  for pause in [0ms, 550ms] {
    swipe(tab, -130.0, 0.0)
    wait(pause)
    touch(tab, 146, drags: false)
    expect took_effect(tab) == (pause > 500ms)
  }
}

test "a scroll doesn't stretch the mouse's press into a drag, or stop its next click" {
  set_time_limit(120s)
  tab = open_phone()
  for (tool, at) in uses {
    tab.click(tool)
    hold(tab, at, at)
    tab.scroll_by(css("#tray"), 0.0, 40.0)
    wait(100ms)
    tab.pointer_up()
    expect not took_effect(tab)

    tab.scroll_by(css("#tray"), 0.0, -40.0)
    hold(tab, at, at)
    tab.pointer_up()
    expect took_effect(tab)
  }
}

// Where another finger, or a palm, is during a touch.
type Other = on_the_tray | off_the_tray | after_scrolling

fn put_down(tab: BrowserTab, other: Other) {
  target = if other == :on_the_tray { css("#tray") } else { css(".lens") }
  tab.finger_down(target, 200.0, 70.0, finger: 2)
  if other == :after_scrolling {
    tab.finger_move(target, 200.0, 20.0, finger: 2)
    wait(1s)
  }
}

test "a touch marks nothing if another finger was down for any of it, anywhere on the page" {
  set_time_limit(120s)
  tab = open_phone()
  other = each(Other.on_the_tray, :off_the_tray, :after_scrolling)
  (x, y) = spot(146)
  for lands_first in [true, false] {
    for lifting in [[1, 2], [2, 1]] {
      for drags in [true, false] {
        wait(1s)
        if lands_first { put_down(tab, other) }
        tab.finger_down(css("#tray"), if drags { x + 60.0 } else { x }, y)
        if drags { tab.finger_move(css("#tray"), x, y) }
        if not lands_first { put_down(tab, other) }
        for finger in lifting { tab.finger_up(finger: finger) }
        expect not took_effect(tab)
      }
    }
  }

  wait(1s)
  touch(tab, 146, drags: false)
  expect took_effect(tab)
}

test "with any tool, a finger that comes back while the other stays down marks nothing either" {
  set_time_limit(120s)
  tab = open_phone()
  for (tool, at) in uses {
    tab.click(tool)
    put_down(tab, :on_the_tray)
    for _ in 0..2 { touch(tab, at, drags: false) }
    tab.finger_up(finger: 2)
    expect not took_effect(tab)
    touch(tab, at, drags: false)
    expect took_effect(tab)
  }
}

fn press(tab: BrowserTab, target: Str, by_finger: Bool) {
  if by_finger { tab.tap(target) } else { tab.click(target) }
}

fn press_tray(tab: BrowserTab, at: Int, by_finger: Bool) {
  if by_finger { return touch(tab, at, drags: false) }
  hold(tab, at, at)
  tab.pointer_up()
}

// Each list of presses ends with one on something that then goes away.
fn dismissals() -> List<List<Text>> {
  [
    ["Check my marks", "Close"],
    ["Guide", "Close"],
    ["New hole", "Cancel"],
    ["Boreholes", "Rename…", "Cancel"],
    ["Boreholes", "Rename…", "Rename"],
    ["Boreholes", "Delete…", "Cancel"],
    ["Boreholes", "Delete…", "Delete"],
    ["Boreholes", role(:menuitemradio)],
    ["Export", "Runs (CSV)"],
    [css("#tray"), "Dismiss"],
    ["Enlarge the tray"],
    ["Fit the tray, to drag along it"],
    [css(".zone:first-child")],
    ["New hole", "Drill it"],
  ]
}

test "the tray ignores a press for half a second after one on anything that then went away" {
  set_time_limit(120s)
  tab = open_phone()
  by_finger = each(false, true)
  tab.click("Block")
  for targets in dismissals() {
    for target in targets {
      wait(1s)
      press(tab, target, by_finger)
    }

    wait(400ms)
    press_tray(tab, 3, by_finger)
    expect (targets, tab.is_visible("Depth block")) == (targets, false)
    wait(1s)
    press_tray(tab, 3, by_finger)
    expect (targets, took_effect(tab)) == (targets, true)
  }
}

test "and after any press that ends one of the tray's own questions, but not after a key" {
  set_time_limit(120s)
  tab = open_phone()
  by_finger = each(false, true)
  tab.click("Block")
  for ending in ["Save", "Cancel", "outside", "enter", "escape"] {
    wait(1s)
    press_tray(tab, 3, by_finger)
    wait(1s)
    is_key = ending is "enter" | "escape"
    if is_key {
      tab.press(ending)
    } else if ending == "outside" {
      tab.point_at(css("dialog"), 100.0, -50.0)
      tab.pointer_down()
      tab.pointer_up()
    } else {
      press(tab, ending, by_finger)
    }

    press_tray(tab, 3, by_finger)
    expect (ending, took_effect(tab)) == (ending, is_key)
  }
}

test "quick presses on a still page all count, from one control to the tray and back" {
  set_time_limit(120s)
  tab = open_phone()
  by_finger = each(false, true)
  for (control, at) in [("Stained", 48), ("Undo", 92), ("Tray 1", 146), ("Natural", 310)] {
    press(tab, control, by_finger)
    press_tray(tab, at, by_finger)
  }

  press_tray(tab, 332, by_finger)
  expect pins(tab) == [8, 5, 5]
}
