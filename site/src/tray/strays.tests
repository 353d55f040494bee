// A press marks the core only if it was meant to. Each test tries many that weren't, and then sees
// that the same press does mark when it is.
import test_tabs { BrowserTab, css, wait }
import ../hands { hold, open_phone, spot }

with test_tabs

// Each kind of tool, and a place in the example's first tray where it marks or asks a question.
const uses: List<(Text, Int)> = [
  ("Block", 3), ("Quartzite", 20), ("Natural", 146), ("Loss", 420), ("Erase", 146),
]

// Whether a press has marked the core or opened a question. That's then taken back.
fn took_effect(tab: BrowserTab) -> Bool {
  if tab.count(css("dialog input")) > 0 {
    tab.press("escape")
  } else if tab.is_enabled("Undo") {
    tab.press("ctrl+z")
  } else {
    return false
  }

  true
}

// A tap, or a drag along the row that ends at the position.
fn touch(tab: BrowserTab, at: Int, drags: Bool) {
  (x, y) = spot(at)
  tab.finger_down(css("#tray"), if drags { x + 120.0 } else { x }, y)
  if drags { tab.finger_move(css("#tray"), x, y) }
  tab.finger_up()
}

// The finger begins on the tray, and the browser takes it for a scroll.
fn swipe(tab: BrowserTab, right: F64, down: F64) {
  tab.finger_down(css("#tray"), 450.0, 30.0)
  tab.finger_move(css("#tray"), 450.0 + right, 30.0 + down)
  tab.finger_up()
}

test "with any tool, a touch marks only once the page has been still for half a second" {
  set_time_limit(120s)
  tab = open_phone()
  for (tool, at) in uses {
    tab.click(tool)
    for (pause, drags) in [(0ms, true), (400ms, false), (550ms, true), (550ms, false)] {
      swipe(tab, 0.0, if drags { -150.0 } else { 150.0 })
      wait(pause)
      touch(tab, at, drags)
      expect took_effect(tab) == (pause > 500ms)
    }
  }
}

test "a touch that follows a sideways scroll of the enlarged tray marks nothing" {
  tab = open_phone()
  tab.click("Enlarge the tray")
  for pause in [0ms, 550ms] {
    swipe(tab, -130.0, 0.0)
    wait(pause)
    touch(tab, 146, drags: false)
    expect took_effect(tab) == (pause > 500ms)
  }
}

test "a scroll doesn't stretch the mouse's press into a drag, or stop its next click" {
  set_time_limit(120s)
  tab = open_phone()
  for (tool, at) in uses {
    tab.click(tool)
    hold(tab, at, at)
    tab.scroll_by(css("#tray"), 0.0, 40.0)
    wait(100ms)
    tab.pointer_up()
    expect not took_effect(tab)

    tab.scroll_by(css("#tray"), 0.0, -40.0)
    hold(tab, at, at)
    tab.pointer_up()
    expect took_effect(tab)
  }
}
