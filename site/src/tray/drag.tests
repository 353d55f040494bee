// When a drag begins, goes on, is dropped and ends. The presses that were never meant for the tray,
// such as a scroll or a pinch, are in strays.tests.
import test_tabs { css, open_tab }
import ../eyes { pins }
import ../hands { hold, point, spot, tap }

with test_tabs

test "a click on a rock's name that slips down a little erases just that piece's name" {
  tab = open_tab("/")
  tab.click("Erase")
  tab.point_at(css("#tray"), 265.0, 123.0)
  tab.pointer_down()
  tab.point_at(css("#tray"), 265.0, 127.0)
  tab.pointer_up()
  expect pins(tab) == [6, 5, 7] and tab.texts(css(".left"))[1] == "4.31 m left"
}

test "a press is a click until it has moved over a centimeter, up or down as well as along" {
  set_time_limit(120s)
  tab = open_tab("/")
  tab.click("Granite")

  // The rows meet at these heights. A centimeter is 10 units, and a click outlines one piece.
  for edge in [126.0, 438.0] {
    for way in [-1.0, 1.0] {
      start = edge - way
      tab.point_at(css("#tray"), 265.0, start)
      piece = tab.bounding_boxes(css(".aim"))
      tab.pointer_down()
      for (along, across) in [(0.0, 3.0), (-9.0, 9.0), (9.0, -9.0)] {
        tab.point_at(css("#tray"), 265.0 + along, start + way * across)
        expect tab.bounding_boxes(css(".aim")) == piece
      }

      tab.point_at(css("#tray"), 265.0, start + way * 12.0)
      expect tab.count(css(".aim")) == 2
      tab.press("escape")
      tab.pointer_up()
    }
  }
}

test "a drag marks nothing if Escape is pressed, or the browser takes the touch" {
  tab = open_tab("/")
  hold(tab, 10, 190)
  expect tab.count(css(".aim")) == 4
  tab.press("escape")
  tab.pointer_up()

  (x, y) = spot(48)
  tab.finger_down(css("#tray"), x, y)
  tab.cancel_touch()
  expect pins(tab) == [6, 5, 7] and tab.count(css(".aim")) == 0
}

test "changing tools in the middle of a drag drops it" {
  tab = open_tab("/")
  hold(tab, 10, 490)
  tab.press("e")
  tab.pointer_up()
  expect pins(tab) == [6, 5, 7] and tab.is_disabled("Undo")
}

test "a drag by the keys is dropped when the mouse takes over" {
  tab = open_tab("/")
  tab.focus(css("#tray"))
  for key in ["right", "shift+down"] { tab.press(key) }
  point(tab, 450)
  tab.pointer_down()
  tab.pointer_up()
  expect pins(tab) == [7, 5, 6]
}

test "a drag by the keys is dropped when the mouse only moves, or the focus leaves the tray" {
  tab = open_tab("/")
  tab.focus(css("#tray"))
  for key in ["right", "shift+down", "shift+down"] { tab.press(key) }
  expect tab.count(css(".aim")) == 4
  by_mouse = each(true, false)
  if by_mouse { point(tab, 146) } else { tab.focus("Guide") }

  // What's left is the break under the pointer. The keys stopped where there's none.
  expect tab.count(css(".aim")) == Int(by_mouse)
}

test "a palm neither stretches nor ends the mouse's drag" {
  tab = open_tab("/")
  hold(tab, 10, 60)
  tap(tab, 490)
  expect tab.count(css(".aim")) == 1 and tab.is_disabled("Undo")
  point(tab, 95)
  tab.pointer_up()
  expect pins(tab) == [8, 5, 5]
}

test "a press whose drag was dropped begins no other, however far it then moves" {
  tab = open_tab("/")
  hold(tab, 10, 60)
  tab.press("escape")
  for at in [92, 146] { point(tab, at) }
  expect tab.count(css(".aim")) == 1
  tab.pointer_up()
  expect tab.is_disabled("Undo")
}
