import test_tabs { css, open_tab }
import ./eyes { pins }
import ./hands { hold, mark, point, spot, sweep }

with test_tabs

test "a click changes one break's cause, and a drag changes all that it crosses" {
  tab = open_tab("/")
  expect pins(tab) == [6, 5, 7]
  mark(tab, "Natural", 48)
  expect pins(tab) == [7, 5, 6]
  sweep(tab, "Drill", 370, 330)
  expect pins(tab) == [6, 1, 11]
  mark(tab, "Erase", 48)
  expect pins(tab) == [5, 1, 11]
}

test "a gap's fracture can be clicked on its upper face, and a drag across the gap erases its loss" {
  tab = open_tab("/")
  mark(tab, "Natural", 303)
  expect pins(tab) == [7, 4, 7] and tab.texts(css(".loss-tag")) == ["23 cm"]
  sweep(tab, "Erase", 304, 309)
  expect tab.count(css(".loss-tag")) == 0
}

test "the end of a row can't be marked as a fracture, and the page says why" {
  tab = open_tab("/")
  mark(tab, "Natural", 99)
  expect pins(tab) == [6, 5, 7]
  expect tab.is_visible(
    "The core was broken here to fit the row, so it never counts as a fracture."
  )
}

test "a rock's name runs on from row to row, in place of those that were there" {
  tab = open_tab("/")
  sweep(tab, "Quartzite", 50, 220)
  expect tab.texts(css(".ribbon text"))[..5]
    == ["Gneiss", "Quartzite", "Quartzite", "Quartzite", "Dolerite"]
}

test "each row has the depths at which it begins and ends" {
  expect open_tab("/").texts(css(".row-depth")).join(" ")
    == "29.00 29.93 29.93 30.93 30.93 31.86 31.86 33.03 33.03 34.00"
}

test "a drag marks nothing if Escape is pressed, or the browser takes the touch" {
  tab = open_tab("/")
  hold(tab, 10, 190)
  expect tab.count(css(".aim")) == 4
  tab.press("escape")
  tab.pointer_up()

  (x, y) = spot(48)
  tab.finger_down(css("#tray"), x, y)
  tab.cancel_touch()
  expect pins(tab) == [6, 5, 7] and tab.count(css(".aim")) == 0
}

test "a click on a rock's name that slips down a little erases just that piece's name" {
  tab = open_tab("/")
  tab.click("Erase")
  tab.point_at(css("#tray"), 265.0, 123.0)
  tab.pointer_down()
  tab.point_at(css("#tray"), 265.0, 127.0)
  tab.pointer_up()
  expect pins(tab) == [6, 5, 7] and tab.texts(css(".left"))[1] == "4.31 m left"
}

test "a press is a click until it has moved over a centimeter, up or down as well as along" {
  set_time_limit(120s)
  tab = open_tab("/")
  tab.click("Granite")

  // The rows meet at these heights. A centimeter is 10 units, and a click outlines one piece.
  for edge in [126.0, 438.0] {
    for way in [-1.0, 1.0] {
      start = edge - way
      tab.point_at(css("#tray"), 265.0, start)
      piece = tab.bounding_boxes(css(".aim"))
      tab.pointer_down()
      for (along, across) in [(0.0, 3.0), (-9.0, 9.0), (9.0, -9.0)] {
        tab.point_at(css("#tray"), 265.0 + along, start + way * across)
        expect tab.bounding_boxes(css(".aim")) == piece
      }

      tab.point_at(css("#tray"), 265.0, start + way * 12.0)
      expect tab.count(css(".aim")) == 2
      tab.press("escape")
      tab.pointer_up()
    }
  }
}

test "a second finger ends a drag, and doesn't take it over" {
  tab = open_tab("/")
  ((x, y), (palm_x, palm_y)) = (spot(48), spot(190))
  tab.finger_down(css("#tray"), x, y)
  tab.finger_down(css("#tray"), palm_x, palm_y, finger: 2)
  tab.finger_up(finger: 2)
  tab.finger_up()
  expect pins(tab) == [6, 5, 7] and tab.is_disabled("Undo")
}

test "the lens turns a place in the tray into a depth, and says what's there" {
  tab = open_tab("/")
  readings = [3, 100, 306, 332, 499].map(at => {
    point(tab, at)
    tab.texts(css(".reading > *")).join(" | ")
  })

  expect readings == [
    "Block at 29.00 m | Tray 1, row 1, 3 cm · Run 1",
    "29.93 m · Gneiss · Broken to fit the row | Tray 1, row 2, 0 cm · Run 1",
    "A gap, where core is missing | Tray 1, row 4, 6 cm · Run 2",
    "32.35 m · Granite · Stained fracture | Tray 1, row 4, 32 cm · Run 2",
    "Empty tray | Tray 1, row 5, 99 cm · Run 2",
  ]

  tab.click("Tray 3")
  point(tab, 1119)
  expect tab.is_visible("No depth yet · Not named yet · Break, not judged yet")
}
