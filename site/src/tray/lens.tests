// What the lens says of a place.
import test_tabs { css, open_tab }
import ../hands { point }

with test_tabs

test "the lens turns a place in the tray into a depth, and says what's there" {
  tab = open_tab("/")
  readings = [3, 100, 306, 332, 499].map(at => {
    point(tab, at)
    tab.texts(css(".reading > *")).join(" | ")
  })

  expect readings == [
    "Block at 29.00 m | Tray 1, row 1, 3 cm · Run 1",
    "29.93 m · Gneiss · Broken to fit the row | Tray 1, row 2, 0 cm · Run 1",
    "A gap, where core is missing | Tray 1, row 4, 6 cm · Run 2",
    "32.35 m · Granite · Stained fracture | Tray 1, row 4, 32 cm · Run 2",
    "Empty tray | Tray 1, row 5, 99 cm · Run 2",
  ]

  tab.click("Tray 3")
  point(tab, 1119)
  expect tab.is_visible("No depth yet · Not named yet · Break, not judged yet")
}
