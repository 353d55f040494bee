// Where things are really drawn in the example's first tray. It has gneiss from 7, dolerite from
// 136, granite from 246 and quartzite from 429, with a gap from 304 to 310.
import test_tabs { BrowserTab, css, open_tab }
import ../hands { mark, point }

with test_tabs

// The position of each element's middle, or of its left edge if `across` is 0.
fn drawn_at(tab: BrowserTab, selector: Str, across: F64 = 0.5) -> List<Int> {
  tray = tab.bounding_box(css("#tray"))
  scale = 1120.0 / tray.width
  tab.bounding_boxes(css("#tray {selector}")).map(box => {
    along = ((box.x + box.width * across - tray.x) * scale - 60.0) / 10.0
    row = ((box.y + box.height / 2.0 - tray.y) * scale - 26.0) / 104.0
    (100.0 * row.floor() + along.round()).to_int_clamped(-999, 999)
  })
}

test "each tray shows the depths that are written on its blocks" {
  tab = open_tab("/")
  expect tab.texts(css("#tray .block")) == ["29.00", "31.50"]
  tab.click("Tray 2")
  expect tab.texts(css("#tray .block")) == ["34.00", "36.50"]
}

test "each row has the depths at which it begins and ends" {
  expect open_tab("/").texts(css(".row-depth")).join(" ")
    == "29.00 29.93 29.93 30.93 30.93 31.86 31.86 33.03 33.03 34.00"
}

test "the core shows rust on both sides of each stained fracture, and a rock that starts mid-piece" {
  tab = open_tab("/")
  expect tab.count(css("#tray .halo.wide")) == 10
  expect tab.count(css(`#tray .piece [fill="url(#texture-3)"]`)) == 3
}

test "the evidence for a break's cause is drawn at that break, on both of its sides" {
  tab = open_tab("/")
  expect drawn_at(tab, ".halo.wide") == [304, 310, 332, 332, 340, 340, 349, 349, 357, 357]

  // A natural fracture slants, so it takes up more of its row than any square break does.
  square = tab.bounding_boxes(css("#tray .face.drilling"))
  slanting = tab.bounding_boxes(css("#tray .face.natural, #tray .face.stained"))
  expect square.size == 14 and slanting.size == 22
  expect slanting.all(face => square.all(other => face.width > 1.5 * other.width))
}

test "a rock that starts mid-piece starts where its name does" {
  tab = open_tab("/")
  quartzite = drawn_at(tab, `.piece [fill="url(#texture-3)"]`, across: 0.0)

  // The contact slants, by about a centimeter each way.
  expect quartzite == [428, 450, 469]
  expect drawn_at(tab, `.ribbon [fill="#f6e9a6"]`, across: 0.0) == [429]
  expect drawn_at(tab, `.ribbon [fill="#f6e9a6"]`, across: 1.0) == [497]
}

test "each pin stands over its own break" {
  tab = open_tab("/")
  tray = tab.bounding_box(css("#tray"))
  centimeters = tab.bounding_boxes(css("#tray .break.stained")).map(pin => {
    (((pin.x + pin.width / 2.0 - tray.x) * 1120.0 / tray.width - 60.0) / 10.0).to_fixed(0)
  })

  expect centimeters == ["10", "32", "40", "49", "57"]
}

test "a pin is in its break's row, and shows what was marked there even if that's wrong" {
  tab = open_tab("/")
  mark(tab, "Stained", 146)
  mark(tab, "Drill", 332)
  expect drawn_at(tab, `.pin[fill="#ee7d1b"]`) == [146, 310, 340, 349, 357]
  expect tab.is_visible("32.35 m · Granite · Drill break")
}

test "a depth's tag is under its block, and a loss's is under its gap" {
  tab = open_tab("/")
  expect drawn_at(tab, ".block rect", across: 0.0) == [0, 257]
  expect drawn_at(tab, ".depth-tag rect", across: 0.0) == [0, 257]
  expect drawn_at(tab, ".loss-tag path") == [307]
}

test "the arrows have a cursor where there's nothing to mark, and Enter marks nothing there" {
  tab = open_tab("/")
  tab.focus(css("#tray"))
  for key in ["b", "right", "down"] { tab.press(key) }
  expect tab.is_visible("Tray 1, row 2, 0 cm · Run 1")
  expect tab.count(css(".cursor")) == 1 and tab.count(css(".aim")) == 0
  expect drawn_at(tab, ".cursor") == [100]
  tab.press("enter")
  expect tab.is_visible("Click one of the wooden blocks.") and not tab.is_visible("Depth block")
  expect tab.is_disabled("Undo")

  // The mouse has its own.
  point(tab, 150)
  expect tab.count(css(".cursor")) == 0
}

test "with every tool, the cursor is where the lens says after each arrow, and isn't an outline" {
  set_time_limit(120s)
  tab = open_tab("/")
  tab.focus(css("#tray"))
  tab.press(each("b", "1", "n", "s", "d", "l", "e"))

  // That crosses blocks, breaks and solid rock, drags, and goes on into the next tray.
  for key in ["right", "down", "shift+right", "right", "down", "down", "down", "down", "left"] {
    tab.press(key)
    expect tab.count(css("#tray .cursor:not(.aim)")) == 1
    at = drawn_at(tab, ".cursor")[0]
    expect tab.has_text(css(".reading"), "row {at / 100 + 1}, {at % 100} cm")
  }
}
