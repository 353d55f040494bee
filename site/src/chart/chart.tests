// What the log's chart draws, and at what depths.
import test_tabs { BrowserTab, css, open_tab }
import ../hands { mark, point, sweep }

with test_tabs

fn words(tab: BrowserTab, selector: Str) -> Text { tab.texts(css("#chart {selector}")).join(" | ") }

// The depths that each of some elements covers, as they're really drawn. The example's 10.50 m take
// up 600 of the chart's 720 units, from 80 down.
fn drawn_depths(tab: BrowserTab, selector: Str) -> List<(Int, Int)> {
  chart = tab.bounding_box(css("#chart"))
  tab.bounding_boxes(css(selector)).map(box => {
    top = (box.y - chart.y) / chart.height
    (depth_at(top), depth_at(top + box.height / chart.height))
  })
}

fn depth_at(share: F64) -> Int {
  2900 + ((share * 720.0 - 80.0) * 1050.0 / 600.0).round().to_int_clamped(-999, 9999)
}

test "the layers are labeled, and drawn at their depths" {
  tab = open_tab("/")
  expect words(tab, ".layer-label text")
    == "Gneiss | 29.00–30.29 m | Dolerite | 30.29–31.39 m"
      + " | Granite | 31.39–31.90 m | Core lost | 31.90–32.13 m | Granite | 32.13–33.32 m"
      + " | Quartzite | 33.32–37.67 m | Gneiss | 37.67–39.50 m"
  expect drawn_depths(tab, `.layer [fill="url(#symbol-0)"]`) == [(3139, 3190), (3213, 3332)]
  expect drawn_depths(tab, ".tick path").map(it => meters(it.0)) == tab.texts(css(".tick text"))
}

test "each run has its recovery and its RQD, and the whole hole has its totals" {
  tab = open_tab("/")
  expect words(tab, ".recovery text") == "100 | 90 | 100 | 100"
  expect words(tab, ".rqd text") == "100 | 69 | 100 | 91"
  expect words(tab, ".summary") == "29.00–39.50 m · 97% recovered · RQD 90% · 20 fractures"
  expect drawn_depths(tab, ".rqd .bar") == [(2900, 3150), (3150, 3400), (3400, 3650), (3650, 3950)]

  bars = tab.bounding_boxes(css(".rqd .bar"))
  expect (bars[1].width / bars[0].width).to_fixed(2) == "0.69"
}

test "the fractures are drawn at their depths, and the other breaks aren't" {
  tab = open_tab("/")
  expect drawn_depths(tab, ".column line").map(it => it.0) == [
    3143, 3213, 3217, 3222, 3228, 3235, 3243, 3252, 3260, 3266,
    3323, 3448, 3528, 3681, 3690, 3700, 3704, 3708, 3716, 3864,
  ]
  expect tab.count(css(`.column line[x1="-10"]`)) == 9
}

test "the most broken zones are highlighted, until their breaks are blamed on the drill" {
  tab = open_tab("/")
  expect drawn_depths(tab, ".zone-band") == [(3213, 3266), (3681, 3716)]
  sweep(tab, "Drill", 330, 370)
  expect words(tab, ".zone-label text")
    == "2 | 32.13–32.28 m | 4 fractures | 1 stained | 1 | 36.81–37.16 m | 6 fractures | 4 stained"
}

test "a loss that isn't marked is shown at the bottom of its run" {
  tab = open_tab("/")
  mark(tab, "Erase", 306)
  expect words(tab, ".layer-label text").contains("Lost, not placed | 33.77–34.00 m")
}

test "the chart shows the open tray and the pointer, and a click on it finds the core" {
  tab = open_tab("/")
  point(tab, 332)
  expect drawn_depths(tab, ".open-tray, .pointed") == [(2900, 3400), (3235, 3235)]

  // That's 36.10 m, which is in the 41 cm piece that begins the second tray's third row.
  tab.point_at(css("#links"), 180.0, 486.0)
  tab.pointer_down()
  tab.pointer_up()
  expect drawn_depths(tab, ".open-tray") == [(3400, 3886)]
  expect tab.attribute(css(".spotlight"), "transform") == "translate(60 254)"
  expect tab.attribute(css(".spotlight"), "width") == "410"
}

test "lost core is crossed out, a rock has its own color, and the first zone stands out most" {
  tab = open_tab("/")
  expect drawn_depths(tab, ".layer path") == [(3190, 3213)]
  expect drawn_depths(tab, `.zone-band[opacity="0.38"]`) == [(3213, 3266)]
  colors = [0, 1, 2, 3].map(rock => tab.attribute(css("#symbol-{rock} rect"), "fill") else "")
  expect colors == ["#f5b3ad", "#c9c0e3", "#93c7a4", "#f6e9a6"]
}

test "a zone's band shows on both sides of the column, and runs under no label" {
  tab = open_tab("/")
  column = tab.bounding_boxes(css(".layer"))[0]
  labels = tab.bounding_boxes(css(".layer-label text"))
  for band in tab.bounding_boxes(css(".zone-band")) {
    expect band.x < column.x and column.x + column.width < band.x + band.width
    expect labels.all(label => band.x + band.width < label.x)
  }
}
