// What the well's picture draws, and at what depths.
import test_tabs { BrowserTab, css }
import ../hands { give, open_finished, open_saved }
import ../rules/lengths { Depth }
import ../rules/samples { stretched_hole }
import ../rules/screens { Meter }
import ../rules/well { well_for }

with test_tabs

// From top to bottom, in drawn meters below the ground. The finished example's water level of 20 m
// leaves three stretches above 28 m that are each drawn as 4, so below that it's 16 less than true.
fn drawn(tab: BrowserTab, selector: Str) -> List<Text> {
  cement = tab.bounding_box(css("#well .part-cement"))
  meter = tab.bounding_box(css("#well .part-clay")).y - cement.y
  tab.bounding_boxes(css("#well {selector}")).map(box => {
    [box.y, box.y + box.height].map(y => ((y - cement.y) * 12.0 / meter).to_fixed(1)).join("–")
  })
}

test "each part, the water level and each zone has its depths, and is drawn there" {
  set_time_limit(120s)
  tab = open_finished("20")
  expect tab.texts(css("#well .outer-label text")).join(" ")
    == "Cement 0.00–6.00 m Backfill 6.00–28.00 m Water level 20.00 m Clay 28.00–29.00 m "
      + "Gravel 29.00–43.40 m Zone 1 32.13–32.66 m Zone 3 36.81–37.16 m Zone 2 39.98–40.27 m"
  expect tab.texts(css("#well .inner-label")) == [
    "Plain casing 0.00–31.00 m", "Pump 30.00 m", "Screen 31.00–33.00 m",
    "Plain casing 33.00–36.00 m", "Screen 36.00–38.00 m", "Plain casing 38.00–39.00 m",
    "Screen 39.00–41.00 m", "Sump 41.00–42.00 m",
  ]

  expect drawn(tab, ".part-screen") == ["15.0–17.0", "20.0–22.0", "23.0–25.0"]
  expect drawn(tab, ".part-sump, .pump") == ["25.0–26.0", "13.5–14.5"]
  expect drawn(tab, ".part-cement, .part-gravel") == ["0.0–4.0", "13.0–27.4"]
  expect drawn(tab, ".well-zone") == ["16.1–16.7", "24.0–24.3", "20.8–21.2"]
  expect drawn(tab, ".water") == ["8.0–8.0"]

  // The key has one more.
  expect tab.count(css("#well .shortening")) == 4
  give(tab, "Water level", "37.01")
  expect tab.count(css("#well")) == 0
}

// Whether every label is whole, clear of the others, and at least 10 pixels tall.
fn is_readable(tab: BrowserTab) -> Bool {
  picture = tab.bounding_box(css("#well"))
  labels = tab.bounding_boxes(css("#well text"))
  not tab.overflows_horizontally(css("html")) and every i, it in labels {
    it.height >= 10.0
      and picture.x <= it.x
      and it.x + it.width <= picture.x + picture.width
      and it.y + it.height <= picture.y + picture.height
      and not labels[..i].any(other => other.overlaps(it))
  }
}

test "a well of 300 m with scores of parts has every label, readable on a phone and in print" {
  set_time_limit(120s)
  tab = open_saved(stretched_hole(3))
  give(tab, "Water level", "0")
  give(tab, "Screen on hand", "60")
  parts = tab.count(css(".parts li"))
  expect parts > 60 and tab.count(css("#well .inner-label")) == parts - 4
  expect tab.count(css("#well .outer-label")) == 5 + tab.count(css(".zone"))
  tab.resize(360, 800)
  expect is_readable(tab)
  tab.resize(720, 1000)
  tab.set_printing(true)
  expect is_readable(tab)
}

test "a long warning takes two lines" {
  expect lines_of(Warning { reasons: ["1 misread block", "1 skipped block"] })
    == ["Draft: 1 misread block, 1 skipped block."]
  long = Warning {
    reasons: ["1 misread block", "2 skipped blocks", "1 unplaced gap", "3 unjudged breaks"],
  }

  expect lines_of(long)
    == ["Draft: 1 misread block, 2 skipped blocks,", "1 unplaced gap, 3 unjudged breaks."]
}

test "the whole pump is drawn at its depth, clear of every break, and the fill stays as it was" {
  set_time_limit(120s)
  tab = open_finished("1")
  fill = tab.texts(css("#well .outer-label text")).join(" ")
  expect fill.contains("Cement 0.00–6.00 m Backfill 6.00–28.00 m")

  // 17 m is the middle of the backfill, where its break was. The meter of clay gives the scale.
  for (depth, breaks, drawn_depth) in [("4.50", 1, "4.5"), ("17.00", 3, "9.0")] {
    give(tab, "Pump depth", depth)
    expect tab.texts(css("#well .outer-label text")).join(" ") == fill
    expect tab.texts(css("#well .inner-label")).has("Pump {depth} m")
    for across in [1280, 360] {
      tab.resize(across, 800)
      [cement, clay, gravel, pump] = [".part-cement", ".part-clay", ".part-gravel", ".pump"].map(
        it => tab.bounding_box(css("#well {it}"))
      ) else panic("there are four")
      meter = gravel.y - clay.y
      expect ((pump.y + pump.height / 2.0 - cement.y) / meter).to_fixed(1) == drawn_depth
      expect (pump.height / meter).to_fixed(1) == "1.0"
      signs = tab.bounding_boxes(css("#well .shortening"))
      expect signs.size == breaks + 1 and not signs.any(it => it.overlaps(pump))
      expect is_readable(tab)
    }
  }
}

// The pump is a meter tall and a break is less, so a meter between their middles parts them.
test "no break comes near the pump, wherever that is" (
  water_level: Depth,
  pump: Depth,
  first: Meter,
) {
  ruler = ruler_for(well_for([max(10, first)], 30_000, pump), water_level, [])
  for stretch in ruler.shortened() {
    expect (ruler.middle(stretch) - ruler.y(pump)).abs() > F64(meter_height)
  }
}
