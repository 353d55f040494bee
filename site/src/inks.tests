// The colors that are meant to match, as the tray, the log and the well draw them.
import test_tabs { BrowserTab, css }
import ./hands { mark, open_finished }

with test_tabs

// Whether there are some of these elements, and all have this color.
fn are_inked(tab: BrowserTab, selector: Str, attribute: Str, color: Str) -> Bool {
  0 < tab.count(css(selector)) == tab.count(css("{selector}[{attribute}='{color}']"))
}

test "fractures, zones and water are blue, and rust and warnings are orange" {
  set_time_limit(120s)
  tab = open_finished("20")
  mark(tab, "Erase", 48)
  for selector in [".break.natural .pin", ".zone-band", ".well-zone"] {
    expect are_inked(tab, selector, "fill", "#1f9bde")
  }

  expect are_inked(tab, ".column line[x1='-4']", "stroke", "#1178b8")
  expect are_inked(tab, ".zone-label path[fill]", "fill", "#1178b8")
  expect are_inked(tab, "#well g:has(> .water)", "stroke", "#1178b8")
  expect are_inked(tab, ".column line[x1='-10']", "stroke", "#cf5a00")
  for selector in ["#chart .caution", ".warning-line"] {
    expect are_inked(tab, selector, "fill", "#cf5a00")
  }
}
