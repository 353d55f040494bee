// What a person reads on the page, for its tests. The words here are the tests' own, and mustn't be
// taken from the code.
import test_tabs { BrowserTab, css }

pub const no_level = "A design needs a water level. Give one above."
pub const no_well = "No well: there's nowhere to put a screen."
pub const uncovered = "Draft: the log doesn't cover the whole core."

// The order for the finished example, with a water level of 20 m.
pub const full_order = "Order 6 m of screen and 36 m of plain casing."

// The parts of that well.
pub const full_well: List<Text> = [
  "Plain casing 0.00–31.00 m", "Screen 31.00–33.00 m", "Plain casing 33.00–36.00 m",
  "Screen 36.00–38.00 m", "Plain casing 38.00–39.00 m", "Screen 39.00–41.00 m",
  "Sump 41.00–42.00 m", "Cement 0.00–6.00 m", "Backfill 6.00–28.00 m", "Clay 28.00–29.00 m",
  "Gravel 29.00–43.40 m", "Pump 30.00 m",
]

// How many of the open tray's breaks are marked as natural, as stained and as the drill's.
pub fn pins(tab: BrowserTab) -> List<Int> {
  ["natural", "stained", "drilling"].map(cause => tab.count(css("#tray .break.{cause}")))
}

// How many fractures the top of the chart says that there are, as in "27 fractures".
pub fn fracture_count(tab: BrowserTab) -> Text {
  tab.texts(css(".summary"))[0].split_text(" · ").list().reversed()[0]
}

// What the three entries' fields hold.
pub fn given(tab: BrowserTab) -> List<Text> {
  ["Water level", "Screen on hand", "Pump depth"].map(field => tab.value(field))
}

// What Well design says, above the drawing.
pub fn notes(tab: BrowserTab) -> List<Text> { tab.texts(css(".well-design .notes p")) }

pub fn parts(tab: BrowserTab) -> List<Text> { tab.texts(css(".parts li")) }

// Whether the list and the drawing each have one pump, at this depth.
pub fn has_pump_at(tab: BrowserTab, depth: Str) -> Bool {
  labels = tab.texts(css(".parts li, #well .inner-label")).filter(it => it.starts_with("Pump"))
  labels == List.filled(2, "Pump {depth} m")
}
