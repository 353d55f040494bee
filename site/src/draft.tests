// When the log or the design is called a draft, and how the page and the files say so.
import test_tabs { BrowserTab, css, open_tab }
import ./eyes { notes, uncovered }
import ./hands { exported, give, give_depth, mark, open_finished, open_saved, sweep, well_picture }
import ./rules/core { Block, Break, Core }
import ./rules/hole { Hole }
import ./rules/rocks { Rock }

with test_tabs

// What the chart and the findings both say, which is empty if there's no warning.
fn warning(tab: BrowserTab) -> Text {
  words = tab.texts(css(".findings .caution"))
  if tab.texts(css("#chart .caution")) != words { panic("the chart and the findings disagree") }
  words.join("")
}

fn first_run(tab: BrowserTab) -> List<Text> {
  tab.texts(css("tbody td")).filter(it => not it.is_empty())[1..7]
}

test "an unplaced gap makes a draft" {
  tab = open_tab("/")
  expect warning(tab) == ""
  mark(tab, "Erase", 306)
  expect tab.texts(css(".zone strong"))[0] == "31.90–32.43 m"
  expect warning(tab) == "Draft: 1 unplaced gap."
  expect exported(tab, "Zones (CSV)").name.ends_with("school borehole draft zones.csv")

  tab.click("Undo")
  expect tab.texts(css(".zone strong"))[0] == "32.13–32.66 m" and warning(tab) == ""
  expect exported(tab, "Zones (CSV)").name.ends_with("school borehole zones.csv")
}

test "a skipped block makes a draft, but nothing above the first marked block does" {
  tab = open_tab("/")
  mark(tab, "Erase", 260)
  expect first_run(tab) == ["29.00–34.00", "5.00", "4.77 95%", "0.23", "11 2.3/m", "84% Good"]
  expect warning(tab) == "Draft: 1 skipped block."

  for at in [3, 306] { mark(tab, "Erase", at) }
  expect tab.has_text(css(".summary"), "34.00–39.50 m") and warning(tab) == ""
}

test "a misread block makes a draft, and is the next to log" {
  tab = open_tab("/")
  give_depth(tab, 3, "2.9")
  expect first_run(tab)[..4] == ["2.90–31.50", "28.60", "2.50 8%", "26.10"]
  expect warning(tab) == "Draft: 1 misread block."
  expect tab.texts(css(".left"))[0] == "3 left"

  for target in ["Natural", "Tray 2", "Next to log"] { tab.click(target) }
  expect tab.attribute("Block", "aria-pressed") == "true" and tab.is_visible("Block at 2.90 m")
  give_depth(tab, 3, "29.00")
  expect warning(tab) == "" and tab.texts(css(".left"))[0] == "2 left"
}

test "the last marked block is in the log too" {
  tab = open_tab("/")
  tab.click("Tray 3")
  give_depth(tab, 1067, "39.51")
  expect warning(tab) == "Draft: 1 misread block."
  mark(tab, "Erase", 1067)
  expect tab.has_text(css(".summary"), "29.00–36.50 m") and warning(tab) == ""
}

test "a misread block keeps a hole from being all logged" {
  set_time_limit(120s)
  tab = open_tab("/")
  tab.click("Tray 3")
  give_depth(tab, 1273, "41.50")
  give_depth(tab, 1470, "43.41")
  for tool in ["Granite", "Drill"] { sweep(tab, tool, 1071, 1467) }
  expect tab.texts(css(".left")) == ["1 left", "Done", "Done", "Done"]
  expect warning(tab) == "Draft: 1 misread block." and not tab.is_visible("All logged")
  give_depth(tab, 1470, "43.40")
  expect warning(tab) == "" and tab.is_disabled("All logged")
}

const all_four = "Draft: 1 misread block, 2 skipped blocks, 1 unplaced gap, 13 unjudged breaks."

fn open_with_all_four() -> BrowserTab {
  tab = open_tab("/")
  give_depth(tab, 3, "2.9")
  for at in [260, 306] { mark(tab, "Erase", at) }
  tab.click("Tray 3")
  give_depth(tab, 1470, "43.40")
  tab
}

// Whether neither warning is cut off, or has anything else of the chart's over it.
fn is_shown_whole(tab: BrowserTab) -> Bool {
  (chart, line) = (tab.bounding_box(css("#chart")), tab.bounding_box(css("#chart .caution")))
  chart.x <= line.x
    and line.x + line.width <= chart.x + chart.width
    and not tab.bounding_boxes(css("#chart text:not(.caution)")).any(it => it.overlaps(line))
    and not tab.overflows_horizontally(css("html, .findings .caution"))
}

test "the warning counts each kind in order, on the page, in the picture and in print" {
  set_time_limit(120s)
  tab = open_with_all_four()
  expect warning(tab) == all_four and is_shown_whole(tab)
  expect exported(tab, "The log as a picture (SVG)").text().contains(">{all_four}<")
  tab.set_printing(true)
  expect warning(tab) == all_four and is_shown_whole(tab)
}

test "the design carries the log's warning, and its picture has two counts to a line" {
  set_time_limit(120s)
  tab = open_finished("20")
  give_depth(tab, 3, "28")
  for at in [260, 306] { mark(tab, "Erase", at) }
  words = "Draft: 1 misread block, 1 skipped block, 1 unplaced gap."
  expect warning(tab) == words and notes(tab)[0] == words
  expect tab.texts(css("#well .warning-line"))
    == ["Draft: 1 misread block, 1 skipped block,", "1 unplaced gap."]
}

// It has more blocks, gaps and breaks than six trays ever do, and every second block is misread.
fn worst_hole() -> Hole {
  var core = Core { rocks: [], breaks: [], blocks: [], gaps: [] }
  for run in 0..=20 {
    at = core.rocks.size
    core.blocks.push(Block { at, depth: 1000 + 150 * run })
    core.rocks.grow_by(7, none)
    if run == 20 { break }
    core.rocks.grow_by(93, Rock.shale)
    for piece in 1..=9 {
      core.breaks.push(Break { at: at + 10 * piece, cause: :drilling })
    }

    core.gaps.push(at + 50)
  }

  var hole = Hole(core)
  for i in 0..=20 by 2 {
    hole.mark_block(Block { at: core.blocks[i].at, depth: core.blocks[i].depth + 1 })
  }

  hole
}

test "the longest warning is shown whole, on a laptop, on a phone and in print" {
  set_time_limit(120s)
  tab = open_saved(worst_hole(), ground: :basin)
  expect warning(tab)
    == "Draft: 11 misread blocks, 10 skipped blocks, 20 unplaced gaps, 180 unjudged breaks."
  expect is_shown_whole(tab)
  tab.resize(360, 800)
  expect is_shown_whole(tab)
  tab.resize(800, 1100)
  tab.set_printing(true)
  expect is_shown_whole(tab)
}

test "a sheet is a draft while one of its runs has an unjudged break" {
  tab = open_tab("/")
  expect exported(tab, "Zones (CSV)").name.ends_with("school borehole zones.csv")
  mark(tab, "Erase", 450)
  expect exported(tab, "Zones (CSV)").name.ends_with("school borehole draft zones.csv")
}

test "a draft log makes drafts of the well's files too" {
  set_time_limit(120s)
  tab = open_finished("20")
  mark(tab, "Erase", 48)
  expect exported(tab, "Well (CSV)").name == "Clinic draft well.csv"
  picture = exported(tab, well_picture)
  expect picture.name == "Clinic draft well.svg"
    and picture.text().contains("Draft: 1 unjudged break.")
}

test "a log that stops short makes drafts of the well's files, and of no others" {
  set_time_limit(120s)
  tab = open_tab("/")
  give(tab, "Water level", "20")
  expect exported(tab, "Well (CSV)").name.ends_with("school borehole draft well.csv")
  expect exported(tab, "Zones (CSV)").name.ends_with("school borehole zones.csv")
  expect exported(tab, "The log as a picture (SVG)").name.ends_with("school borehole log.svg")
  picture = exported(tab, well_picture)
  expect picture.name.ends_with("school borehole draft well.svg")
    and picture.text().contains(uncovered)
}
