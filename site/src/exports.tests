// What's in the sheets, the pictures and the report. The names of drafts are in draft.tests.
import test_tabs { BrowserTab, css, open_tab, role }
import ./eyes { no_well, uncovered }
import ./hands { exported, give, mark, open_finished, well_picture }

with test_tabs

test "each sheet has its figures under their own headings" {
  tab = open_tab("/")
  expect exported(tab, "Runs (CSV)").text().lines()[..3] == [
    "from_m,to_m,recovered_m,lost_m,recovery_percent,rqd_percent,fractures,fractures_per_m",
    "29.00,31.50,2.50,0.00,100,100,1,0.4",
    "31.50,34.00,2.27,0.23,90,69,10,4.4",
  ]
  expect exported(tab, "Layers (CSV)").text().lines()[3..5]
    == ["31.39,31.90,Granite", "31.90,32.13,Core lost"]
  expect exported(tab, "Fractures (CSV)").text().lines()[..3]
    == ["depth_m,stained", "31.43,no", "32.13,yes"]
  expect exported(tab, "Zones (CSV)").text().lines()
    == ["from_m,to_m,fractures,stained", "32.13,32.66,9,5", "36.81,37.16,6,4"]
}

test "the sheets leave out no run, layer or fracture" {
  tab = open_tab("/")
  mark(tab, "Erase", 306)
  expect exported(tab, "Runs (CSV)").text().lines()[3..]
    == ["34.00,36.50,2.50,0.00,100,100,2,0.8", "36.50,39.50,3.00,0.00,100,91,7,2.3"]
  expect exported(tab, "Layers (CSV)").text().lines() == [
    "from_m,to_m,rock",
    "29.00,30.29,Gneiss",
    "30.29,31.39,Dolerite",
    "31.39,33.09,Granite",
    "33.09,33.77,Quartzite",
    `33.77,34.00,"Lost, not placed"`,
    "34.00,37.67,Quartzite",
    "37.67,39.50,Gneiss",
  ]

  fractures = exported(tab, "Fractures (CSV)").text().lines()
  expect fractures.size == 21 and fractures[20] == "38.64,no"
}

test "the picture stands by itself, and says if it's a draft" {
  tab = open_tab("/")
  mark(tab, "Erase", 48)
  picture = exported(tab, "The log as a picture (SVG)")
  expect picture.name.ends_with("school borehole draft log.svg")
  for part in [`xmlns=`, `id="symbol-0"`, "32.13–32.66 m", "Draft: 1 unjudged break."] {
    expect picture.text().contains(part)
  }
}

test "the Well sheet has the pipe, then the fill, and then the pump" {
  set_time_limit(120s)
  tab = open_finished("20")
  sheet = exported(tab, "Well (CSV)")
  expect sheet.name == "Clinic well.csv"
  expect sheet.text().lines() == [
    "from_m,to_m,part",
    "0.00,31.00,Plain casing",
    "31.00,33.00,Screen",
    "33.00,36.00,Plain casing",
    "36.00,38.00,Screen",
    "38.00,39.00,Plain casing",
    "39.00,41.00,Screen",
    "41.00,42.00,Sump",
    "0.00,6.00,Cement",
    "6.00,28.00,Backfill",
    "28.00,29.00,Clay",
    "29.00,43.40,Gravel",
    "30.00,30.00,Pump",
  ]

  picture = exported(tab, well_picture)
  expect picture.name == "Clinic well.svg" and not picture.text().contains("Draft")
  for part in [`xmlns=`, `id="material-1"`, "39.00–41.00 m"] {
    expect picture.text().contains(part)
  }
}

fn well_exports(tab: BrowserTab) -> List<Text> {
  tab.click("Export")
  items = tab.texts(role(:menuitem))
  tab.press("escape")
  items.filter(it => it.lower_ascii().contains("well"))
}

test "Export offers a well only when there is one" {
  set_time_limit(120s)
  tab = open_finished("")
  expect well_exports(tab).is_empty()
  give(tab, "Water level", "37")
  expect well_exports(tab) == [well_picture, "Well (CSV)"]
  give(tab, "Water level", "37.01")
  expect well_exports(tab).is_empty()
}

test "a printout has any design, with both of its warnings and without its fields" {
  set_time_limit(120s)
  tab = open_tab("/")
  tab.set_printing(true)
  expect not tab.is_visible(css(".well-design"))

  tab.set_printing(false)
  mark(tab, "Erase", 48)
  give(tab, "Water level", "20")
  give(tab, "Screen on hand", "4")
  expect tab.is_visible(css(".entries")) and not tab.is_visible(css(".given"))
  tab.set_printing(true)
  expect tab.texts(css(".well-design p")) == [
    "Water level: 20.00 m. Screen on hand: 4 m.",
    "Draft: 1 unjudged break.",
    uncovered,
    "Order 4 m of screen and 35 m of plain casing.",
  ]
  expect tab.texts(css("#well .warning-line")) == ["Draft: 1 unjudged break.", uncovered]
  expect tab.texts(css(".parts li")).size == 10 and not tab.is_visible(css(".entries"))
}

test "with no well, a printout says so and what was left out, and has no drawing or parts" {
  set_time_limit(120s)
  tab = open_finished("37.01")
  tab.set_printing(true)
  expect tab.texts(css(".well-design p"))
    == ["Water level: 37.01 m. Screen on hand: no limit.", no_well, "Left out: 6 m too shallow."]
  expect tab.count(css("#well, .parts")) == 0
}
