// The screens, the parts and the order, as the section and the zones' cards show them.
import test_tabs { BrowserTab, css, open_tab }
import ../eyes { full_order, full_well, no_level, no_well, notes, parts, uncovered }
import ../hands { drill_hole, exported, give, give_depth, mark, open_finished, sweep }

with test_tabs

fn cards(tab: BrowserTab) -> List<Text> { tab.texts(css(".zone .screened")) }

// The depths of each part that has a label, as in "31–33, 36–38".
fn depths(tab: BrowserTab, label: Str) -> Text {
  parts(tab)
    .filter(it => it.starts_with(label))
    .map(it => it.replace("{label} ", "").replace(".00", "").replace(" m", ""))
    .join(", ")
}

test "the example has a design once it has a water level, which undo takes away" {
  set_time_limit(120s)
  tab = open_tab("/")
  expect notes(tab) == [no_level] and parts(tab).is_empty() and cards(tab).is_empty()
  give(tab, "Water level", "20")
  expect ["Screen", "Sump", "Pump", "Gravel"].map(label => depths(tab, label))
    == ["31–33, 36–38", "38–39", "30", "29–39.50"]
  expect notes(tab) == [uncovered, "Order 4 m of screen and 35 m of plain casing."]
  expect tab.count(css(".findings > .caution, #chart .caution")) == 0

  designed = parts(tab)
  tab.click("Undo")
  expect notes(tab) == [no_level] and parts(tab).is_empty() and cards(tab).is_empty()
  tab.click("Redo")
  tab.reload()
  expect parts(tab) == designed
}

test "without a log there's no design, and the section says all that's missing" {
  set_time_limit(120s)
  no_log = "A design needs a log. Mark two depth blocks."
  tab = open_tab("/")
  drill_hole(tab, "Market")
  expect notes(tab) == [no_log, no_level]
  give(tab, "Water level", "0")
  give_depth(tab, 3, "20")
  expect notes(tab) == [no_log] and parts(tab).is_empty()
}

test "a finished log has no warning, until its last block or its first is erased" {
  set_time_limit(120s)
  tab = open_finished("20")
  expect notes(tab) == [full_order] and parts(tab) == full_well
  expect cards(tab) == ["9 of 9 screened", "6 of 6 screened", "6 of 6 screened"]
  expect tab.texts(css(".parts .first")) == ["Cement 0.00–6.00 m", "Pump 30.00 m"]

  tab.click("Tray 3")
  mark(tab, "Erase", 1470)
  expect parts(tab)[..7] == full_well[..7] and depths(tab, "Gravel") == "29–42"
  expect notes(tab) == [uncovered, full_order, "Drill on to 42.00 m."]

  // A log that ends just where the pipe does is deep enough.
  give_depth(tab, 1273, "42")
  expect notes(tab) == ["Draft: 1 misread block.", uncovered, full_order]

  for target in ["Undo", "Undo", "Tray 1"] { tab.click(target) }
  mark(tab, "Erase", 3)
  expect notes(tab) == [uncovered, full_order]
}

test "a lower water level leaves out the upper screens, and at last the well" {
  set_time_limit(120s)
  tab = open_finished("28")
  expect notes(tab) == [full_order] and parts(tab) == full_well
  give(tab, "Water level", "28.01")
  expect depths(tab, "Screen") == "32–33, 36–38, 39–41" and depths(tab, "Pump") == "31"
  expect notes(tab)[1..] == ["Left out: 1 m too shallow."]
  give(tab, "Water level", "37")
  expect depths(tab, "Screen") == "40–41"
  expect cards(tab) == ["0 of 9 screened", "5 of 6 screened", "0 of 6 screened"]
  give(tab, "Water level", "37.01")
  expect notes(tab) == [no_well, "Left out: 6 m too shallow."]
  expect parts(tab).is_empty() and cards(tab)[1] == "0 of 6 screened"
}

test "too little screen goes to the most fractured meters" {
  set_time_limit(120s)
  tab = open_finished("28.01")
  give(tab, "Screen on hand", "3")
  expect depths(tab, "Screen") == "32–33, 37–38, 40–41"
  expect cards(tab) == ["9 of 9 screened", "5 of 6 screened", "4 of 6 screened"]
  expect notes(tab) == [
    "Order 3 m of screen and 39 m of plain casing.",
    "Left out: 1 m too shallow, 2 m for lack of screen.",
  ]
  give(tab, "Screen on hand", "1")
  expect ["Screen", "Sump", "Gravel"].map(label => depths(tab, label))
    == ["32–33", "33–34", "30–43.40"]
}

test "a tie goes to the more stained meter, and then to the deeper" {
  set_time_limit(120s)
  tab = open_finished("20")
  give(tab, "Screen on hand", "5")
  mark(tab, "Stained", 250)
  expect depths(tab, "Screen") == "32–33, 36–38, 39–41"
  expect notes(tab)[1..] == ["Left out: 1 m for lack of screen."]
  tab.click("Tray 3")
  mark(tab, "Natural", 1119)
  expect depths(tab, "Screen") == "31–33, 36–38, 40–41"
}

test "a zone that ends on a joint has screen below it" {
  set_time_limit(120s)
  tab = open_finished("20")
  tab.click("Tray 2")
  sweep(tab, "Drill", 817, 831)
  expect tab.texts(css(".zone strong"))[2] == "36.81–37.00 m" and cards(tab)[2] == "3 of 3 screened"
  expect depths(tab, "Screen") == "31–33, 36–38, 39–41"
  mark(tab, "Drill", 814)
  expect cards(tab).size == 2 and depths(tab, "Screen") == "31–33, 39–41"
}

test "a long loss is screened from 10 m down, and the design carries the log's warning" {
  set_time_limit(120s)
  tab = open_finished("1")
  give_depth(tab, 3, "2.9")
  mark(tab, "Erase", 260)
  expect tab.texts(css(".layer-label"))
    .any(it => it.starts_with("Core lost") and it.ends_with("5.80–32.13 m"))
  expect ["Screen", "Pump", "Backfill"].map(label => depths(tab, label))
    == ["10–33, 36–38, 39–41", "9", "6–7"]
  expect notes(tab) == [
    "Draft: 1 misread block, 1 skipped block.",
    "Order 27 m of screen and 15 m of plain casing.",
    "Left out: 5 m too shallow.",
  ]
  mark(tab, "Erase", 306)
  expect depths(tab, "Screen") == "36–38, 39–41" and notes(tab)[2] == "Left out: 2 m too shallow."
}

test "a screen can end at 300 m, and she's then told to drill on for the sump" {
  set_time_limit(120s)
  tab = open_finished("20")
  tab.click("Tray 3")
  give_depth(tab, 1470, "300")
  mark(tab, "Loss", 1450)
  expect exported(tab, "Layers (CSV)").text().lines().has("43.22,299.82,Core lost")
  expect depths(tab, "Screen") == "31–33, 36–38, 39–41, 43–300" and depths(tab, "Sump") == "300–301"
  expect notes(tab) == [
    "Draft: 1 misread block.",
    "Order 263 m of screen and 38 m of plain casing.",
    "Drill on to 301.00 m.",
  ]
}
