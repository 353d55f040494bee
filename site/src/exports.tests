import test_tabs { open_tab }
import ./hands { exported, mark }

with test_tabs

test "each sheet has its figures under their own headings" {
  tab = open_tab("/")
  expect exported(tab, "Runs (CSV)").text().lines()[..3] == [
    "from_m,to_m,recovered_m,lost_m,recovery_percent,rqd_percent,fractures,fractures_per_m",
    "29.00,31.50,2.50,0.00,100,100,1,0.4",
    "31.50,34.00,2.27,0.23,90,69,10,4.4",
  ]
  expect exported(tab, "Layers (CSV)").text().lines()[3..5]
    == ["31.39,31.90,Granite", "31.90,32.13,Core lost"]
  expect exported(tab, "Fractures (CSV)").text().lines()[..3]
    == ["depth_m,stained", "31.43,no", "32.13,yes"]
  expect exported(tab, "Zones (CSV)").text().lines()
    == ["from_m,to_m,fractures,stained", "32.13,32.66,9,5", "36.81,37.16,6,4"]
}

test "the sheets leave out no run, layer or fracture" {
  tab = open_tab("/")
  mark(tab, "Erase", 306)
  expect exported(tab, "Runs (CSV)").text().lines()[3..]
    == ["34.00,36.50,2.50,0.00,100,100,2,0.8", "36.50,39.50,3.00,0.00,100,91,7,2.3"]
  expect exported(tab, "Layers (CSV)").text().lines() == [
    "from_m,to_m,rock",
    "29.00,30.29,Gneiss",
    "30.29,31.39,Dolerite",
    "31.39,33.09,Granite",
    "33.09,33.77,Quartzite",
    `33.77,34.00,"Lost, not placed"`,
    "34.00,37.67,Quartzite",
    "37.67,39.50,Gneiss",
  ]

  fractures = exported(tab, "Fractures (CSV)").text().lines()
  expect fractures.size == 21 and fractures[20] == "38.64,no"
}

test "a sheet is a draft while one of its runs has an unjudged break" {
  tab = open_tab("/")
  expect exported(tab, "Zones (CSV)").name.ends_with("school borehole zones.csv")
  mark(tab, "Erase", 450)
  expect exported(tab, "Zones (CSV)").name.ends_with("school borehole draft zones.csv")
}

test "the picture stands by itself, and says if it's a draft" {
  tab = open_tab("/")
  mark(tab, "Erase", 48)
  picture = exported(tab, "The log as a picture (SVG)")
  expect picture.name.ends_with("school borehole draft log.svg")
  for part in [`xmlns=`, `id="symbol-0"`, "32.13–32.66 m", "Draft: 1 unjudged break."] {
    expect picture.text().contains(part)
  }
}
