import test_tabs { BrowserTab, TestFile, open_tab }
import ./hands { mark }

with test_tabs

fn exported(tab: BrowserTab, item: Str) -> TestFile {
  tab.click("Export")
  tab.click(item)
  tab.downloads().last() else panic("nothing was downloaded")
}

test "each sheet has its figures under their own headings" {
  tab = open_tab("/")
  expect exported(tab, "Runs (CSV)").text().lines()[..3] == [
    "from_m,to_m,recovered_m,lost_m,recovery_percent,rqd_percent,fractures,fractures_per_m",
    "29.00,31.50,2.50,0.00,100,100,1,0.4",
    "31.50,34.00,2.27,0.23,90,69,10,4.4",
  ]
  expect exported(tab, "Layers (CSV)").text().lines()[3..5]
    == ["31.39,31.90,Granite", "31.90,32.13,Core lost"]
  expect exported(tab, "Fractures (CSV)").text().lines()[..3]
    == ["depth_m,stained", "31.43,no", "32.13,yes"]
  expect exported(tab, "Zones (CSV)").text().lines()
    == ["from_m,to_m,fractures,stained", "32.13,32.66,9,5", "36.81,37.16,6,4"]
}

test "the picture stands by itself, and says if it's a draft" {
  tab = open_tab("/")
  mark(tab, "Erase", 48)
  picture = exported(tab, "The log as a picture (SVG)")
  expect picture.name.ends_with("school borehole draft log.svg")
  for part in [`xmlns=`, `id="symbol-0"`, "32.13–32.66 m", "leave out 1 unjudged break."] {
    expect picture.text().contains(part)
  }
}
