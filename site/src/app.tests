// The page as a whole, at each size and on paper.
import test_tabs { css, open_tab, wait }
import ./eyes { pins }
import ./hands { spot }

with test_tabs

test "the page fits a phone, a tablet and a laptop" {
  tab = open_tab("/")
  for width in [360, 800, 1100, 1280] {
    tab.resize(width, 800)
    expect not tab.overflows_horizontally(css("html"))
  }

  expect not tab.bounding_box(css("table")).overlaps(tab.bounding_box(css(".log")))
  expect not tab.overflows_horizontally(css("td", text: "69% Fair"))
}

test "a printout has the log and the findings, without the bench" {
  tab = open_tab("/")
  expect tab.is_visible(css("#tray"))
  tab.set_printing(true)
  expect tab.is_visible(css("#chart")) and tab.is_visible(css("table"))
  expect not tab.is_visible(css("#tray"))
}

test "no panic comes of clicking and typing at random" {
  set_time_limit(120s)
  open_tab("/").run_random_steps(50)
}

test "on a phone the tray can be enlarged, and a tap still finds its break" {
  tab = open_tab("/")
  tab.resize(390, 800)
  tab.click("Enlarge the tray")
  expect tab.bounding_box(css("#tray")).width > 800.0
  wait(1s)
  (x, y) = spot(310)
  tab.finger_down(css("#tray"), x, y)
  tab.finger_up()
  expect pins(tab) == [7, 4, 7] and not tab.overflows_horizontally(css("html"))

  tab.click("Next to log")
  expect 0.0 < tab.bounding_box(css(".spotlight")).x < 390.0
}
