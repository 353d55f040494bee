import test_tabs { css, open_tab }

with test_tabs

test "each tray shows the depths that are written on its blocks" {
  tab = open_tab("/")
  expect tab.texts(css("#tray .block")) == ["29.00", "31.50"]
  tab.click("Tray 2")
  expect tab.texts(css("#tray .block")) == ["34.00", "36.50"]
}
