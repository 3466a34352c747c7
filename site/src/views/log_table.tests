import test_tabs { css, open_tab }

with test_tabs

test "the log says what each take is worth" {
  tab = open_tab("/")
  tab.click("A001 is lost")
  tab.click("Take log")
  expect tab.texts(css("tbody .card-tag"))[..5].join(" ") == "A001 A001 B001 A002 B001"
  expect tab.texts(css("tbody tr > :nth-child(5)")).join(" ") == "0 0 3 2 2 6 4 3 2 1 4 2 2"
  expect tab.texts(css("tbody tr > :nth-child(6)")).join(" ") == "0 0 1 0 2 1 1 0 0 0 0 0 0"
  tab.click("14C-1")
  tab.click("Delete")
  expect tab.count(css("tbody .card-tag")) == 12
}
