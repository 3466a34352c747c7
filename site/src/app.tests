import test_tabs { css, open_tab }

with test_tabs

test "the sample opens with a verdict beside each line" {
  tab = open_tab("/")
  expect tab.texts(css("h1")) == ["Slack Water"]
  expect tab.texts(css("#scene-0 .verdict")).join(", ")
    == "Safe, Safe, Safe, No picture, No picture, Safe, A001 only, Safe"
  expect tab.texts(css("#scene-1 .verdict")).join(", ")
    == "Safe, A002 only, Safe, Safe, Safe, A002 only, A002 only, B002 only, A002 only"
  expect tab.texts(css("#scene-0 .flaw")) == ["boom", "flub", "focus"]
}
