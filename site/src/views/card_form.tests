import test_tabs { css, open_tab }

with test_tabs

test "a card is added under the next label, and can't be renamed to another's" {
  tab = open_tab("/")
  tab.click("Add a card")
  tab.click("Save")
  tab.click("Edit card A001")
  tab.type("Label", "b003")
  tab.click("Save")
  expect tab.is_visible("Another card has that label.")
  tab.type("Label", "Drone")
  tab.click("Save")
  expect tab.texts(css(".memory-card h3")) == ["Drone", "A002", "B001", "B002", "B003"]
  expect tab.texts(css("#line-0-6 .verdict")) == ["Drone only"]
}

test "a card that holds takes can't be removed" {
  tab = open_tab("/")
  tab.click("Edit card A001")
  tab.click("Remove")
  expect tab.is_visible("Move this card's takes to another card first.")
  expect tab.count(css(".memory-card")) == 4
}

test "a what-if about a removed card doesn't pass to the next one that's added" {
  tab = open_tab("/")
  for step in ["Add a card", "Save", "What if B003 is unreadable?"] { tab.click(step) }
  expect tab.is_visible("If B003 were unreadable, the editor would lose no lines.")
  for step in ["Edit card B003", "Remove", "Add a card", "Save"] { tab.click(step) }
  expect tab.count(css(".what-if")) == 0
}
