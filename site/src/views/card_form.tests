import test_tabs { css, open_tab, role }
import ../steps { add_drive }

with test_tabs

test "a card is added under the next label, and can't be renamed to another's" {
  tab = open_tab("/")
  tab.click("Add a card")
  tab.click("Save")
  tab.click("Edit card A001")
  tab.type("Label", "b003")
  tab.click("Save")
  expect tab.is_visible("Another card has that label.")
  tab.type("Label", "Drone")
  tab.click("Save")
  expect tab.texts(css(".memory-card h3")) == ["Drone", "A002", "B001", "B002", "B003"]
  expect tab.texts(css("#line-0-6 .verdict")) == ["Drone only"]
}

test "a card that holds takes can't be removed" {
  tab = open_tab("/")
  tab.click("Edit card A001")
  tab.click("Remove")
  expect tab.is_visible("Move this card's takes to another card first.")
  expect tab.count(css(".memory-card")) == 4
}

test "a what-if about a removed card doesn't pass to the next one that's added" {
  tab = open_tab("/")
  for step in ["Add a card", "Save", "What if B003 is unreadable?"] { tab.click(step) }
  expect tab.is_visible("If B003 were unreadable, the editor would lose no lines.")
  for step in ["Edit card B003", "Remove", "Add a card", "Save"] { tab.click(step) }
  expect tab.count(css(".what-if")) == 0
}

test "a drive is added, renamed and removed as a card is, and is listed after the cards" {
  tab = open_tab("/")
  add_drive(tab, " ")
  expect tab.is_visible("Give the drive a label.")
  tab.click("Cancel")
  for label in ["RAID 1", "SHUTTLE"] { add_drive(tab, label) }
  for step in ["Add a card", "Save", "Edit drive RAID 1"] { tab.click(step) }
  tab.type("Label", "RAID")
  tab.click("Save")
  expect tab.texts(css(".memory-card h3")).join(" ") == "A001 A002 B001 B002 B003 RAID SHUTTLE"
  expect tab.texts(css(".ink-4:not(.drive) h3")) == ["B003"]
  for step in ["Edit drive RAID", "Remove"] { tab.click(step) }
  expect tab.texts(css(".drive h3")) == ["SHUTTLE"]
}

test "a card and a drive can't share a label" {
  tab = open_tab("/")
  add_drive(tab, "RAID")
  add_drive(tab, "a002")
  expect tab.is_visible("A card already has that label.")
  for step in ["Cancel", each("Add a card", "Edit card A001", "Add a drive")] { tab.click(step) }
  tab.type("Label", "raid")
  tab.click("Save")
  expect tab.is_visible("A drive already has that label.")
  expect tab.texts(css(".memory-card h3")).join(" ") == "A001 A002 B001 B002 RAID"
}

test "a drive isn't offered for a take" {
  tab = open_tab("/")
  add_drive(tab, "RAID")
  tab.click("New take in scene 12")
  expect tab.texts(css("dialog .card-tag")) == ["A001", "A002", "B001", "B002"]
  expect tab.is_checked(role(:radio, "B002"))
}
