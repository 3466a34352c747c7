import test_tabs { BrowserTab, css, open_tab, role }
import ../sample/sample { sample_film }
import ../steps {
  add_drive, back_up, back_up_and_check, causes, copies_listed, exported, move_take,
  open_with_a002_on_raid, reshoot_titles, revise_to, to_back_up_first, totals, verdicts,
}

with test_tabs

test "a copy only counts once it's checked" {
  set_time_limit(120s)
  tab = open_tab("/")
  for label in ["RAID", "SHUTTLE"] { add_drive(tab, label) }
  back_up(tab, "A002", "RAID")
  expect copies_listed(tab) == ["RAID: 0 of 5 takes checked, 5 unchecked"]
  expect totals(tab) == "4 6 13"
  tab.click("Mark checked: A002 on RAID")
  expect copies_listed(tab) == ["RAID: 5 of 5 takes checked"]
  expect tab.texts(css(".memory-card:has(.copies) h3")) == ["A002"]
  expect totals(tab) == "4 2 17" and to_back_up_first(tab) == ["A001", "B002"]
  expect tab.texts(css(".totals dt"))[1] == "In one place"
  expect tab.texts(css(".drive .take-count")) == ["5 takes", "0 takes"]
}

test "a lost card's takes live on in its copy, and then depend on the drive" {
  set_time_limit(120s)
  tab = open_with_a002_on_raid()
  tab.click("A002 is lost")
  expect verdicts(tab, 1, [2, 6, 7, 9]) == List.filled(4, "RAID only")
  expect totals(tab) == "4 6 13" and tab.count(css(".lane.lost")) == 0
  expect tab.texts(css(".memory-card.lost .stake")) == ["Losing it cost no lines"]
  expect tab.texts(css(".drive .stake"))[0] == "The only picture of 4 lines"
  expect to_back_up_first(tab) == ["RAID"]
  tab.click("What if RAID is unreadable?")
  expect tab.is_visible("If RAID were unreadable, the editor would lose 4 lines.")
  expect totals(tab) == "8 9 6" and tab.count(css(".lane-head.lost")) == 5
  tab.click("End preview")
  back_up_and_check(tab, "B001", "RAID")
  tab.click("B001 is lost")
  expect verdicts(tab, 0, [6]) == ["RAID only"] and totals(tab) == "4 7 12"
}

test "the take log goes by places" {
  set_time_limit(120s)
  tab = open_with_a002_on_raid()
  for step in ["A001 is lost", "A002 is lost", "Take log"] { tab.click(step) }
  expect tab.texts(css("tbody .lost .card-tag")) == ["A001", "A001"]
  expect tab.texts(css("tbody tr > :nth-child(5)")).join(" ") == "0 0 3 2 2 6 4 3 2 1 4 2 2"
  expect tab.texts(css("tbody tr > :nth-child(6)")).join(" ") == "0 0 1 0 2 1 1 0 0 0 0 0 0"
}

test "a take that's logged later has to be copied and checked too" {
  set_time_limit(120s)
  tab = open_with_a002_on_raid()
  tab.click("New take in scene 14")
  tab.type("From", "5. TEO: I'll put it down as fog.")
  tab.click(role(:radio, "A002"))
  tab.click("Log take")
  expect verdicts(tab, 2, [5, 6]) == ["A002 only", "A002 only"] and totals(tab) == "2 4 17"
  expect copies_listed(tab) == ["RAID: 5 of 6 takes checked"]
  back_up(tab, "A002", "RAID")
  expect copies_listed(tab) == ["RAID: 5 of 6 takes checked, 1 unchecked"]
  tab.click("A002 is lost")
  expect totals(tab) == "4 6 13" and reshoot_titles(tab).has("Scene 14, lines 5–6")
  expect exported(tab, "Reshoot list (CSV)")
    .contains(`"Bad light in 14A-1; Card A002 lost; Unchecked copy on RAID"`)
  tab.click("Mark checked: A002 on RAID")
  expect verdicts(tab, 2, [5, 6]) == ["RAID only", "RAID only"] and totals(tab) == "2 8 13"
}

test "going again from a take that's copied gives one that isn't" {
  set_time_limit(120s)
  tab = open_with_a002_on_raid()
  for step in ["Edit take 13A-1", "Save and go again", "Log take"] { tab.click(step) }
  expect copies_listed(tab) == ["RAID: 5 of 6 takes checked"]
}

test "a take that's moved drops out of the copy, and the others share their marks with it" {
  set_time_limit(120s)
  tab = open_with_a002_on_raid()
  move_take(tab, "13A-1", "A001")
  expect copies_listed(tab) == ["RAID: 4 of 4 takes checked"]
  expect verdicts(tab, 1, [6]) == ["A001 only"]
  move_take(tab, "13A-1", "A002")
  expect copies_listed(tab) == ["RAID: 4 of 5 takes checked"]
  expect verdicts(tab, 1, [6]) == ["A002 only"]
  for step in ["Spoil", "13C-1, line 2: on camera"] { tab.click(step) }
  expect verdicts(tab, 1, [2]) == ["A002 only"] and totals(tab) == "4 4 15"
  _ = revise_to(tab, sample_film().source.replace("#13#", "#20#"))
  expect tab.texts(css(".scene-number")) == ["12", "20", "14"]
  expect totals(tab) == "4 4 15" and copies_listed(tab) == ["RAID: 4 of 5 takes checked"]
}

test "a drive can't be removed until its copy is, and that can be undone" {
  set_time_limit(120s)
  tab = open_with_a002_on_raid()
  back_up(tab, "A002", "RAID")
  expect tab.has_text(css("dialog .alert"), "There's nothing to add.")
  for step in ["Cancel", "Edit drive RAID", "Remove"] { tab.click(step) }
  expect tab.is_visible("Remove the copies that this drive holds first.")
  for step in ["Cancel", "Remove the copy of A002 on RAID"] { tab.click(step) }
  expect totals(tab) == "4 6 13" and copies_listed(tab).is_empty()
  if each(false, true) {
    for step in ["Edit drive RAID", "Remove"] { tab.click(step) }
    expect tab.texts(css(".drive h3")) == ["SHUTTLE"]
  } else {
    tab.click("Undo")
    expect copies_listed(tab) == ["RAID: 5 of 5 takes checked"] and totals(tab) == "4 2 17"
  }
}

test "a lost drive can't be chosen or checked, and the form says if there's no other" {
  set_time_limit(120s)
  tab = open_tab("/")
  add_drive(tab, "RAID")
  back_up(tab, "A002", "RAID")
  expect tab.is_visible("Mark checked: A002 on RAID")
  tab.click("RAID is lost")
  expect tab.is_visible("Drive lost") and not tab.is_visible("Mark checked: A002 on RAID")
  tab.click("Back up A001")
  expect tab.is_disabled(role(:radio, "RAID lost")) and tab.is_disabled(css("dialog .primary"))
  expect tab.is_visible("There's no drive to copy it to. Add one first.")
}

test "the form closes when another tab removes the drive that it offers" {
  set_time_limit(120s)
  tab = open_with_a002_on_raid()
  other = open_tab("/")
  tab.click("Back up A002")
  tab.click(role(:radio, "SHUTTLE"))
  for step in ["Edit drive SHUTTLE", "Remove"] { other.click(step) }
  expect tab.count(css("dialog form")) == 0 and tab.texts(css(".drive h3")) == ["RAID"]
}

test "a drive that's renamed keeps its copy, and has its new label everywhere" {
  set_time_limit(120s)
  tab = open_with_a002_on_raid()
  for step in ["A002 is lost", "Edit drive RAID"] { tab.click(step) }
  tab.type("Label", "VAULT")
  tab.click("Save")
  expect copies_listed(tab) == ["VAULT: 5 of 5 takes checked"]
  expect verdicts(tab, 1, [2]) == ["VAULT only"] and totals(tab) == "4 6 13"
  expect tab.texts(css(".first-backups")) == ["Back up first: VAULT"]
  tab.click("VAULT is lost")
  expect totals(tab) == "8 9 6" and reshoot_titles(tab)[1] == "Scene 13, line 2"
  expect causes(tab, 2) == ["Card A002 lost", "Drive VAULT lost"]
}
