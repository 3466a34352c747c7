import json
import test_tabs { BrowserTab, css, open_tab, role }
import ../rules/cards { ids_of }
import ../rules/fixtures { add_checked_copy, drawn }
import ../rules/production { Production }
import ../steps {
  add_drive, back_up, back_up_and_check, causes, copies_listed, exported, move_take, open_project,
  open_with_a002_on_raid, open_with_script, reshoot_titles, totals, verdicts,
}

with test_tabs

fn refusal(tab: BrowserTab, card: Str) -> List<Text> {
  tab.click("{card} is wiped")
  expect not tab.is_checked("{card} is wiped")
  tab.texts(css(".memory-card [role=alert]"))
}

fn ready_to_wipe(tab: BrowserTab) -> List<Text> { tab.texts(css(".memory-card:has(.ready) h3")) }

fn open_with_a002_wiped() -> BrowserTab {
  tab = open_with_a002_on_raid()
  back_up_and_check(tab, "A002", "SHUTTLE")
  tab.click("A002 is wiped")
  tab
}

test "a card can only be wiped once it's checked on two drives, whatever is being imagined" {
  set_time_limit(120s)
  tab = open_with_a002_on_raid()
  expect refusal(tab, "A002") == ["5 takes on A002 aren't checked on two drives yet."]
  back_up(tab, "A002", "SHUTTLE")
  expect refusal(tab, "A002") == ["5 takes on A002 aren't checked on two drives yet."]
  expect ready_to_wipe(tab).is_empty()
  tab.click("Mark checked: A002 on SHUTTLE")
  expect tab.is_visible("Ready to wipe") and tab.count(css(".memory-card [role=alert]")) == 0
  tab.click("What if RAID is unreadable?")
  expect ready_to_wipe(tab) == ["A002"]
  for step in ["End preview", "A002 is wiped"] { tab.click(step) }
  expect tab.is_checked("A002 is wiped") and ready_to_wipe(tab).is_empty()
  expect totals(tab) == "4 2 17" and tab.count(css(".lane.lost")) == 0
  tab.click(each("A002 is wiped", "Undo"))
  expect ready_to_wipe(tab) == ["A002"] and not tab.is_checked("A002 is wiped")
}

test "the page says why a lost card, an empty one, or one with a single take can't be wiped" {
  set_time_limit(120s)
  tab = open_tab("/")
  tab.click("A001 is lost")
  expect refusal(tab, "A001") == ["A001 is lost, so it can't be wiped."]
  for step in ["Add a card", "Save"] { tab.click(step) }
  expect refusal(tab, "B003") == ["B003 holds no takes, so there's nothing to wipe."]
  for step in ["New take in scene 12", "Log take"] { tab.click(step) }
  expect refusal(tab, "B003") == ["1 take on B003 isn't checked on two drives yet."]
}

test "a wiped card keeps its takes and gets no more, after a reload and in a project file too" {
  set_time_limit(120s)
  var tab = open_with_a002_wiped()
  match each("as it is", "reloaded", "from a file") {
    "reloaded" => tab.reload()
    "from a file" => {
      saved = exported(tab, "Project file, to reopen (JSON)")
      tab = open_tab("/", browser: "editor")
      open_project(tab, saved)
    }
    else => {}
  }

  expect totals(tab) == "4 2 17" and tab.count(css(".lane.lost")) == 0
  expect copies_listed(tab) == ["RAID: 5 of 5 takes checked", "SHUTTLE: 5 of 5 takes checked"]
  expect tab.is_checked("A002 is wiped")
  expect tab.is_disabled("A002 is lost") and tab.is_disabled("What if A002 is unreadable?")
  tab.click("Edit take 13A-1")
  expect tab.is_checked(role(:radio, "A002 wiped"))
  tab.type("Note", "Print it")
  tab.click("Save and go again")
  expect tab.is_checked(role(:radio, "B002")) and tab.is_disabled(role(:radio, "A002 wiped"))
  for step in ["Cancel", "Edit take 13B-1"] { tab.click(step) }
  expect tab.is_disabled(role(:radio, "A002 wiped"))
  for step in ["Cancel", "Edit take 13A-1"] { tab.click(step) }
  expect tab.value("Note") == "Print it"
}

test "a wiped card rests on its drives, and can be copied again from one that's found" {
  set_time_limit(120s)
  tab = open_with_a002_wiped()
  tab.click("RAID is lost")
  expect verdicts(tab, 1, [2, 6, 7, 9]) == List.filled(4, "SHUTTLE only")
  tab.click("SHUTTLE is lost")
  expect totals(tab) == "8 9 6" and reshoot_titles(tab).size == 5
  expect reshoot_titles(tab)[2] == "Scene 13, lines 6–7"
  expect causes(tab, 3)
    == ["Card A002 wiped", "Drive RAID lost", "Drive SHUTTLE lost", "Fluffed line in 13D-1"]
  add_drive(tab, "SPARE")
  back_up(tab, "A002", "SPARE")
  expect tab.has_text(css("dialog .alert"), "There's nothing to add.")
  for step in ["Cancel", "SHUTTLE is lost"] { tab.click(step) }
  back_up_and_check(tab, "A002", "SPARE")
  expect totals(tab) == "4 2 17"
}

test "a what-if of a card ends when it's wiped, and doesn't come back" {
  set_time_limit(120s)
  tab = open_with_a002_wiped()
  for step in ["Undo", "What if A002 is unreadable?"] { tab.click(step) }
  expect tab.count(css(".what-if")) == 1
  for _ in 0..2 {
    tab.click("A002 is wiped")
    expect tab.count(css(".what-if")) == 0
  }
}

test "a card stops being ready when another tab loses one of its drives" {
  set_time_limit(120s)
  tab = open_with_a002_wiped()
  tab.click("Undo")
  open_tab("/").click("RAID is lost")
  expect ready_to_wipe(tab).is_empty()
  expect refusal(tab, "A002") == ["5 takes on A002 aren't checked on two drives yet."]
}

test "a card can be backed up and wiped on a phone, under the longest label" {
  set_time_limit(120s)
  tab = open_tab("/")
  tab.resize(390, 800)
  tab.click("Cards")
  for drive in ["W".repeat(24), "RAID"] {
    add_drive(tab, drive)
    back_up(tab, "A002", drive)
    expect not tab.overflows_horizontally(css(".cards"))
    tab.click("Mark checked: A002 on {drive}")
  }

  tab.click("A002 is wiped")
  expect tab.is_checked("A002 is wiped") and totals(tab) == "4 2 17"
  expect not tab.overflows_horizontally(css("html"))
}

test "if every card is wiped, a new take starts on none and isn't logged" {
  set_time_limit(120s)
  var film = Production("INT. HALL\n\nANN\nHi.")
  film.add_take(0, drawn("|"))
  for label in ["RAID", "SHUTTLE"] { film.add_card(label, kind: :drive) }
  for drive in ids_of(film.cards, :drive) { add_checked_copy(edit film, CardId(0), drive) }
  film.set_wiped(CardId(0), true)
  tab = open_tab("/")
  tab.store(:unsent, "film", json.encode(film))
  tab.click("New take in scene 1")
  expect not tab.is_checked(role(:radio, "A001 wiped"))
  tab.click("Log take")
  expect tab.is_visible("That card is wiped. Choose another, or add one first.")
  expect tab.count(css(".lane-head b")) == 1
}

test "a take that's moved off a wiped card drops its copies, and Undo brings them back" {
  set_time_limit(120s)
  tab = open_with_script("INT. HALL - DAY\n\nANN\nOne.")
  for step in ["New take in scene 1", "Log take", "Add a card", "Save"] { tab.click(step) }
  for drive in ["RAID", "SHUTTLE"] {
    add_drive(tab, drive)
    back_up_and_check(tab, "A001", drive)
  }

  tab.click("A001 is wiped")
  expect totals(tab) == "0 0 1"
  move_take(tab, "1A-1", "A002")
  expect verdicts(tab, 0, [1]) == ["A002 only"] and copies_listed(tab).is_empty()
  expect tab.is_checked("A001 is wiped")
  tab.click("Undo")
  expect copies_listed(tab) == ["RAID: 1 of 1 take checked", "SHUTTLE: 1 of 1 take checked"]
  expect totals(tab) == "0 0 1"
}
