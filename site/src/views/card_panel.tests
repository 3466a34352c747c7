import test_tabs { BrowserTab, css, open_tab }
import ../sample/sample { sample_film }
import ../steps { add_drive, back_up_and_check, reshoot_titles, revise_to, start_film, totals }

with test_tabs

test "each card says what depends on it" {
  tab = open_tab("/")
  expect tab.texts(css(".take-count")) == ["2 takes", "5 takes", "3 takes", "3 takes"]
  expect tab.texts(css(".stake")) == [
    "The only picture of 1 line",
    "The only picture of 4 lines",
    "No line depends on it alone",
    "The only picture of 1 line",
  ]
  expect tab.texts(css(".memory-card:has(.first-backup) h3")) == ["A002"]
}

test "the panel starts by naming the cards or drives to back up first" {
  set_time_limit(120s)
  tab = open_tab("/")
  opening = css(".cards > :first-child")
  expect tab.texts(opening) == ["Back up first: A002"]
  add_drive(tab, "RAID")
  back_up_and_check(tab, "A002", "RAID")
  expect tab.texts(opening) == ["Back up first: A001, B002"]
  tab.click("What if A002 is unreadable?")
  expect tab.texts(opening) == ["Back up first: RAID"]
  tab.click("End preview")
  for card in ["A001", "B002"] { back_up_and_check(tab, card, "RAID") }
  expect tab.texts(opening) == ["No line depends on one card or drive."]
}

test "losing a card strikes out its own takes, and recovering it brings them back" {
  tab = open_tab("/")
  tab.click("A002 is lost")
  expect tab.texts(css(".lane-head.lost b")) == ["12B-2", "13A-1", "13C-1", "13C-2", "14B-1"]
  expect totals(tab) == "8 9 6"
  expect reshoot_titles(tab) == [
    "Scene 12, lines 4–5",
    "Scene 13, line 2",
    "Scene 13, lines 6–7",
    "Scene 13, line 9",
    "Scene 14, lines 5–6",
  ]
  expect tab.is_visible("Recovering it would save 4 lines")
  tab.reload()
  expect totals(tab) == "8 9 6"
  tab.click("A002 is lost")
  expect totals(tab) == "4 6 13"
}

test "a what-if shows the loss without recording it" {
  tab = open_tab("/")
  tab.click("What if A002 is unreadable?")
  expect tab.is_visible("If A002 were unreadable, the editor would lose 4 lines.")
  expect totals(tab) == "8 9 6"
  expect tab.count(css(".verdict", text: "Would lose")) == 4
  expect tab.count(css(".frame.unseen")) == 8 and reshoot_titles(tab).size == 5
  expect tab.is_disabled("Undo") and not tab.is_checked("A002 is lost")
  expect totals(open_tab("/")) == "4 6 13"
  tab.click("End preview")
  expect totals(tab) == "4 6 13"
}

test "a what-if adds to the cards that are really lost, and can be made real" {
  tab = open_tab("/")
  tab.click("A002 is lost")
  tab.click("What if B002 is unreadable?")
  expect tab.is_visible("If B002 were unreadable, the editor would lose 7 lines.")
  tab.click("Mark it lost")
  expect reshoot_titles(tab)
    == ["Scene 12, lines 4–5", "Scene 13, lines 1–9", "Scene 14, line 2", "Scene 14, lines 4–6"]
  expect tab.is_visible("and 6 more")
  tab.click("Undo")
  expect totals(tab) == "8 9 6"
  tab.click("Redo")
  expect totals(tab) == "15 4 4"
}

test "a what-if outlasts a revision, but ends when another film is opened or started" {
  set_time_limit(120s)
  tab = open_tab("/")
  preview = css(".what-if")
  tab.click("What if A001 is unreadable?")
  expect totals(tab) == "5 8 10"
  _ = revise_to(tab, sample_film().source)
  expect tab.count(preview) == 1 and totals(tab) == "5 8 10"
  for step in ["Film", "Open the sample", "Open"] { tab.click(step) }
  expect tab.count(preview) == 0 and totals(tab) == "4 6 13"
  tab.click("What if A001 is unreadable?")
  _ = start_film(tab, "INT. HALL - DAY\n\nANN\nOne.")
  expect tab.count(preview) == 0
  tab.click("Undo")
  expect tab.count(preview) == 0 and totals(tab) == "4 6 13"
}

test "each card's stake is what its switch then does to the totals, even during a what-if" {
  tab = open_tab("/")
  tab.click("A002 is lost")
  tab.click("What if B002 is unreadable?")
  for at, label in ["A001", "A002", "B001"] {
    said = tab.texts(css(".stake"))[at].words().list().filter_map(word => word.to_int())
    before = unseen_count(tab)
    tab.click("{label} is lost")
    expect said == [(unseen_count(tab) - before).abs()]
  }
}

fn unseen_count(tab: BrowserTab) -> Int {
  totals(tab).cut(' ').0.to_int() else panic("a total is a number")
}

test "Undo can't erase what another tab has done" {
  set_time_limit(120s)
  tab = open_tab("/")
  other = open_tab("/")
  tab.click("A001 is lost")
  other.click("B001 is lost")
  expect tab.is_checked("A001 is lost") and tab.is_checked("B001 is lost")
  expect tab.is_disabled("Undo")
}

// The page wrote this before it had drives. B001 is lost.
const driveless_project: Str = embed "golden/driveless_project.json"

test "a film from before there were drives opens as it was, and can be backed up" {
  set_time_limit(120s)
  tab = open_tab("/")
  tab.store(:unsent, "film", driveless_project)
  tab.reload()
  expect tab.texts(css(".verdict")) == ["A001 only", "No picture"]
  expect tab.texts(css(".causes li")) == ["Card B001 lost"]
  expect tab.count(css(".drive, .wiped, .copies")) == 0
  add_drive(tab, "RAID")
  back_up_and_check(tab, "A001", "RAID")
  expect tab.texts(css(".verdict")) == ["Safe", "No picture"]
}
