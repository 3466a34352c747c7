import csv
import test_tabs { BrowserTab, css, open_tab, role }
import ../steps {
  add_drive, back_up_and_check, causes, exported, harbor_office, not_shot_titles, open_with_script,
  open_with_unshot_scenes, reshoot_titles, start_film, totals, verdicts,
}

with test_tabs

const sample_reshoots: List<Text> = ["Scene 12, lines 4–5", "Scene 14, lines 5–6"]

fn group_heading(tab: BrowserTab) -> List<Text> { tab.texts(css(".reshoots summary")) }

test "the sample has three totals, two reshoots and no group" {
  tab = open_tab("/")
  expect totals(tab) == "4 6 13" and reshoot_titles(tab) == sample_reshoots
  expect group_heading(tab).is_empty()
  expect not exported(tab, "Lined script, to print (HTML)").contains("Not shot")
}

test "scenes with no takes are folded away under the reshoots, and lead to their lines" {
  set_time_limit(120s)
  tab = open_with_unshot_scenes()
  expect reshoot_titles(tab) == sample_reshoots and tab.texts(css(".reshoots .badge")) == ["2"]
  expect tab.texts(css(".reshoots > :last-child summary")) == ["Not shot yet: 2 scenes"]
  expect not tab.is_visible("Scene 11, lines 1–2")
  expect not_shot_titles(tab) == ["Scene 11, lines 1–2", "Scene 16, line 1"]
  expect tab.is_visible("Scene 11, lines 1–2")
  expect tab.texts(css("details .causes li")) == ["Not shot yet", "Not shot yet"]
  tab.click("Scene 11, lines 1–2")
  expect tab.count(css("#scene-0 .spotlit")) == 2
}

test "both exports list the scenes with no takes after the reshoots" {
  set_time_limit(120s)
  tab = open_with_unshot_scenes()
  rows = csv.rows(exported(tab, "Reshoot list (CSV)"), ',')
  expect rows[1..].map(row => row[0]) == ["12", "14", "11", "16"]
  expect rows[3..].map(row => row.join("|")) == [
    "11|INT. HARBOR OFFICE - DAY|1|2|MARA, TEO||Not shot yet|MARA: One short.\nTEO: Or one over.",
    "16|EXT. SLIPWAY - DUSK|1|1|TEO||Not shot yet|TEO: Same time tomorrow?",
  ]
  headings = exported(tab, "Lined script, to print (HTML)").split_text("<h2>").list()[1..]
  expect headings.map(piece => "{piece.cut('<').0}")
    == ["Cards", "Reshoots: 2", "Not shot yet: 2 scenes"]
}

test "a new film has nothing to redo so far, until it's shot, on a phone" {
  set_time_limit(120s)
  tab = open_tab("/")
  tab.resize(390, 800)
  _ = start_film(tab, harbor_office)
  tab.click("Reshoots")
  expect totals(tab) == "0 0 0 2"
  expect tab.texts(css(".reshoots .empty, .reshoots summary"))
    == ["Nothing to redo so far.", "Not shot yet: 1 scene"]
  expect not_shot_titles(tab) == ["Scene 11, lines 1–2"]
  expect not tab.overflows_horizontally(css("html"))
  for step in ["Scene 11, lines 1–2", "New take in scene 11", "Log take", "Reshoots"] {
    tab.click(step)
  }

  expect totals(tab) == "0 2 0" and group_heading(tab).is_empty()
  expect tab.texts(css(".reshoots .empty"))
    == ["Nothing to redo. The editor has a picture of every line."]
}

fn open_with_line_1_of_scene_11() -> BrowserTab {
  tab = open_with_unshot_scenes()
  tab.click("New take in scene 11")
  tab.type("To", "1. MARA: One short.")
  tab.click(role(:radio, "A001"))
  tab.click("Log take")
  tab
}

test "a scene is shot from its first take, until that's deleted" {
  set_time_limit(120s)
  tab = open_with_line_1_of_scene_11()
  expect verdicts(tab, 0, [1, 2]) == ["A001 only", "No picture"] and totals(tab) == "5 7 13 1"
  expect reshoot_titles(tab) == ["Scene 11, line 2"] + sample_reshoots
  expect causes(tab, 1) == ["Never shot"] and group_heading(tab) == ["Not shot yet: 1 scene"]
  for step in ["Edit take 11A-1", "Delete"] { tab.click(step) }
  expect verdicts(tab, 0, [1, 2]) == ["Not shot", "Not shot"] and totals(tab) == "4 6 13 3"
  expect reshoot_titles(tab) == sample_reshoots and group_heading(tab) == ["Not shot yet: 2 scenes"]
  tab.click("Undo")
  expect totals(tab) == "5 7 13 1"
}

test "a take that's wavy or erased throughout makes its scene shot" {
  set_time_limit(120s)
  tab = open_with_unshot_scenes()
  tab.click("New take in scene 16")
  tab.click(role(:checkbox, "TEO"))
  tab.click(role(:radio, "B001"))
  tab.click("Log take")
  expect verdicts(tab, 5, [1]) == ["No picture"] and totals(tab) == "5 6 13 2"
  expect reshoot_titles(tab) == sample_reshoots + ["Scene 16, line 1"]
  expect causes(tab, 3) == ["Never on camera"]
  for step in ["Erase", "16A-1, line 1: only heard"] { tab.click(step) }
  expect totals(tab) == "5 6 13 2" and causes(tab, 3) == ["Never shot"]
}

test "a what-if leaves the scenes with no takes as they are" {
  set_time_limit(120s)
  tab = open_with_unshot_scenes()
  tab.click("What if A002 is unreadable?")
  expect tab.is_visible("If A002 were unreadable, the editor would lose 4 lines.")
  expect totals(tab) == "8 9 6 3" and reshoot_titles(tab).size == 5
  expect verdicts(tab, 0, [1, 2]) + verdicts(tab, 5, [1]) == List.filled(3, "Not shot")
}

test "a scene whose only card is lost, or imagined lost, is a reshoot and isn't folded away" {
  set_time_limit(120s)
  tab = open_with_line_1_of_scene_11()
  tab.click("What if A001 is unreadable?")
  expect tab.is_visible("If A001 were unreadable, the editor would lose 2 lines.")
  expect verdicts(tab, 0, [1, 2]) == ["Would lose", "No picture"] and totals(tab) == "7 8 10 1"
  tab.click("Mark it lost")
  expect verdicts(tab, 0, [1, 2]) == ["No picture", "No picture"] and totals(tab) == "7 8 10 1"
  expect reshoot_titles(tab)[0] == "Scene 11, lines 1–2"
  expect causes(tab, 1) == ["Card A001 lost", "Never shot"]
  expect group_heading(tab) == ["Not shot yet: 1 scene"]
}

test "a scene stays shot when its card is wiped, and when its drives are then lost" {
  set_time_limit(120s)
  tab = open_with_line_1_of_scene_11()
  for drive in ["RAID", "SHUTTLE"] {
    add_drive(tab, drive)
    back_up_and_check(tab, "A001", drive)
  }

  tab.click("A001 is wiped")
  if each(false, true) { tab.reload() }
  expect tab.is_checked("A001 is wiped") and totals(tab) == "5 5 15 1"
  expect verdicts(tab, 0, [1]) == ["Safe"] and reshoot_titles(tab)[0] == "Scene 11, line 2"
  for step in ["RAID is lost", "SHUTTLE is lost"] { tab.click(step) }
  expect totals(tab) == "7 8 10 1"
  expect causes(tab, 1)
    == ["Card A001 wiped", "Drive RAID lost", "Drive SHUTTLE lost", "Never shot"]
}

test "a scene stays a reshoot when its card is wiped, and its copies and drives are removed" {
  set_time_limit(120s)
  tab = open_with_script("INT. HALL - DAY\n\nANN\nOne.")
  for step in ["New take in scene 1", "Log take"] { tab.click(step) }
  for drive in ["RAID", "SHUTTLE"] {
    add_drive(tab, drive)
    back_up_and_check(tab, "A001", drive)
  }

  for step in ["A001 is wiped", "RAID is lost", "SHUTTLE is lost"] { tab.click(step) }
  expect totals(tab) == "1 0 0"
  for drive in ["RAID", "SHUTTLE"] {
    for step in ["Remove the copy of A001 on {drive}", "Edit drive {drive}", "Remove"] {
      tab.click(step)
    }
  }

  for _ in 0..2 {
    expect tab.count(css(".drive")) == 0
    expect totals(tab) == "1 0 0" and group_heading(tab).is_empty()
    expect reshoot_titles(tab) == ["Scene 1, line 1"] and causes(tab, 1) == ["Card A001 wiped"]
    tab.reload()
  }

  rows = csv.rows(exported(tab, "Reshoot list (CSV)"), ',')
  expect rows[1..].map(row => row.join("|"))
    == ["1|INT. HALL - DAY|1|1|ANN|1A|Card A001 wiped|ANN: One."]
  printed = exported(tab, "Lined script, to print (HTML)")
  expect printed.contains("Reshoots: 1") and printed.contains("Card A001 wiped")
  expect not printed.contains("Not shot")
  for step in ["Edit take 1A-1", "Delete"] { tab.click(step) }
  expect totals(tab) == "0 0 0 1"
}
