import csv
import test_tabs { BrowserTab, css, open_tab, role }
import ../steps {
  exported, harbor_office, not_shot_titles, open_with_unshot_scenes, reshoot_titles, totals,
}

with test_tabs

const sample_reshoots: List<Text> = ["Scene 12, lines 4–5", "Scene 14, lines 5–6"]

fn group_heading(tab: BrowserTab) -> List<Text> { tab.texts(css(".reshoots summary")) }

test "the sample has three totals, two reshoots and no group" {
  tab = open_tab("/")
  expect totals(tab) == "4 6 13" and reshoot_titles(tab) == sample_reshoots
  expect group_heading(tab).is_empty()
  expect not exported(tab, "Lined script, to print (HTML)").contains("Not shot")
}

test "scenes with no takes are folded away under the reshoots, and lead to their lines" {
  set_time_limit(120s)
  tab = open_with_unshot_scenes()
  expect reshoot_titles(tab) == sample_reshoots and tab.texts(css(".reshoots .badge")) == ["2"]
  expect tab.texts(css(".reshoots > :last-child summary")) == ["Not shot yet: 2 scenes"]
  expect not tab.is_visible("Scene 11, lines 1–2")
  expect not_shot_titles(tab) == ["Scene 11, lines 1–2", "Scene 16, line 1"]
  expect tab.is_visible("Scene 11, lines 1–2")
  expect tab.texts(css("details .causes li")) == ["Not shot yet", "Not shot yet"]
  tab.click("Scene 11, lines 1–2")
  expect tab.count(css("#scene-0 .spotlit")) == 2
}

test "both exports list the scenes with no takes after the reshoots" {
  set_time_limit(120s)
  tab = open_with_unshot_scenes()
  rows = csv.rows(exported(tab, "Reshoot list (CSV)"), ',')
  expect rows[1..].map(row => row[0]) == ["12", "14", "11", "16"]
  expect rows[3..].map(row => row.join("|")) == [
    "11|INT. HARBOR OFFICE - DAY|1|2|MARA, TEO||Not shot yet|MARA: One short.\nTEO: Or one over.",
    "16|EXT. SLIPWAY - DUSK|1|1|TEO||Not shot yet|TEO: Same time tomorrow?",
  ]
  headings = exported(tab, "Lined script, to print (HTML)").split_text("<h2>").list()[1..]
  expect headings.map(piece => "{piece.cut('<').0}")
    == ["Cards", "Reshoots: 2", "Not shot yet: 2 scenes"]
}

test "a new film has nothing to redo so far, until it's shot, on a phone" {
  set_time_limit(120s)
  tab = open_tab("/")
  tab.resize(390, 800)
  for step in ["Film", "New film from a script…"] { tab.click(step) }
  tab.paste("Screenplay", harbor_office)
  for step in ["Start lining", "Reshoots"] { tab.click(step) }
  expect totals(tab) == "0 0 0 2"
  expect tab.texts(css(".reshoots .empty, .reshoots summary"))
    == ["Nothing to redo so far.", "Not shot yet: 1 scene"]
  expect not_shot_titles(tab) == ["Scene 11, lines 1–2"]
  expect not tab.overflows_horizontally(css("html"))
  for step in ["Scene 11, lines 1–2", "New take in scene 11", "Log take", "Reshoots"] {
    tab.click(step)
  }

  expect totals(tab) == "0 2 0" and group_heading(tab).is_empty()
  expect tab.texts(css(".reshoots .empty"))
    == ["Nothing to redo. The editor has a picture of every line."]
}
