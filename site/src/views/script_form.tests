// The form itself. What it makes of a script is tested in ../reading.tests and ../revising.tests.
import test_tabs { css, open_tab }
import ../sample/sample { sample_film }
import ../steps { not_shot_titles, open_form, revise_to, totals }

with test_tabs

test "a pasted script starts out as one scene to shoot, until it's lined" {
  tab = open_tab("/")
  open_form(tab, "New film from a script…")
  expect tab.is_disabled("Start lining")
  tab.type("Screenplay", "{example}\n\nBOB\nThe cat.\n\nEXT. YARD\n\nA cat.")
  expect tab.texts(css(".reading")) == ["2 scenes and 2 lines, spoken by ANN, BOB."]
  tab.click("Start lining")
  expect tab.texts(css("h1")) == ["My Film"] and not_shot_titles(tab) == ["Scene 1, lines 1–2"]
  tab.click("New take in scene 1")
  tab.click("Log take")
  expect totals(tab) == "0 2 0"
  expect tab.is_visible("Nothing to redo. The editor has a picture of every line.")
}

const overtaken =
  "Another tab has changed the script since this form was opened. This revision would undo that."

test "a revision warns that it would undo another tab's" {
  tab = open_tab("/")
  open_form(tab, "Revise the script…")
  expect tab.value("Screenplay") == sample_film().source
  expect revise_to(open_tab("/"), "{tab.value("Screenplay")}\n\nBOY\nLand!") == []
  expect tab.texts(css(".alert")) == [overtaken]
}

test "whatever another tab does, an open revision warns exactly if it wouldn't keep that" {
  set_time_limit(120s)
  other = open_tab("/")
  _ = revise_to(other, "Title: Fog\n\n{example}")
  tab = open_tab("/")
  open_form(tab, "Revise the script…")
  match each("lose a card", "log a take", "add a line", "reword", "open a film", "undo") {
    "lose a card" => other.click("A001 is lost")
    "log a take" => for step in ["New take in scene 1", "Log take"] { other.click(step) }
    "add a line" => _ = revise_to(other, "Title: Fog\n\n{example}\n\nBOB\nThe cat.")
    "reword" => _ = revise_to(other, "Title: Fog\n\nINT. KITCHEN - DAY\n\nBOB\nThe cat.")
    "open a film" => for step in ["Film", "Open the sample", "Open"] { other.click(step) }
    else => other.click("Undo")
  }

  theirs = other.stored(:unsent, "film")
  is_warned = tab.texts(css(".alert")).has(overtaken)
  tab.click("Apply revision")
  expect is_warned == (tab.stored(:unsent, "film") != theirs)
}

test "Escape asks before it discards a script" {
  tab = open_tab("/")
  open_form(tab, "New film from a script…")
  tab.type("Screenplay", example)
  tab.press("escape")
  tab.click("Keep editing")
  expect tab.value("Screenplay") == example
  tab.click("Cancel")
  tab.click("Discard")
  expect tab.count(css("dialog")) == 0 and tab.is_disabled("Undo")
}

test "a script is read from a text file, and from no other kind" {
  tab = open_tab("/")
  open_form(tab, "New film from a script…")
  tab.add_file("film.fountain", "text/plain", example.bytes)
  tab.add_file("film.pdf", "application/pdf", [0xff, 0xfe, 0x80])
  tab.type(css("dialog input[type=file]"), "film.fountain")
  tab.type(css("dialog input[type=file]"), "film.pdf")
  expect tab.value("Screenplay") == example
  expect tab.is_visible("That isn't a text file. Save the script as Fountain or plain text.")
}
