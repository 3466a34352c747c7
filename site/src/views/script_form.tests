import csv
import test_tabs { BrowserTab, css, open_tab, role }
import ../sample/sample { sample_film }
import ../steps {
  exported, lane_drawing, not_shot_titles, open_form, open_with_script, reshoot_titles, revise_to,
  start_film, totals,
}

with test_tabs

test "a pasted script starts out as one scene to shoot, until it's lined" {
  tab = open_tab("/")
  open_form(tab, "New film from a script…")
  expect tab.is_disabled("Start lining")
  tab.type("Screenplay", "{example}\n\nBOB\nThe cat.\n\nEXT. YARD\n\nA cat.")
  expect tab.texts(css(".reading")) == ["2 scenes and 2 lines, spoken by ANN, BOB."]
  tab.click("Start lining")
  expect tab.texts(css("h1")) == ["My Film"] and not_shot_titles(tab) == ["Scene 1, lines 1–2"]
  tab.click("New take in scene 1")
  tab.click("Log take")
  expect totals(tab) == "0 2 0"
  expect tab.is_visible("Nothing to redo. The editor has a picture of every line.")
}

test "a revision says what it will cost, and keeps the rest" {
  tab = open_tab("/")
  draft = sample_film().source.cut_text("EXT. CAR DECK").0.replace("Rain.", "Weather.")
  expect revise_to(tab, draft) == [
    "This removes the marks from 7 lines that are cut, moved or reworded. It deletes 3 takes whose scene is gone.",
  ]
  expect lane_drawing(tab, 0, 0) == "|||XX.||"
  expect reshoot_titles(tab) == ["Scene 12, lines 4–6"]
  tab.click("Undo")
  expect totals(tab) == "4 6 13"
}

test "a revision warns of a take that it deletes, even one with no marks" {
  tab = open_with_script("{example}\n\nEXT. YARD\n\nBOB\nThe cat.")
  for step in ["New take in scene 2", "Log take", "Erase"] { tab.click(step) }
  tab.click("2A-1, line 1: on camera")
  warnings = revise_to(tab, example)
  expect warnings.size == 1 and warnings[0].ends_with("It deletes 1 take whose scene is gone.")
}

const overtaken =
  "Another tab has changed the script since this form was opened. This revision would undo that."

test "a revision warns that it would undo another tab's" {
  tab = open_tab("/")
  open_form(tab, "Revise the script…")
  expect tab.value("Screenplay") == sample_film().source
  expect revise_to(open_tab("/"), "{tab.value("Screenplay")}\n\nBOY\nLand!") == []
  expect tab.texts(css(".alert")) == [overtaken]
}

test "whatever another tab does, an open revision warns exactly if it wouldn't keep that" {
  set_time_limit(120s)
  other = open_tab("/")
  _ = revise_to(other, "Title: Fog\n\n{example}")
  tab = open_tab("/")
  open_form(tab, "Revise the script…")
  match each("lose a card", "log a take", "add a line", "reword", "open a film", "undo") {
    "lose a card" => other.click("A001 is lost")
    "log a take" => for step in ["New take in scene 1", "Log take"] { other.click(step) }
    "add a line" => _ = revise_to(other, "Title: Fog\n\n{example}\n\nBOB\nThe cat.")
    "reword" => _ = revise_to(other, "Title: Fog\n\nINT. KITCHEN - DAY\n\nBOB\nThe cat.")
    "open a film" => for step in ["Film", "Open the sample", "Open"] { other.click(step) }
    else => other.click("Undo")
  }

  theirs = other.stored(:unsent, "film")
  is_warned = tab.texts(css(".alert")).has(overtaken)
  tab.click("Apply revision")
  expect is_warned == (tab.stored(:unsent, "film") != theirs)
}

test "Escape asks before it discards a script" {
  tab = open_tab("/")
  open_form(tab, "New film from a script…")
  tab.type("Screenplay", example)
  tab.press("escape")
  tab.click("Keep editing")
  expect tab.value("Screenplay") == example
  tab.click("Cancel")
  tab.click("Discard")
  expect tab.count(css("dialog")) == 0 and tab.is_disabled("Undo")
}

test "a script is read from a text file, and from no other kind" {
  tab = open_tab("/")
  open_form(tab, "New film from a script…")
  tab.add_file("film.fountain", "text/plain", example.bytes)
  tab.add_file("film.pdf", "application/pdf", [0xff, 0xfe, 0x80])
  tab.type(css("dialog input[type=file]"), "film.fountain")
  tab.type(css("dialog input[type=file]"), "film.pdf")
  expect tab.value("Screenplay") == example
  expect tab.is_visible("That isn't a text file. Save the script as Fountain or plain text.")
}

test "a take whose scene has lost all its dialogue can be deleted, but not repeated" {
  tab = open_tab("/")
  _ = revise_to(tab, "EXT. CAR DECK - DAWN\n\nINT. A\n\nANN\nHi.")
  tab.click("Edit take 14A-1")
  expect tab.texts(css("dialog footer button")) == ["Delete", "Cancel", "Save"]
}

const starred_script = """
  14   INT. CAR - DAY   14   *

            ANN
       Drive.

            ANN                 *
       Faster than that,        *
       please.                  *
  """

test "revision stars aren't shown, and a take outlasts their clearing and their return" {
  tab = open_tab("/")
  expect start_film(tab, starred_script) == ["1 scene and 2 lines, spoken by ANN."]
  for step in ["New take in scene 14", "Log take"] { tab.click(step) }
  expect_car_covered(tab)
  for draft in [starred_script.replace("*", ""), starred_script] {
    expect revise_to(tab, draft) == []
    expect_car_covered(tab)
  }
}

fn expect_car_covered(tab: BrowserTab) {
  expect tab.texts(css(".script-sheet h2")) == ["14 INT. CAR - DAY"]
  expect tab.texts(css(".speech p")) == ["ANN Drive.", "ANN Faster than that, please."]
  expect lane_drawing(tab, 0, 0) == "||"
  expect tab.texts(css(".verdict")) == ["A001 only", "A001 only"]
  expect reshoot_titles(tab).is_empty()
}

const shooting_script = """
  12   INT. HALL - DAY   12

            ANN
       Who's there?

            McKAY
       Police.

  A13  EXT. PORCH - DAY  A13

            ANN
       Show me a badge.

  13   INT. KITCHEN - DAY   13

            ANN
       Tea?
  """

test "scene A13 and McKAY's line are listed as not shot, on the page and in both exports" {
  tab = open_tab("/")
  expect start_film(tab, shooting_script) == ["3 scenes and 4 lines, spoken by ANN, McKAY."]
  expect tab.texts(css("#scene-1 h2")) == ["A13 EXT. PORCH - DAY"]
  expect tab.texts(css(".cue")) == ["ANN", "McKAY", "ANN", "ANN"]

  titles: List<Text> = ["Scene 12, lines 1–2", "Scene A13, line 1", "Scene 13, line 1"]
  expect not_shot_titles(tab) == titles
  printed = exported(tab, "Lined script, to print (HTML)")
  expect printed.split_text("<li><b>")[1..].map(item => "{item.cut('<').0}") == titles
  rows = csv.rows(exported(tab, "Reshoot list (CSV)"), ',')
  expect rows[1..].map(row => row[..5].join("|")) == [
    "12|INT. HALL - DAY|1|2|ANN, McKAY",
    "A13|EXT. PORCH - DAY|1|1|ANN",
    "13|INT. KITCHEN - DAY|1|1|ANN",
  ]
}

test "takes of ANN in scenes 12 and 13 cover neither McKAY nor scene A13" {
  tab = open_with_script(shooting_script)
  tab.click("New take in scene 12")
  tab.click(role(:checkbox, "McKAY"))
  for step in ["Log take", "New take in scene 13", "Log take"] { tab.click(step) }
  expect totals(tab) == "1 2 0 1"
  expect reshoot_titles(tab) == ["Scene 12, line 2"]
  expect not_shot_titles(tab) == ["Scene A13, line 1"]
  expect tab.texts(css(".causes li")) == ["Never on camera", "Not shot yet"]
}

test "a revision warns that a scene's take will move to another heading, if it has one" {
  tab = open_with_script("INT. HALL - DAY\n\nANN\nHello?")
  draft = "INT. HALL - DAY\n\nANN\nAnyone there?\n\nEXT. BEACH - DAY\n\nANN\nHello?"
  expect revise_to(tab, draft) == []
  for step in ["Undo", "New take in scene 1", "Log take"] { tab.click(step) }
  expect revise_to(tab, draft)
    == ["1 take will move from scene 1, INT. HALL - DAY, to scene 2, EXT. BEACH - DAY."]
  expect lane_drawing(tab, 1, 0) == "|"
}

test "a reworded heading is another one, but a new number isn't" {
  tab = open_tab("/")
  source = sample_film().source
  expect revise_to(tab, source.replace("#14#", "#15#")) == []
  tab.click("Undo")
  expect revise_to(tab, source.replace("DAWN", "DAY"))
    == ["3 takes will move from scene 14, EXT. CAR DECK - DAWN, to scene 14, EXT. CAR DECK - DAY."]
  expect totals(tab) == "4 6 13"
}

test "moves are listed in the old script's order, beside what's lost" {
  tab = open_tab("/")
  (indoors, some(deck)) = sample_film().source.cut_text("EXT. CAR DECK - DAWN #14#")
    else panic("the sample has that scene")
  rest = indoors.replace("Title: Slack Water", "").replace("WHEELHOUSE", "BRIDGE")
  expect revise_to(tab, "EXT. QUAY #11#{deck}{rest.replace("Rain.", "Weather.")}") == [
    "This removes the marks from 1 line that's cut, moved or reworded.",
    "5 takes will move from scene 12, INT. FERRY WHEELHOUSE - NIGHT, to scene 12, INT. FERRY BRIDGE - NIGHT.",
    "3 takes will move from scene 14, EXT. CAR DECK - DAWN, to scene 11, EXT. QUAY.",
  ]
}

const whisper = "\n\nANN\n(whispering)\nNo."
const scream = "\n\nANN\n(screaming)\nNo."

test "a revision warns once of a marked speech that's said a different number of times" {
  tab = open_with_script("INT. HALL - DAY{whisper}{scream}")
  tab.click("New take in scene 1")
  tab.type("To", "1. ANN: No.")
  tab.click("Log take")
  expect lane_drawing(tab, 0, 0) == "|."
  warning: List<Text> = [
    "Check the marks of ANN's “No.” in scene 1, since it's said a different number of times.",
  ]
  expect revise_to(tab, "INT. HALL - DAY{scream}") == warning
  expect lane_drawing(tab, 0, 0) == "|"
  tab.click("Undo")
  expect revise_to(tab, "INT. HALL - DAY{whisper}{scream}\n\nANN\nNo.") == warning
  tab.click("Undo")
  expect revise_to(tab, "INT. HALL - DAY{whisper}{scream}\n\nBOB\nNo.") == []
}

test "a repeat is named in each scene where it still has a mark, by that scene's new number" {
  yes = "\n\nANN\nYes."
  tab = open_with_script("INT. A{yes}{yes}\n\nINT. B{whisper}{scream}\n\nINT. C{whisper}")
  tab.click("New take in scene 1")
  tab.type("From", "2. ANN: Yes.")
  for step in ["Log take", "New take in scene 2", "Log take", "New take in scene 3", "Log take"] {
    tab.click(step)
  }

  three = whisper.repeat(3)
  expect revise_to(tab, "INT. A{yes}\n\nINT. NEW\n\nINT. B{three}\n\nINT. C{three}") == [
    "This removes the marks from 1 line that's cut, moved or reworded.",
    "Check the marks of ANN's “No.” in scene 3, since it's said a different number of times.",
    "Check the marks of ANN's “No.” in scene 4, since it's said a different number of times.",
  ]
}

test "a heading right under a transition or a speech opens a scene" {
  source = """
    INT. HALL - DAY

    ANN
    Out.

    CUT TO:
    EXT. YARD - DAY

    BOB
    Wait.
    7 INT. CAR - DAY 7
    ANN
    Drive.
    """
  tab = open_tab("/")
  expect start_film(tab, source) == ["3 scenes and 3 lines, spoken by ANN, BOB."]
  expect tab.texts(css(".speech p")) == ["ANN Out.", "BOB Wait.", "ANN Drive."]
  expect not_shot_titles(tab) == ["Scene 1, line 1", "Scene 2, line 1", "Scene 7, line 1"]
}

test "a take of one scene doesn't cover the montage or the I./E. scene after it" {
  source = """
    12 INT. HALL - DAY 12

    ANN
    One.

    12 CONTINUED: 12

    ANN
    Two.

    13 MONTAGE 13

    ANN
    Three.

    14 OMITTED 14

    15 I./E. CAR - DAY 15

    BOB
    Four.
    """
  tab = open_tab("/")
  expect start_film(tab, source) == ["4 scenes and 4 lines, spoken by ANN, BOB."]
  for step in ["New take in scene 12", "Log take"] { tab.click(step) }
  expect tab.texts(css("#scene-1 h2")) == ["13 MONTAGE"]
  expect totals(tab) == "0 2 0 2"
  expect not_shot_titles(tab) == ["Scene 13, line 1", "Scene 15, line 1"]
}

test "MARTIN: and OTTO: speak, but a transition doesn't" {
  paragraphs = [
    "INT. HALL - DAY", "MARA:\nWho is it?", "MARTIN:\nIt's me.", "OTTO:\nAnd me.",
    "CUT TO:\nThe door.", "FADE-IN:\nA lamp.", "DISSOLVE INTO:\nRain.",
    "!SUPER:\nThree years later", "TEO:\nCome in.",
  ]
  tab = open_with_script(paragraphs.join("\n\n"))
  expect tab.texts(css(".cue")) == ["MARA:", "MARTIN:", "OTTO:", "TEO:"]
  tab.click("New take in scene 1")
  tab.click(role(:checkbox, "MARTIN:"))
  tab.click("Log take")
  expect totals(tab) == "1 3 0" and reshoot_titles(tab) == ["Scene 1, line 2"]
}

test "words between two brackets are quoted, and lose their picture if they're reworded" {
  source = "INT. HALL - DAY\n\nMARA\n(low) I never loved you. (beat)\nGo."
  tab = open_with_script(source)
  for step in ["New take in scene 1", "Log take", "A001 is lost"] { tab.click(step) }
  words = "(low) I never loved you. (beat) Go."
  expect tab.texts(css(".reshoot blockquote p")) == ["MARA {words}"]
  expect csv.rows(exported(tab, "Reshoot list (CSV)"), ',')[1].last() == "MARA: {words}"
  expect exported(tab, "Lined script, to print (HTML)").cut_text("</header>").0.contains(words)
  tab.click("A001 is lost")
  expect revise_to(tab, source.replace("never", "always"))
    == ["This removes the marks from 1 line that's cut, moved or reworded."]
  expect tab.texts(css(".verdict")) == ["No picture"] and totals(tab) == "1 0 0"
}

test "a line starts wavy if its words open with O.S., and a row of brackets is a direction" {
  said = [
    "(low) (beat)\nOne.",
    "(O.S.) Two. (beat)\nThree.",
    "(vo) Four.",
    "(low) Five. (O.S.) Six.",
  ]
  source = "INT. HALL - DAY\n\nANN\n{said.join("\n\nANN\n")}"
  tab = open_with_script(source)
  for step in ["New take in scene 1", "Log take"] { tab.click(step) }
  expect lane_drawing(tab, 0, 0) == "|~~|"
  expect totals(tab) == "2 2 0" and reshoot_titles(tab) == ["Scene 1, lines 2–3"]
  expect revise_to(tab, source.replace("(low) (beat)", "(loud)")) == []
  expect totals(tab) == "2 2 0"
}
