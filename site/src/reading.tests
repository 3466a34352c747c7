// How a shooting script is read, as the page and the exports show it.
import csv
import test_tabs { BrowserTab, css, open_tab, role }
import ./steps {
  exported, lane_drawing, not_shot_titles, open_with_script, reshoot_titles, revise_to, start_film,
  totals,
}

with test_tabs

const starred_script = """
  14   INT. CAR - DAY   14   *

            ANN
       Drive.

            ANN                 *
       Faster than that,        *
       please.                  *
  """

test "revision stars aren't shown, and a take outlasts their clearing and their return" {
  tab = open_tab("/")
  expect start_film(tab, starred_script) == ["1 scene and 2 lines, spoken by ANN."]
  for step in ["New take in scene 14", "Log take"] { tab.click(step) }
  expect_car_covered(tab)
  for draft in [starred_script.replace("*", ""), starred_script] {
    expect revise_to(tab, draft) == []
    expect_car_covered(tab)
  }
}

fn expect_car_covered(tab: BrowserTab) {
  expect tab.texts(css(".script-sheet h2")) == ["14 INT. CAR - DAY"]
  expect tab.texts(css(".speech p")) == ["ANN Drive.", "ANN Faster than that, please."]
  expect lane_drawing(tab, 0, 0) == "||"
  expect tab.texts(css(".verdict")) == ["A001 only", "A001 only"]
  expect reshoot_titles(tab).is_empty()
}

const shooting_script = """
  12   INT. HALL - DAY   12

            ANN
       Who's there?

            McKAY
       Police.

  A13  EXT. PORCH - DAY  A13

            ANN
       Show me a badge.

  13   INT. KITCHEN - DAY   13

            ANN
       Tea?
  """

test "scene A13 and McKAY's line are listed as not shot, on the page and in both exports" {
  tab = open_tab("/")
  expect start_film(tab, shooting_script) == ["3 scenes and 4 lines, spoken by ANN, McKAY."]
  expect tab.texts(css("#scene-1 h2")) == ["A13 EXT. PORCH - DAY"]
  expect tab.texts(css(".cue")) == ["ANN", "McKAY", "ANN", "ANN"]

  titles: List<Text> = ["Scene 12, lines 1–2", "Scene A13, line 1", "Scene 13, line 1"]
  expect not_shot_titles(tab) == titles
  printed = exported(tab, "Lined script, to print (HTML)")
  expect printed.split_text("<li><b>")[1..].map(item => "{item.cut('<').0}") == titles
  rows = csv.rows(exported(tab, "Reshoot list (CSV)"), ',')
  expect rows[1..].map(row => row[..5].join("|")) == [
    "12|INT. HALL - DAY|1|2|ANN, McKAY",
    "A13|EXT. PORCH - DAY|1|1|ANN",
    "13|INT. KITCHEN - DAY|1|1|ANN",
  ]
}

test "takes of ANN in scenes 12 and 13 cover neither McKAY nor scene A13" {
  tab = open_with_script(shooting_script)
  tab.click("New take in scene 12")
  tab.click(role(:checkbox, "McKAY"))
  for step in ["Log take", "New take in scene 13", "Log take"] { tab.click(step) }
  expect totals(tab) == "1 2 0 1"
  expect reshoot_titles(tab) == ["Scene 12, line 2"]
  expect not_shot_titles(tab) == ["Scene A13, line 1"]
  expect tab.texts(css(".causes li")) == ["Never on camera", "Not shot yet"]
}

test "a heading right under a transition or a speech opens a scene" {
  source = """
    INT. HALL - DAY

    ANN
    Out.

    CUT TO:
    EXT. YARD - DAY

    BOB
    Wait.
    7 INT. CAR - DAY 7
    ANN
    Drive.
    """
  tab = open_tab("/")
  expect start_film(tab, source) == ["3 scenes and 3 lines, spoken by ANN, BOB."]
  expect tab.texts(css(".speech p")) == ["ANN Out.", "BOB Wait.", "ANN Drive."]
  expect not_shot_titles(tab) == ["Scene 1, line 1", "Scene 2, line 1", "Scene 7, line 1"]
}

test "a take of one scene doesn't cover the montage or the I./E. scene after it" {
  source = """
    12 INT. HALL - DAY 12

    ANN
    One.

    12 CONTINUED: 12

    ANN
    Two.

    13 MONTAGE 13

    ANN
    Three.

    14 OMITTED 14

    15 I./E. CAR - DAY 15

    BOB
    Four.
    """
  tab = open_tab("/")
  expect start_film(tab, source) == ["4 scenes and 4 lines, spoken by ANN, BOB."]
  for step in ["New take in scene 12", "Log take"] { tab.click(step) }
  expect tab.texts(css("#scene-1 h2")) == ["13 MONTAGE"]
  expect totals(tab) == "0 2 0 2"
  expect not_shot_titles(tab) == ["Scene 13, line 1", "Scene 15, line 1"]
}

test "MARTIN: and OTTO: speak, but a transition doesn't" {
  paragraphs = [
    "INT. HALL - DAY", "MARA:\nWho is it?", "MARTIN:\nIt's me.", "OTTO:\nAnd me.",
    "CUT TO:\nThe door.", "FADE-IN:\nA lamp.", "DISSOLVE INTO:\nRain.",
    "!SUPER:\nThree years later", "TEO:\nCome in.",
  ]
  tab = open_with_script(paragraphs.join("\n\n"))
  expect tab.texts(css(".cue")) == ["MARA:", "MARTIN:", "OTTO:", "TEO:"]
  tab.click("New take in scene 1")
  tab.click(role(:checkbox, "MARTIN:"))
  tab.click("Log take")
  expect totals(tab) == "1 3 0" and reshoot_titles(tab) == ["Scene 1, line 2"]
}

test "words between two brackets are quoted, and lose their picture if they're reworded" {
  source = "INT. HALL - DAY\n\nMARA\n(low) I never loved you. (beat)\nGo."
  tab = open_with_script(source)
  for step in ["New take in scene 1", "Log take", "A001 is lost"] { tab.click(step) }
  words = "(low) I never loved you. (beat) Go."
  expect tab.texts(css(".reshoot blockquote p")) == ["MARA {words}"]
  expect csv.rows(exported(tab, "Reshoot list (CSV)"), ',')[1].last() == "MARA: {words}"
  expect exported(tab, "Lined script, to print (HTML)").cut_text("</header>").0.contains(words)
  tab.click("A001 is lost")
  expect revise_to(tab, source.replace("never", "always"))
    == ["This removes the marks from 1 line that's cut, moved or reworded."]
  expect tab.texts(css(".verdict")) == ["No picture"] and totals(tab) == "1 0 0"
}

test "a line starts wavy if its words open with O.S., and a row of brackets is a direction" {
  said = [
    "(low) (beat)\nOne.",
    "(O.S.) Two. (beat)\nThree.",
    "(vo) Four.",
    "(low) Five. (O.S.) Six.",
  ]
  source = "INT. HALL - DAY\n\nANN\n{said.join("\n\nANN\n")}"
  tab = open_with_script(source)
  for step in ["New take in scene 1", "Log take"] { tab.click(step) }
  expect lane_drawing(tab, 0, 0) == "|~~|"
  expect totals(tab) == "2 2 0" and reshoot_titles(tab) == ["Scene 1, lines 2–3"]
  expect revise_to(tab, source.replace("(low) (beat)", "(loud)")) == []
  expect totals(tab) == "2 2 0"
}

test "text after a name's brackets is direction, and O.S. counts behind other brackets" {
  source = "INT. HALL - DAY\n\nANN (V.O.) on radio\nGo.\n\nBOB\n(low) (O.S.) Hi."
  tab = open_with_script(source)
  for step in ["New take in scene 1", "Log take"] { tab.click(step) }
  expect lane_drawing(tab, 0, 0) == "~~" and totals(tab) == "2 0 0"
  tab.click("1A-1, line 1: only heard")
  expect totals(tab) == "1 1 0"
  expect revise_to(tab, source.replace("on radio", "on phone")) == []
  expect totals(tab) == "1 1 0"
}

test "a montage can't have the number that an earlier scene has from its position" {
  scenes = [
    "INT. HALL - DAY\n\nANN\nOne.",
    "EXT. YARD - DAY\n\nANN\nTwo.",
    "2 MONTAGE 2\n\nANN\nThree.",
    "3 MONTAGE 3\n\nANN\nFour.",
  ]
  expect not_shot_titles(open_with_script(scenes.join("\n\n")))
    == ["Scene 1, line 1", "Scene 2, lines 1–2", "Scene 3, line 1"]
}
