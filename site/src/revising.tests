// What a revision warns of and what it keeps, as the page shows it.
import test_tabs { css, open_tab }
import ./sample/sample { sample_film }
import ./steps { lane_drawing, open_with_script, reshoot_titles, revise_to, totals }

with test_tabs

test "a revision says what it will cost, and keeps the rest" {
  tab = open_tab("/")
  draft = sample_film().source.cut_text("EXT. CAR DECK").0.replace("Rain.", "Weather.")
  expect revise_to(tab, draft) == [
    "This removes the marks from 7 lines that are cut, moved or reworded. It deletes 3 takes whose scene is gone.",
  ]
  expect lane_drawing(tab, 0, 0) == "|||XX.||"
  expect reshoot_titles(tab) == ["Scene 12, lines 4–6"]
  tab.click("Undo")
  expect totals(tab) == "4 6 13"
}

test "a revision warns of a take that it deletes, even one with no marks" {
  kitchen = "INT. KITCHEN - DAY\n\nANN\nWho finished the milk?"
  tab = open_with_script("{kitchen}\n\nEXT. YARD\n\nBOB\nThe cat.")
  for step in ["New take in scene 2", "Log take", "Erase"] { tab.click(step) }
  tab.click("2A-1, line 1: on camera")
  warnings = revise_to(tab, kitchen)
  expect warnings.size == 1 and warnings[0].ends_with("It deletes 1 take whose scene is gone.")
}

test "a take whose scene has lost all its dialogue can be deleted, but not repeated" {
  tab = open_tab("/")
  _ = revise_to(tab, "EXT. CAR DECK - DAWN\n\nINT. A\n\nANN\nHi.")
  tab.click("Edit take 14A-1")
  expect tab.texts(css("dialog footer button")) == ["Delete", "Cancel", "Save"]
}

test "a revision warns that a scene's take will move to another heading, if it has one" {
  tab = open_with_script("INT. HALL - DAY\n\nANN\nHello?")
  draft = "INT. HALL - DAY\n\nANN\nAnyone there?\n\nEXT. BEACH - DAY\n\nANN\nHello?"
  expect revise_to(tab, draft) == []
  for step in ["Undo", "New take in scene 1", "Log take"] { tab.click(step) }
  expect revise_to(tab, draft)
    == ["1 take will move from scene 1, INT. HALL - DAY, to scene 2, EXT. BEACH - DAY."]
  expect lane_drawing(tab, 1, 0) == "|"
}

test "a reworded heading is another one, but a new number isn't" {
  tab = open_tab("/")
  source = sample_film().source
  expect revise_to(tab, source.replace("#14#", "#15#")) == []
  tab.click("Undo")
  expect revise_to(tab, source.replace("DAWN", "DAY"))
    == ["3 takes will move from scene 14, EXT. CAR DECK - DAWN, to scene 14, EXT. CAR DECK - DAY."]
  expect totals(tab) == "4 6 13"
}

test "moves are listed in the old script's order, beside what's lost" {
  tab = open_tab("/")
  (indoors, some(deck)) = sample_film().source.cut_text("EXT. CAR DECK - DAWN #14#")
    else panic("the sample has that scene")
  rest = indoors.replace("Title: Slack Water", "").replace("WHEELHOUSE", "BRIDGE")
  expect revise_to(tab, "EXT. QUAY #11#{deck}{rest.replace("Rain.", "Weather.")}") == [
    "This removes the marks from 1 line that's cut, moved or reworded.",
    "5 takes will move from scene 12, INT. FERRY WHEELHOUSE - NIGHT, to scene 12, INT. FERRY BRIDGE - NIGHT.",
    "3 takes will move from scene 14, EXT. CAR DECK - DAWN, to scene 11, EXT. QUAY.",
  ]
}

const whisper = "\n\nANN\n(whispering)\nNo."
const scream = "\n\nANN\n(screaming)\nNo."

test "a revision warns once of a marked speech that's said a different number of times" {
  tab = open_with_script("INT. HALL - DAY{whisper}{scream}")
  tab.click("New take in scene 1")
  tab.type("To", "1. ANN: No.")
  tab.click("Log take")
  expect lane_drawing(tab, 0, 0) == "|."
  warning: List<Text> = [
    "Check the marks of ANN's “No.” in scene 1, since it's said a different number of times.",
  ]
  expect revise_to(tab, "INT. HALL - DAY{scream}") == warning
  expect lane_drawing(tab, 0, 0) == "|"
  tab.click("Undo")
  expect revise_to(tab, "INT. HALL - DAY{whisper}{scream}\n\nANN\nNo.") == warning
  tab.click("Undo")
  expect revise_to(tab, "INT. HALL - DAY{whisper}{scream}\n\nBOB\nNo.") == []
}

test "a repeat is named in each scene where it still has a mark, by that scene's new number" {
  yes = "\n\nANN\nYes."
  tab = open_with_script("INT. A{yes}{yes}\n\nINT. B{whisper}{scream}\n\nINT. C{whisper}")
  tab.click("New take in scene 1")
  tab.type("From", "2. ANN: Yes.")
  for step in ["Log take", "New take in scene 2", "Log take", "New take in scene 3", "Log take"] {
    tab.click(step)
  }

  three = whisper.repeat(3)
  expect revise_to(tab, "INT. A{yes}\n\nINT. NEW\n\nINT. B{three}\n\nINT. C{three}") == [
    "This removes the marks from 1 line that's cut, moved or reworded.",
    "Check the marks of ANN's “No.” in scene 3, since it's said a different number of times.",
    "Check the marks of ANN's “No.” in scene 4, since it's said a different number of times.",
  ]
}

test "a starred montage keeps its take when the stars go, and loses it when it's omitted" {
  hall = "12 INT. HALL - DAY 12\n\nANN\nOne.\n\n"
  montage = "13 MONTAGE 13 *\n\nMARTIN: *\n(low) Two. (beat) *\nThree."
  tab = open_with_script(hall + montage)
  for step in ["New take in scene 13", "Log take"] { tab.click(step) }
  expect tab.texts(css("#scene-1 .cue")) == ["MARTIN:"]
  expect tab.texts(css("#scene-1 .speech p")) == ["MARTIN: (low) Two. (beat) Three."]
  expect totals(tab) == "0 1 0 1"
  expect revise_to(tab, hall + montage.replace(" *", "")) == []
  expect totals(tab) == "0 1 0 1"
  expect revise_to(tab, "{hall}13 OMITTED 13") == [
    "This removes the marks from 1 line that's cut, moved or reworded. It deletes 1 take whose scene is gone.",
  ]
  expect totals(tab) == "0 0 0 1"
}
