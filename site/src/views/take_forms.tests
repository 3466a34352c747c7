import json
import test_tabs { BrowserTab, css, open_tab, role }
import ../rules/production { Production }
import ../steps {
  begin_stroke, causes, lane_drawing, open_with_script, reshoot_titles, totals, verdicts,
}

with test_tabs

test "a take is drawn down the spare lane, wavy for whoever is off camera" {
  tab = open_tab("/")
  begin_stroke(tab, 5, 2, 5)
  expect lane_drawing(tab, 0, 5) == "..||||.."
  tab.pointer_up()
  expect tab.value("Setup") == "12D"
  tab.click(role(:checkbox, "TEO"))
  tab.click(role(:radio, "A002"))
  tab.click("Log take")
  expect lane_drawing(tab, 0, 5) == "..~|~|.."
  expect tab.texts(css("#line-0-3 .verdict")) == ["A002 only"]
  expect reshoot_titles(tab) == ["Scene 12, line 5", "Scene 14, lines 5–6"]
  tab.click("New take in scene 13")
  expect tab.is_checked(role(:radio, "A002"))
}

test "a take can be logged without dragging, with its ends either way round" {
  tab = open_tab("/")
  tab.click("B002 is lost")
  tab.click("New take in scene 14")
  expect tab.is_checked(role(:radio, "B001"))
  tab.type("From", "6. MARA: Everybody does.")
  tab.type("To", "5. TEO: I'll put it down as fog.")
  tab.click("Log take")
  expect lane_drawing(tab, 2, 3) == "....||"
}

test "a form with a mistake stays open, and one that's abandoned leaves nothing" {
  tab = open_tab("/")
  tab.click("New take in scene 14")
  tab.type("Take", "0")
  tab.click("Log take")
  tab.type("Take", "1")
  tab.type("Setup", " ")
  tab.click("Log take")
  expect tab.is_visible("Enter the setup, such as 12A.")
  tab.type("Setup", "14a ")
  tab.click("Log take")
  expect tab.is_visible("That take is already logged on this card.")
  tab.click("Cancel")
  expect tab.is_disabled("Undo")
  tab.click("New take in scene 14")
  expect tab.value("Setup") == "14D"
}

test "each new take starts with a setup of its own, however its scene's number is written" {
  tab = open_tab("/")
  number = each("1a", " 1A")
  tab.store(:unsent, "film", json.encode(Production("INT. HALL #{number}#\n\nANN\nHi.")))
  for _ in 0..2 {
    tab.click(css(".lane-head.spare"))
    tab.click("Log take")
  }

  expect tab.texts(css(".lane-head b")) == ["1AA-1", "1AB-1"]
}

test "going again repeats the framing without the flaws" {
  tab = open_tab("/")
  tab.click("Edit take 12B-1")
  tab.click("Save and go again")
  tab.click("Log take")
  expect tab.texts(css("#scene-0 .lane-head b")).join(" ") == "12A-1 12A-2 12B-1 12B-2 12B-3 12C-1"
  expect lane_drawing(tab, 0, 4) == "~|~|~|~|"
}

test "a take number that can't be read stops either way of saving" {
  tab = open_tab("/")
  tab.click("Edit take 12B-1")
  typed = each("4b", "1000", "")
  tab.type("Take", typed)
  tab.click(each("Save", "Save and go again"))
  expect tab.texts(css("dialog h2")) == ["Take 12B-1"] and tab.value("Take") == typed
}

test "a take can move to another card, or be deleted" {
  tab = open_tab("/")
  tab.click("Edit take 13C-2")
  tab.click(role(:radio, "B001"))
  tab.click("Save")
  expect totals(tab) == "4 4 15"
  tab.click("Edit take 13B-1")
  tab.click("Delete")
  expect totals(tab) == "5 6 12"
}

test "a double click on Log take doesn't draw on the script behind it" {
  tab = open_tab("/")
  tab.resize(1280, 800)
  tab.click("Erase")
  tab.click("New take in scene 12")
  tab.double_click("Log take")
  tab.click("Undo")
  expect tab.is_disabled("Undo")
}

test "a form closes when another tab changes the takes under it" {
  tab = open_tab("/")
  other = open_tab("/")
  tab.click("Edit take 14C-1")
  other.click("Edit take 14A-1")
  expect tab.is_visible("Delete")
  other.click("Delete")
  expect not tab.is_visible("Delete")
}

const hall = """
  INT. HALL - DAY

  ANN (O.S.)
  Anyone home?

  BOB
  In here.

  ANN
  (CLOSE TO TEARS)
  There you are.

  BOB (vo) (CONT'D)
  I lied.
  """

fn open_first_take_of_hall() -> BrowserTab {
  tab = open_tab("/")
  tab.store(:unsent, "film", json.encode(Production(hall)))
  tab.click("New take in scene 1")
  tab
}

test "a line that's spoken off screen starts wavy, and still needs a picture" {
  tab = open_first_take_of_hall()
  expect tab.is_checked(role(:checkbox, "ANN")) and tab.is_checked(role(:checkbox, "BOB"))
  expect tab.is_visible("An O.S., O.C. or V.O. line starts wavy, even if its speaker is ticked.")
  tab.click("Log take")
  expect lane_drawing(tab, 0, 0) == "~||~"
  expect totals(tab) == "2 2 0"
  expect reshoot_titles(tab) == ["Scene 1, line 1", "Scene 1, line 4"]
  expect tab.texts(css(".causes li")) == ["Never on camera", "Never on camera"]
  tab.click("1A-1, line 1: only heard")
  expect lane_drawing(tab, 0, 0) == "|||~" and totals(tab) == "1 3 0"
}

fn go_again(tab: BrowserTab, name: Str) {
  for step in ["Edit take {name}", "Save and go again"] { tab.click(step) }
}

test "going again starts each line as the repeated take has it, until a tick is changed" {
  tab = open_first_take_of_hall()
  for step in ["Log take", "1A-1, line 1: only heard", "Spoil", "1A-1, line 2: on camera"] {
    tab.click(step)
  }

  for step in ["Only heard", "1A-1, line 3: on camera"] { tab.click(step) }
  expect lane_drawing(tab, 0, 0) == "|X~~"
  go_again(tab, "1A-1")
  expect tab.has_text(css(".hint"), "Each line of 1A-1 starts as it is there, unless you change")
  tab.click("Log take")
  expect lane_drawing(tab, 0, 1) == "||~~"
  expect reshoot_titles(tab) == ["Scene 1, lines 3–4"]
  go_again(tab, "1A-2")
  tab.click(role(:checkbox, "ANN"))
  tab.click("Log take")
  expect lane_drawing(tab, 0, 2) == "~|~~"
}

test "a tick that's changed and changed back is as it was offered" {
  tab = open_first_take_of_hall()
  for step in ["Log take", "1A-1, line 1: only heard"] { tab.click(step) }
  go_again(tab, "1A-1")
  for _ in 0..2 { tab.click(role(:checkbox, "ANN")) }
  tab.click("Log take")
  expect lane_drawing(tab, 0, 1) == "|||~"
}

test "a second camera's take has the same slate, but its own card and flaws" {
  set_time_limit(120s)
  tab = open_with_script("INT. HALL - DAY\n\nANN\nOne.\n\nBOB\nTwo.")
  for step in ["New take in scene 1", "Log take", "Add a card", "Save", "New take in scene 1"] {
    tab.click(step)
  }

  tab.type("Setup", "1A")
  tab.click(role(:radio, "A002"))
  tab.click("Log take")
  expect totals(tab) == "0 0 2"
  tab.click("Spoil")
  tab.type("What spoiled it", "Soft focus")
  tab.click(css("#segment-0-0-1"))
  expect verdicts(tab, 0, [1, 2]) == ["Safe", "A002 only"]
  tab.click("A002 is lost")
  expect totals(tab) == "1 1 0" and reshoot_titles(tab) == ["Scene 1, line 2"]
  expect causes(tab, 1) == ["Soft focus in 1A-1", "Card A002 lost"]
  expect tab.texts(css(".setups")) == ["Setups to repeat: 1A"]
}

test "Save and go again only goes on once the slate is saved" {
  tab = open_tab("/")
  tab.click("Edit take 12A-2")
  tab.type("Take", "1")
  tab.click("Save and go again")
  expect tab.texts(css("dialog h2")) == ["Take 12A-2"]
  expect tab.is_visible("That take is already logged on this card.")
  tab.type("Take", "3")
  tab.click("Save and go again")
  expect tab.texts(css("dialog h2")) == ["New take in scene 12"]
  expect tab.value("Setup") == "12A" and tab.value("Take") == "4"
  tab.click("Cancel")
  expect tab.texts(css("#scene-0 .lane-head b")).join(" ") == "12A-1 12A-3 12B-1 12B-2 12C-1"
}
