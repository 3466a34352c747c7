import test_tabs { css, open_tab, role }
import ./steps {
  add_drive, back_up_and_check, causes, copies_listed, open_with_script, reshoot_titles, totals,
  verdicts,
}

with test_tabs

test "README.md's example runs as it's shown" {
  set_time_limit(120s)
  tab = open_with_script("INT. KITCHEN - DAY\n\nANN\nWho finished the milk?\n\nBOB\nThe cat.\n")
  expect verdicts(tab, 0, [1, 2]) == ["Not shot", "Not shot"]
  tab.click("New take in scene 1")
  tab.click(role(:checkbox, "BOB"))
  tab.click("Log take")
  expect verdicts(tab, 0, [1, 2]) == ["A001 only", "No picture"]
  expect reshoot_titles(tab) == ["Scene 1, line 2"] and causes(tab, 1) == ["Never on camera"]
  tab.click("What if A001 is unreadable?")
  expect tab.is_visible("If A001 were unreadable, the editor would lose 1 line.")
  tab.click("End preview")
  add_drive(tab, "RAID")
  back_up_and_check(tab, "A001", "RAID")
  expect copies_listed(tab) == ["RAID: 1 of 1 take checked"] and verdicts(tab, 0, [1]) == ["Safe"]
  add_drive(tab, "SHUTTLE")
  back_up_and_check(tab, "A001", "SHUTTLE")
  expect tab.is_visible("Ready to wipe")
  tab.click("A001 is wiped")
  expect tab.is_checked("A001 is wiped")
}

test "the sample opens with a verdict beside each line" {
  tab = open_tab("/")
  expect tab.texts(css("h1")) == ["Slack Water"]
  expect tab.texts(css("#line-0-0 p")) == ["TEO You've held the same course for an hour."]
  expect tab.texts(css("#scene-0 .verdict")).join(", ")
    == "Safe, Safe, Safe, No picture, No picture, Safe, A001 only, Safe"
  expect tab.texts(css("#scene-1 .verdict")).join(", ")
    == "Safe, A002 only, Safe, Safe, Safe, A002 only, A002 only, B002 only, A002 only"
  expect tab.texts(css("#scene-0 .flaw")) == ["boom", "flub", "focus"]
}

test "the totals, the strip and the reshoot list agree with the script" {
  tab = open_tab("/")
  expect totals(tab) == "4 6 13"
  expect tab.count(css(".frame.unseen")) == 4 and tab.count(css(".frame.one-place")) == 6
  expect tab.is_visible("Scene 13, line 8: B002 only")
  expect reshoot_titles(tab) == ["Scene 12, lines 4–5", "Scene 14, lines 5–6"]
  expect tab.texts(css(".causes li")) == [
    "Boom visible in 12A-1",
    "Fluffed line in 12B-1",
    "Soft focus in 12C-1",
    "Bad light in 14A-1",
  ]
  expect tab.texts(css(".reshoot blockquote p"))[..2]
    == ["MARA On a clear night.", "TEO Then what's that?"]
  expect tab.texts(css(".setups b")) == ["12A, 12B, 12C", "14A"]
}

test "each lane names its card, and has a tick where its take starts and stops" {
  tab = open_tab("/")
  expect tab.texts(css("#scene-0 .card-tag")).join(" ") == "A001 A001 B001 A002 B001"
  expect tab.count(css("#scene-0 .starts")) == 5 and tab.count(css("#scene-0 .stops")) == 5
  expect tab.count(css("#segment-0-3-4.starts, #segment-0-3-7.stops")) == 2
}

test "a reshoot entry leads to its lines" {
  tab = open_tab("/")
  tab.click("Scene 14, lines 5–6")
  expect tab.texts(css(".spotlit .line-number")) == ["5", "6"]
  expect tab.count(css("#scene-2 .spotlit")) == 2
}

test "a take's line passes the action in its own lane" {
  tab = open_tab("/")
  expect tab.count(css("#scene-0 .bridge")) == 3
  expect tab.bounding_box(css("#line-0-3 + .action > :nth-child(2)")).x
    == tab.bounding_box(css("#segment-0-0-3")).x
}

test "on a phone, the cards and the reshoots have tabs of their own" {
  tab = open_tab("/")
  tab.resize(390, 800)
  tab.click("Cards")
  tab.click("What if A002 is unreadable?")
  tab.click("Reshoots")
  tab.click("Scene 13, line 9")
  expect 0.0 < tab.bounding_box(css("#line-1-8")).y < 700.0
  expect not tab.overflows_horizontally(css("html"))
  tab.click("Cards")
  tab.resize(1280, 800)
  expect tab.is_visible("New take in scene 12") and tab.count(css(".memory-card")) == 4
}

test "the welcome stays away once it's been read" {
  tab = open_tab("/")
  tab.click("Got it")
  tab.reload()
  expect not tab.is_visible("Got it")
}

test "saved work that can't be read isn't passed over in silence" {
  tab = open_tab("/")
  tab.store(:unsent, "film", "damaged")
  tab.reload()
  expect tab.has_text(css(".desk > .alert"), "can't be read")
}

test "nothing that's pressed or typed at random makes the page panic" {
  set_time_limit(120s)
  open_tab("/").run_random_steps(80)
}
