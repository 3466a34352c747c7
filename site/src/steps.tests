// What the page tests share: ways to work the page, and to read back what it shows.
import test_tabs { BrowserTab, css, open_tab, role }
import ./sample/sample { sample_film }

// The lines with no picture, in one place, safe, and not shot if there are any.
pub fn totals(tab: BrowserTab) -> Text { tab.texts(css(".totals dd")).join(" ") }

pub fn reshoot_titles(tab: BrowserTab) -> List<Text> { tab.texts(css(".reshoots > .reshoot h3")) }

// Entries count from 1.
pub fn causes(tab: BrowserTab, entry: Int) -> List<Text> {
  tab.texts(css(".reshoots > .reshoot:nth-of-type({entry}) .causes li"))
}

// Opens the group of scenes that aren't shot yet, which has to be folded.
pub fn not_shot_titles(tab: BrowserTab) -> List<Text> {
  tab.click(css(".reshoots summary"))
  tab.texts(css("details .reshoot h3"))
}

pub fn exported(tab: BrowserTab, item: Str) -> Text {
  tab.click("Export")
  tab.click(item)
  file = tab.downloads().last() else panic("nothing was downloaded")
  file.text()
}

// A take as it's drawn on the screen, in the symbols of `fixtures.drawn`.
pub fn lane_drawing(tab: BrowserTab, scene: Int, lane: Int) -> Text {
  var symbols = ""
  for line in 0..tab.count(css("#scene-{scene} .speech")) {
    segment = "#segment-{scene}-{lane}-{line}"
    symbols.add(
      symbol(
        tab.count(css("{segment} .stroke")) == 1,
        tab.count(css("{segment} .wavy")) == 1,
        tab.count(css("{segment}.spoiled")) == 1,
      )
    )
  }

  symbols
}

table symbol(is_drawn: Bool, is_wavy: Bool, is_spoiled: Bool) -> Str {
  false | _     | _     => "."
  true  | false | false => "|"
  true  | true  | false => "~"
  true  | false | true  => "X"
  true  | true  | true  => "x"
}

pub fn point_to(tab: BrowserTab, scene: Int, lane: Int, line: Int) {
  tab.point_at(css("#segment-{scene}-{lane}-{line}"), 20, 20)
}

// Drags along a lane of the first scene, and keeps the pointer down.
pub fn begin_stroke(tab: BrowserTab, lane: Int, from: Int, to: Int) {
  tab.resize(1440, 1400)
  point_to(tab, 0, lane, from)
  tab.pointer_down()
  point_to(tab, 0, lane, to)
}

pub fn add_drive(tab: BrowserTab, label: Str) {
  tab.click("Add a drive")
  tab.type("Label", label)
  tab.click("Save")
}

pub fn move_take(tab: BrowserTab, name: Str, card: Str) {
  tab.click("Edit take {name}")
  tab.click(role(:radio, card))
  tab.click("Save")
}

pub fn back_up(tab: BrowserTab, card: Str, drive: Str) {
  tab.click("Back up {card}")
  tab.click(role(:radio, drive))
  tab.click(css("dialog .primary"))
}

pub fn back_up_and_check(tab: BrowserTab, card: Str, drive: Str) {
  back_up(tab, card, drive)
  tab.click("Mark checked: {card} on {drive}")
}

// The sample, with the drives RAID and SHUTTLE, and with A002 checked on RAID.
pub fn open_with_a002_on_raid() -> BrowserTab {
  tab = open_tab("/")
  for label in ["RAID", "SHUTTLE"] { add_drive(tab, label) }
  back_up_and_check(tab, "A002", "RAID")
  tab
}

pub const harbor_office = "INT. HARBOR OFFICE - DAY #11#\n\nMARA\nOne short.\n\nTEO\nOr one over."

// The sample, revised to have scenes 11 and 16, which have no takes, and 15, which has no dialogue.
pub fn open_with_unshot_scenes() -> BrowserTab {
  tab = open_tab("/")
  opening = sample_film().source.replace("INT. FERRY", "{harbor_office}\n\nINT. FERRY")
  ending = "EXT. QUAY - DAY #15#\n\nGulls.\n\nEXT. SLIPWAY - DUSK #16#\n\nTEO\nSame time tomorrow?"
  _ = revise_to(tab, "{opening}\n{ending}")
  tab
}

// `item` is one of the Film menu's.
pub fn open_form(tab: BrowserTab, item: Str) {
  tab.click("Film")
  tab.click(item)
}

// Returns the form's account of what it read.
pub fn start_film(tab: BrowserTab, source: Str) -> List<Text> {
  open_form(tab, "New film from a script…")
  tab.paste("Screenplay", source)
  reading = tab.texts(css(".reading"))
  tab.click("Start lining")
  reading
}

pub fn open_with_script(source: Str) -> BrowserTab {
  tab = open_tab("/")
  _ = start_film(tab, source)
  tab
}

// Returns the warnings that the form gave.
pub fn revise_to(tab: BrowserTab, draft: Str) -> List<Text> {
  open_form(tab, "Revise the script…")
  tab.type("Screenplay", "")
  tab.paste("Screenplay", draft)
  warnings = tab.texts(css(".alert"))
  tab.click("Apply revision")
  warnings
}

// The page then asks whether to open the file, or says that it's damaged.
pub fn choose_project(tab: BrowserTab, saved: Str) {
  tab.add_file("film.json", "application/json", saved.bytes)
  tab.type(css("input[type=file]"), "film.json")
}

pub fn open_project(tab: BrowserTab, saved: Str) {
  choose_project(tab, saved)
  tab.click("Open")
}

pub fn copies_listed(tab: BrowserTab) -> List<Text> { tab.texts(css(".copy-count")) }

pub fn to_back_up_first(tab: BrowserTab) -> List<Text> {
  tab.texts(css(".memory-card:has(.first-backup) h3"))
}

// Lines count from 1 here, as they do on the page.
pub fn verdicts(tab: BrowserTab, scene: Int, lines: [Int]) -> List<Text> {
  shown = tab.texts(css("#scene-{scene} .verdict"))
  lines.map(line => shown[line - 1])
}
