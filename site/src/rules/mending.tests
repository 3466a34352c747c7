// Films that an older page saved: first made-up ones, and then real files, on the page.
import json
import test_tabs { css, open_tab }
import ../steps { lane_drawing, not_shot_titles, open_project, reshoot_titles, revise_to, totals }
import ./fixtures { drawn, picked }
import ./production { Production }

// The film as an older page saved it, which read `source` just as today's reads `read_as`. There a
// dagger stands for a star that the older page took for text.
fn older_film(source: Str, read_as: Str) -> Production {
  saved = json.encode(Production(read_as)).replace(json.encode(read_as), json.encode(source))
  json.decode<Production>(saved.replace("†", "*"))
}

fn saved_with_stars(source: Str) -> Production { older_film(source, source.replace("*", "†")) }

// Each line has a take of its own, and the revision changes nothing.
fn keeps_its_takes(dialogue: Str) -> Bool {
  var film = saved_with_stars("INT. HALL\n\n{dialogue}")
  size = film.script[0].lines.size
  for at in 0..size {
    film.add_take(0, drawn(".".repeat(at) + "|" + ".".repeat(size - at - 1), setup: "{at}"))
  }

  shot = copy film.script[0].clips
  _ = film.revise(copy film.source)
  film.script[0].clips == shot
}

test "a saved line isn't taken for another speaker's that's spelled the same" {
  expect keeps_its_takes("ANN *\nMARIE stop!\n\nANN MARIE\nstop!")
}

test "a saved line isn't taken for one that differs by a star or a caret that's spoken" {
  expect keeps_its_takes("ANN\n2 * 3 *\n\nANN\n2 3")
  expect keeps_its_takes("ANN\n2 *\n3\n\nANN\n2 * 3")
  expect keeps_its_takes("ANN\n2^3 *\n\nANN\n23")
}

const cues: List<Text> = ["ANN", "ANN MARIE", "ANN (low)", "ANN ^", "ANN (low)^", "@ANN"]
const spoken_rows: List<Text> = ["MARIE", "(low)", "2", "3", "2 3", "2 * 3", "2^3", "23"]

data Row { kind: u8, is_starred: Bool }

fn written(row: Row, kinds: [Text]) -> Text {
  "{picked(kinds, row.kind)}{if row.is_starred { " *" } else { "" }}\n"
}

test "whichever rows were saved with stars, each mark stays on its line" (
  speeches: List<(Row, Row, Row?)>,
) {
  var source = ""
  for (cue, first, second) in speeches {
    source.add("\n{written(cue, cues)}{written(first, spoken_rows)}")
    if second is some(row) { source.add(written(row, spoken_rows)) }
  }

  expect keeps_its_takes(source)
}

test "a saved heading isn't taken for another that its closing number happens to spell" {
  saved = saved_with_stars("INT. HALL\n\n14 INT. ROOM 14 *\n\n15 INT. ROOM 1 15")
  expect mend(saved.script, saved.source).script.map(scene => scene.heading)
    == ["INT. HALL", "INT. ROOM", "INT. ROOM 1"]
}

test "saved stars cost no take or mark in a revision, though new words still cost the mark" {
  heading = each("INT. CAR", "INT. CAR *", "INT. CAR   14\t*")
  cue = each("ANN", "ANN   *", "ANN (O.S.) *", "ANN ^ *")
  rows = [each("Try", "Try *", "(low) *"), each("2 * 3.", "2 * 3.\t*")].map(row => "{row}")
  var film = saved_with_stars("14 {heading}\n\n{cue}\n{rows.join("\n")}")
  film.add_take(0, drawn("X"))

  cleared = film.source.lines().map(row => row.trim_suffix("*")).join("\n")
  (words, drawing) = each(("2 * 3", "X"), ("2 3", "."), ("four", "."))
  draft = each(copy film.source, cleared).replace("2 * 3", words)
  warnings = film.revise(draft)
  expect warnings.moves.is_empty() and warnings.recounts.is_empty()
  expect film.script == [Scene { ..Production(draft).script[0], clips: [drawn(drawing)] }]
}

type Speeches = Int where 0 <= it <= 4

// An earlier page took the `missed` rows for action, and the `imagined` one for a heading.
table Slip       | saved: Str         | written: Str {
  missed_montage | "!7 MONTAGE 7"     | "7 MONTAGE 7"
  missed_car     | "!I./E. CAR"       | "I./E. CAR"
  imagined       | "M1911 .FORTYFIVE" | "M1911 .45"
}

// A scene has `above` speeches before the row that was misread, and `below` after it.
data Misread { is_indoors: Bool, above: Speeches, slip: Slip, below: Speeches }

fn speeches(label: Str, count: Int) -> Text {
  List.filled_by(count, at => "ANN\n{label} {at}.\n\n").join("")
}

test "whichever headings a saved film had wrong, each real scene keeps its take and its own marks" (
  first: Misread,
  second: Misread?,
) {
  parts = if second is some(other) { [first, other][..] } else { [first][..] }
  var as_saved = "", source = ""
  for at, part in parts {
    top = "{if part.is_indoors { "INT." } else { "EXT." }} HALL\n\n{speeches("{at}a", part.above)}"
    rest = "\n\n{speeches("{at}b", part.below)}"
    as_saved.add(top + part.slip.saved.replace("7", "{70 + at}") + rest)
    source.add(top + part.slip.written.replace("7", "{70 + at}") + rest)
  }

  var film = older_film(source, as_saved)
  for at, scene in copy film.script {
    film.add_take(at, drawn("|".repeat(scene.lines.size), setup: "{scene.heading} {at}"))
  }

  shot = film.script.filter(scene => scene.heading.ends_with("HALL"))
  warnings = film.revise(source)
  expect warnings.moves.is_empty()
  expect warnings.lost.lined_speeches == parts.sum(part => part.below)
  halls = film.script.filter(scene => scene.heading.ends_with("HALL"))
  for at, part in parts {
    joined = if part.slip == :imagined { part.below } else { 0 }
    marks = "|".repeat(part.above) + ".".repeat(joined)
    expect halls[at].clips == [drawn(marks, setup: shot[at].clips[0].slate.setup)]
  }
}

test "an imagined scene's take isn't deleted if the real scene has none of its own" {
  source = "INT. HALL\n\nM1911 .45\n\nANN\nHi."
  var film = older_film(source, source.replace(".45", ".FORTYFIVE"))
  film.add_take(1, drawn("|"))
  expect film.revise(source).moves.map(move => move.to.heading) == ["INT. HALL"]
  expect film.script.map(scene => scene.clips) == [[drawn("|")]]
}

// % stands for a word that's spoken. A bracket that has no partner is spoken too.
const row_pieces: List<Text> = ["(low)", "(on TV (muted))", " ", "\u{a0}", "%", "*%*", "(%", "%)"]

test "a line loses its marks if any spoken word changes, but not if only its direction does" (
  picks: List<u8>,
  has_star: Bool,
) {
  pieces = picks.map(pick => picked(row_pieces, pick))
  stray = each("(%", "%)")
  row = "(low){pieces.filter(piece => piece != stray).join("")}(beat)"
  is_spoken = row.has('%')
  draft = "INT. HALL\n\nANN{if has_star { " *" } else { "" }}\n{row}\nGo."
  var film = Production(draft.replace("%", "never"))
  expect film.script[0].lines[0].words
    == if is_spoken { "{row.replace("%", "never")} Go." } else { "Go." }

  // An earlier page saved any such row as a direction.
  is_saved_before = each(false, true)
  if is_saved_before {
    film = older_film(film.source, "INT. HALL\n\n@ANN {row.replace("%", "never")}\nGo.")
  }

  film.add_take(0, drawn("|"))
  word = each("never", "always")
  is_lost = is_spoken and (is_saved_before or word != "never")
  revised = draft.replace("%", word)
  warnings = film.revise(if is_spoken { revised } else { revised.replace("low", "loud") })
  expect warnings.lost.is_any() == is_lost
  expect film.script[0].clips == [drawn(if is_lost { "." } else { "|" })]
}

// The page wrote this before it could read revision stars, scene A15 or McKAY.
const misread_project: Str = embed "golden/misread_project.json"

test "a project file and a saved film open as they were, and aren't read afresh" with test_tabs {
  tab = open_tab("/")
  open_project(tab, misread_project)
  if each(false, true) { tab.reload() }
  expect tab.texts(css(".script-sheet h2")) == ["14 INT. CAR - DAY 14 *"]
  expect tab.texts(css(".speech p"))
    == ["ANN Drive.", "ANN * Faster than that, * please. *", "ANN Stop."]
  expect lane_drawing(tab, 0, 0) == "|||"
}

test "a film that was saved with stars in its lines keeps its take when they're cleared"
    with test_tabs {
  tab = open_tab("/")
  open_project(tab, misread_project)
  source = json.decode<Production>(misread_project).source

  // The line that moves is scene A15's, which a take of scene 14 mustn't cover.
  expect revise_to(tab, source.replace("*", ""))
    == ["This removes the marks from 1 line that's cut, moved or reworded."]
  expect lane_drawing(tab, 0, 0) == "||."
  expect reshoot_titles(tab) == ["Scene 14, line 3"]
  expect not_shot_titles(tab) == ["Scene A15, line 1"]
}

// The page wrote this when a new take was straight on an (O.S.) line, a heading always needed a
// blank row, and a speech stopped at a row like an outline's.
const overstated_project: Str = embed "golden/overstated_project.json"

test "a saved take stays straight on off-screen lines, and its scene stays as it was read"
    with test_tabs {
  tab = open_tab("/")
  open_project(tab, overstated_project)
  if each(false, true) { tab.reload() }
  expect tab.texts(css(".script-sheet h2")) == ["1 INT. HALL - DAY"]
  expect tab.texts(css(".speech p")) == ["ANN (O.S.) Tell them we're", "BOB (V.O.) Wait."]
  expect lane_drawing(tab, 0, 0) == "||" and totals(tab) == "0 2 0"
}

// The page wrote this when a montage was part of the scene before it, "MARTIN:" was a transition,
// and any row from a bracket to a bracket was a direction.
const montage_project: Str = embed "golden/montage_project.json"

test "a saved take stays in its scene when a revision finds that most of its lines are a montage"
    with test_tabs {
  tab = open_tab("/")
  open_project(tab, montage_project)
  if each(false, true) { tab.reload() }
  expect tab.texts(css(".script-sheet h2")) == ["12 INT. HALL - DAY"]
  expect lane_drawing(tab, 0, 0) == "|||||" and totals(tab) == "0 5 0"
  expect tab.texts(css("#line-0-0 .cue")) == ["MARA (low) I *never* loved you. (beat)"]

  // MARA's line is read differently too, and her stars aren't revision stars.
  expect revise_to(tab, json.decode<Production>(montage_project).source)
    == ["This removes the marks from 4 lines that are cut, moved or reworded."]
  expect tab.texts(css("#scene-0 .lane-head b")) == ["12A-1"] and lane_drawing(tab, 0, 0) == "..|"
  expect not_shot_titles(tab) == ["Scene 13, lines 1–3"]
}
