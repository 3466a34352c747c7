// Reads a screenplay that's written in Fountain, or laid out in the usual way as plain text.
import unicode
import ./brackets { opening_brackets, outside_brackets }
import ./scenes { Line, Scene }

pub data Screenplay { title: Text, scenes: List<Scene> }

const heading_starts: List<Text> = [
  "INT.", "EXT.", "EST.", "INT ", "EXT ", "INT/EXT", "EXT/INT", "I/E", "I./E.",
]

// Any text can be read, since whatever isn't a heading or a speech is action.
pub fn parse(source: Str) -> Screenplay {
  // Stars go first, so that a note with a star beside it still has its row to itself.
  unstarred = source.split_text("\n").map(row => without_star(row)).join("\n")
  var found: List<Scene> = [Scene { number: "0", heading: "OPENING" }]
  var title = "Untitled", is_first = true
  for run in runs_of_rows(without(without(unstarred, :cut), :note)) {
    var from = 0
    while from < run.size {
      paragraph = first_paragraph(run[from..], found, is_first)
      from += paragraph.size + 1
      if paragraph.is_empty() { continue }
      if is_first and title_in(paragraph, found) is some(written) {
        title = written
      } else {
        add_paragraph(edit found, paragraph)
      }

      is_first = false
    }
  }

  Screenplay { title, scenes: without_silent_opening(found) }
}

// What stands before the first heading is only a scene if somebody speaks in it.
fn without_silent_opening(found: [Scene]) -> [Scene] {
  if found[0].lines.is_empty() { found[1..] } else { found }
}

fn add_paragraph(edit found: List<Scene>, paragraph: [Text]) {
  var body = paragraph
  if scene_headed(paragraph[0], found) is some(opened) {
    found.push(opened)
    body = paragraph[1..]
  }

  if body.is_empty() { return }
  edit scene = found[found.size - 1]
  if speech_in(body) is some(line) {
    scene.lines.push(Line { ..line, lead_in: replace(edit scene.ending, []) })
  } else {
    text = body.join(" ")
    scene.ending.push(text.strip_prefix("!") else text)
  }
}

// An outline's row is left out, and ends a paragraph, unless it's in a speech.
fn first_paragraph(rows: [Text], found: [Scene], is_first: Bool) -> [Text] {
  from rows

  at = rows.find_where(row => is_outline(row)) else return rows

  // A title page in capitals could pass for a speech.
  is_title_page = is_first and title_in(rows[..at], found) is not none
  if has_speech(rows, found) and not is_title_page { rows } else { rows[..at] }
}

// Splits the text at its blank rows and page breaks, and above each heading that needs neither.
// Every row is trimmed.
fn runs_of_rows(source: Str) -> List<List<Text>> {
  var found: List<List<Text>> = [[]]
  for raw in source.replace("\u{feff}", "").lines() {
    row = unicode.trim(raw)
    is_gap = row.bytes.all(byte => byte == '=')
    if is_gap or is_unmistakable_heading(row) { found.push([]) }
    if not is_gap { found[found.size - 1].push(row) }
  }

  found
}

fn is_outline(row: Str) -> Bool {
  row.starts_with("# ") or row.starts_with("##") or row.starts_with("=")
}

// Whether the rows are a speech, after any heading. An outline's row in capitals isn't a name.
fn has_speech(rows: [Text], found: [Scene]) -> Bool {
  body = if scene_headed(rows[0], found) is none { rows } else { rows[1..] }
  body.first() is some(name) and not is_outline(name) and speech_in(body) is not none
}

// Drops the star that marks a revised row, with the margin that leads to it.
fn without_star(row: Str) -> Str {
  written = unicode.trim(row)
  is_starred = written == "*" or written.ends_with(" *") or written.ends_with("\t*")
  if is_starred { row.cut_last('*').0.trim_end() } else { row }
}

// As in Fountain, a cut passage runs to the next `close` whatever it holds. But if a note meets
// another `open` first, it was never closed.
table Passage | open: Str | close: Str | may_hold_open: Bool {
  cut         | "/*"      | "*/"       | true
  note        | "[["      | "]]"       | false
}

// Drops each passage of this kind. One that's never closed stays.
fn without(source: Str, kind: Passage) -> Text {
  var kept = "", rest = source, starts_row = true
  while rest.cut_text(kind.open) is (before, some(inside))
      and inside.cut_text(kind.close) is (passage, some(after)) {
    kept.add(before)
    if passage.contains(kind.open) and not kind.may_hold_open {
      kept.add(kind.open)
      (rest, starts_row) = (inside, false)
      continue
    }

    rest = after

    // A passage that has a row to itself mustn't leave a blank one, which would end a speech.
    indent = before.cut_last('\n').1
    starts_row = if indent is some(text) { is_blank(text) } else { starts_row and is_blank(before) }
    if starts_row and after.cut('\n') is (trail, some(below)) and is_blank(trail) { rest = below }
  }

  kept + rest
}

fn is_blank(text: Str) -> Bool { unicode.trim(text).is_empty() }

// The title follows "Title:", on the same row or the next. A scene is never the title page.
fn title_in(rows: [Text], found: [Scene]) -> Text? {
  if scene_headed(try rows.first(), found) is not none { return none }
  at = try rows.find_where(row => row.lower_ascii().starts_with("title:"))
  beside = rows[at].cut(':').1 else ""
  written = if beside.is_blank() { try rows.get(at + 1) } else { beside }
  title = written.replace("*", "").replace("_", "")
  if title.is_blank() { none } else { title.trim() }
}

// `found` has the scenes above the row, from the opening on. A heading that has no number of its
// own gets its position there.
fn scene_headed(row: Str, found: [Scene]) -> Scene? {
  (written_number, heading) = split_number(row)
  number: Text = written_number else "{found.size}"
  if heading.strip_prefix(".") is some(forced)
      and can_be_forced(forced, starts_with_scene_number(row)) {
    return Scene { number, heading: unicode.upper(forced) }
  }

  capitals = unicode.upper(heading)
  if heading_starts.any(start => capitals.starts_with(start)) {
    return Scene { number, heading: capitals }
  }

  // A page break repeats a scene's number, as in "12 CONTINUED: 12".
  scene = try scene_between_numbers(row)
  is_repeat = without_silent_opening(found).any(earlier => earlier.number == scene.number)
  if is_repeat { none } else { scene }
}

// Whether a dot before this text makes it a heading. It doesn't in "M1911 .45", or in an ellipsis.
fn can_be_forced(text: Str, follows_number: Bool) -> Bool {
  first = text.char_list().first() else return false
  if follows_number { unicode.is_letter(first) } else { not text.trim().starts_with(".") }
}

// A row such as "13 MONTAGE 13" has only its numbers to show that it's a heading.
fn scene_between_numbers(row: Str) -> Scene? {
  if not starts_with_scene_number(row) { return none }
  [first, _, .., last] = row.words().list() else return none
  number = first.strip_suffix(".") else first
  between = row[first.size..row.size - last.size].trim()
  is_closed = last == number or last == "{number}." or last == "#{number}#"
  if not is_closed or not is_in_capitals(between) { return none }
  Scene { number, heading: unicode.upper(between) }
}

// Other headings could be a row of dialogue or action that happens to begin like one.
fn is_unmistakable_heading(row: Str) -> Bool {
  (_, heading) = split_number(row)
  heading.starts_with("INT.") or heading.starts_with("EXT.")
}

// A heading may be numbered as "INT. HALL #12#" or "12 INT. HALL 12". If it's both, the tag counts.
fn split_number(row: Str) -> (Str?, Str) {
  var number: Str? = none, heading = row
  if row.strip_suffix("#") is some(open) and open.cut_last('#') is (before, some(tag)) {
    (number, heading) = (tag, before.trim())
  }

  if starts_with_scene_number(heading) and heading.words().list() is [first, _, ..] {
    if number is none { number = first.strip_suffix(".") else first }
    heading = heading[first.size..].trim()
    if heading.words().list().last() == first {
      heading = heading[..heading.size - first.size].trim()
    }
  }

  (number, heading)
}

// An inserted scene has capitals before its first digit, as in A13.
fn starts_with_scene_number(row: Str) -> Bool {
  (_, rest) = unicode.split_prefix_where(row, unicode.is_upper)
  not rest.is_empty() and rest[0].is_digit()
}

// A speech is a name in capitals, or after an @, with words on the rows below it.
fn speech_in(rows: [Text]) -> Line? {
  if rows.size < 2 or introduces_somebody(rows) { return none }
  cue = (rows[0].strip_suffix("^") else rows[0]).trim()
  name = cue.cut('(').0
  speaker = try speaker_named(name.trim())

  has_direction = rows.size > 2 and opening_brackets(rows[1]) == rows[1]
  words_from = if has_direction { 2 } else { 1 }
  aside = "{cue[name.size..]} {rows[1..words_from].join(" ")}"
  Line { speaker, aside: aside.trim(), words: rows[words_from..].join(" ") }
}

// Action such as "MARA (30s) steers" goes on in small letters after its brackets, which may close
// on a later row. Brackets that are in capitals, such as (V.O.), follow a speaker's name.
fn introduces_somebody(rows: [Text]) -> Bool {
  if rows[0].starts_with("@") { return false }
  bracketed = rows[0].cut('(').1 else return false
  if is_in_capitals(bracketed.cut(')').0) { return false }
  has_small_word(outside_brackets(rows.join("\n")))
}

fn speaker_named(name: Str) -> Text? {
  if name.strip_prefix("@") is some(forced) { return forced }
  is_direction = name.starts_with("!") or name.starts_with(">") or is_transition(name)
  if is_in_capitals(name) and not is_direction { name } else { none }
}

// "CUT TO:" and "FADE-IN:" are transitions, but "OTTO:" and "MARTIN:" are names.
fn is_transition(row: Str) -> Bool {
  before = row.strip_suffix(":") else return false
  words = unicode.split_where(before, c => not unicode.is_word_char(c))
  words.last_where(word => not word.is_empty()) is some("TO" | "INTO" | "IN")
}

fn is_in_capitals(text: Str) -> Bool { not has_small_word(text) and text != unicode.lower(text) }

fn has_small_word(text: Str) -> Bool {
  if text == unicode.upper(text) { return false }

  // Punctuation parts words too, as in LEE-McKAY, but an accent that's typed apart mustn't.
  composed = unicode.nfc(text)
  words = unicode.split_where(composed, c => not (unicode.is_letter(c) or unicode.is_lower(c)))
  not words.all(counts_as_capitals)
}

// A script keeps the small letters of a name such as McKAY or MacLEOD.
fn counts_as_capitals(word: Str) -> Bool {
  if word == unicode.upper(word) { return true }
  (initial, rest) = unicode.split_prefix_where(word, unicode.is_upper)
  (small, capitals) = unicode.split_prefix_where(rest, unicode.is_lower)
  initial.char_count() == 1
    and 1 <= small.char_count() <= 2
    and capitals.char_count() >= 2
    and capitals.char_list().all(unicode.is_upper)
}
