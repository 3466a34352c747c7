// Tells a scene's heading from other rows. There are three kinds, which are tried in this order:
// - A forced one begins with a dot, as in ".THE VOID".
// - A usual one begins with INT., EXT. or the like, as in "INT. HALL - DAY".
// - A bare one has only its two numbers to show what it is, as in "13 MONTAGE 13".
//
// The first two may be numbered, as "12 INT. HALL 12" or "INT. HALL #12#".
import unicode
import ../scenes { Scene }
import ./capitals { is_in_capitals }

const usual_starts: List<Text> = [
  "INT.", "EXT.", "EST.", "INT ", "EXT ", "INT/EXT", "EXT/INT", "I/E", "I./E.",
]

// The scene that this row opens, if it's a heading. One that has no number gets its `position`.
pub fn scene_headed(row: Str, position: Int, earlier: [Scene]) -> Scene? {
  (written_number, text) = split_number(row)
  if (forced_heading(text, starts_with_number(row)) else usual_heading(text)) is some(heading) {
    return Scene { number: written_number else "{position}", heading }
  }

  // A page break repeats a scene's number, as in "12 CONTINUED: 12".
  bare = try scene_with_bare_heading(row)
  if earlier.any(scene => scene.number == bare.number) { none } else { bare }
}

// These need no blank row above them. Any other could be a row of dialogue or action that happens
// to begin like a heading.
pub fn is_unmistakable_heading(row: Str) -> Bool {
  (_, text) = split_number(row)
  text.starts_with("INT.") or text.starts_with("EXT.")
}

// The dot doesn't make a heading in "M1911 .45", or in an ellipsis.
fn forced_heading(text: Str, follows_number: Bool) -> Text? {
  heading = try text.strip_prefix(".")
  first = try heading.char_list().first()
  is_forced = if follows_number {
    unicode.is_letter(first)
  } else {
    not heading.trim().starts_with(".")
  }

  if is_forced { unicode.upper(heading) } else { none }
}

fn usual_heading(text: Str) -> Text? {
  heading = unicode.upper(text)
  if usual_starts.any(start => heading.starts_with(start)) { heading } else { none }
}

// The row is no heading without its closing number, so that may be written in any of three ways.
fn scene_with_bare_heading(row: Str) -> Scene? {
  (opening, rest) = try split_opening_number(row)
  number = opening.trim_suffix(".")
  text = try without_closing_number(rest, [number, "{number}.", "#{number}#"])
  if is_in_capitals(text) { Scene { number, heading: unicode.upper(text) } } else { none }
}

// The number and the text of a forced or a usual heading. A #12# tag outranks an opening number.
fn split_number(row: Str) -> (Str?, Str) {
  var tag: Str? = none, text = row
  if row.strip_suffix("#") is some(open) and open.cut_last('#') is (before, some(inside)) {
    (tag, text) = (inside, before.trim())
  }

  // These need no closing number, and their last word may be the location's, as in "2. INT. ROOM
  // 2". So it's only dropped if it's written just as the opening one is.
  (opening, rest) = split_opening_number(text) else return (tag, text)
  (tag else opening.trim_suffix("."), without_closing_number(rest, [opening]) else rest)
}

// The number as it's written, with any dot, and the words that follow it.
fn split_opening_number(row: Str) -> (Str, Str)? {
  if not starts_with_number(row) { return none }
  [opening, _, ..] = row.words().list() else return none
  (opening, row[opening.size..].trim())
}

// This is none unless the last word is one of these.
fn without_closing_number(text: Str, spellings: [Str]) -> Str? {
  from text

  last = try text.words().list().last()
  if spellings.has(last) { text[..text.size - last.size].trim() } else { none }
}

// An inserted scene has capitals before its first digit, as in A13.
fn starts_with_number(row: Str) -> Bool {
  (_, rest) = unicode.split_prefix_where(row, unicode.is_upper)
  not rest.is_empty() and rest[0].is_digit()
}
