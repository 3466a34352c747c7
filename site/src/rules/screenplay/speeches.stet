// Tells a speech from action, and splits it into its speaker, its direction and its words.
import unicode
import ../brackets { opening_brackets, outside_brackets }
import ../scenes { Line }
import ./capitals { has_small_word, is_in_capitals }

// A speech is a name in capitals, or after an @, with words on the rows below it.
pub fn speech_in(rows: [Text]) -> Line? {
  if rows.size < 2 or introduces_somebody(rows) { return none }
  cue = (rows[0].strip_suffix("^") else rows[0]).trim()
  name = cue.cut('(').0
  speaker = try speaker_named(name.trim())

  has_direction = rows.size > 2 and opening_brackets(rows[1]) == rows[1]
  words_from = if has_direction { 2 } else { 1 }
  aside = "{cue[name.size..]} {rows[1..words_from].join(" ")}"
  Line { speaker, aside: aside.trim(), words: rows[words_from..].join(" ") }
}

// Action such as "MARA (30s) steers" goes on in small letters after its brackets, which may close
// on a later row. Brackets that are in capitals, such as (V.O.), follow a speaker's name.
fn introduces_somebody(rows: [Text]) -> Bool {
  if rows[0].starts_with("@") { return false }
  bracketed = rows[0].cut('(').1 else return false
  if is_in_capitals(bracketed.cut(')').0) { return false }
  has_small_word(outside_brackets(rows.join("\n")))
}

fn speaker_named(name: Str) -> Text? {
  if name.strip_prefix("@") is some(forced) { return forced }
  is_direction = name.starts_with("!") or name.starts_with(">") or is_transition(name)
  if is_in_capitals(name) and not is_direction { name } else { none }
}

// "CUT TO:" and "FADE-IN:" are transitions, but "OTTO:" and "MARTIN:" are names.
fn is_transition(row: Str) -> Bool {
  before = row.strip_suffix(":") else return false
  words = unicode.split_where(before, c => not unicode.is_word_char(c))
  words.last_where(word => not word.is_empty()) is some("TO" | "INTO" | "IN")
}
