// Finds what stands inside and outside round brackets, which may be nested.
import unicode

const bracket = ascii_set("()")
const bracket_or_row_end = ascii_set("()\n")

// The pairs of brackets that come before anything else, such as "(low) (beat)".
pub fn opening_brackets(text: Str) -> Str {
  var rest = text
  loop {
    (_, next) = unicode.split_prefix_where(rest, letter => letter.is_space())
    if not next.starts_with("(") { break }
    rest = after_brackets(next) else break
  }

  text.trim_suffix(rest)
}

// What the text has outside its brackets, as far as the end of a row that leaves none open.
pub fn outside_brackets(text: Str) -> Text {
  var outside = "", rest = text
  while rest.bytes.find_in(bracket_or_row_end) is some(at) {
    outside.add(rest[..at])
    if rest[at] == '\n' { return outside }
    after = after_brackets(rest[at..]) else return outside

    // A stray closing bracket hides what follows it too, but leaves nothing open for the next row.
    if rest[at] == ')' and rest[at..].trim_suffix(after).has('\n') { return outside }
    rest = after
  }

  outside + rest
}

// `text` begins with a bracket. This is what's left of it once there are as many of either kind.
fn after_brackets(text: Str) -> Str? {
  var depth = 0, rest = text
  loop {
    at = try rest.bytes.find_in(bracket)
    depth += if rest[at] == '(' { 1 } else { -1 }
    rest = rest[at + 1..]
    if depth == 0 { return rest }
  }
}
