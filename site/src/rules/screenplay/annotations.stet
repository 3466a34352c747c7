// Drops what's written on a script but isn't part of it: revision stars, notes and cut passages.
import unicode

pub fn without_annotations(source: Str) -> Text {
  // Stars go first, so that a note with a star beside it still has its row to itself.
  unstarred = source.split_text("\n").map(row => without_star(row)).join("\n")
  without(without(unstarred, :cut), :note)
}

// Drops the star that marks a revised row, with the margin that leads to it.
fn without_star(row: Str) -> Str {
  written = unicode.trim(row)
  is_starred = written == "*" or written.ends_with(" *") or written.ends_with("\t*")
  if is_starred { row.cut_last('*').0.trim_end() } else { row }
}

// As in Fountain, a cut passage runs to the next `close` whatever it holds. But if a note meets
// another `open` first, it was never closed.
table Passage | open: Str | close: Str | may_hold_open: Bool {
  cut         | "/*"      | "*/"       | true
  note        | "[["      | "]]"       | false
}

// Drops each passage of this kind. One that's never closed stays.
fn without(source: Str, kind: Passage) -> Text {
  var kept = "", rest = source, starts_row = true
  while rest.cut_text(kind.open) is (before, some(inside))
      and inside.cut_text(kind.close) is (passage, some(after)) {
    kept.add(before)
    if passage.contains(kind.open) and not kind.may_hold_open {
      kept.add(kind.open)
      (rest, starts_row) = (inside, false)
      continue
    }

    rest = after

    // A passage that has a row to itself mustn't leave a blank one, which would end a speech.
    indent = before.cut_last('\n').1
    starts_row = if indent is some(text) { is_blank(text) } else { starts_row and is_blank(before) }
    if starts_row and after.cut('\n') is (trail, some(below)) and is_blank(trail) { rest = below }
  }

  kept + rest
}

fn is_blank(text: Str) -> Bool { unicode.trim(text).is_empty() }
