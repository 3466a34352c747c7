import ../fixtures { picked }
import ../screenplay { headings, parse, row_kinds, speeches }

test "notes, cut passages and outlines are left out" {
  source = "# Act one\n\nANN\n[[Louder?]]\nYes.\n\n/* BOB\nCut.\n*/\n\nBOB\nNo /* way."
  expect speeches(source) == ["ANN||Yes.", "BOB||No /* way."]
}

test "a note under a speaker's name doesn't hide the speech" {
  notes = each("    [[Louder?]]", "[[Louder?]] ", "[[Louder?]]\n[[No.]]", "    /* Maybe. */")
  expect speeches("ANN\n{notes}\nYes.") == ["ANN||Yes."]
}

test "a note that's never closed doesn't swallow the script as far as the next note" {
  source = "INT. HALL\n\nANN\nYes. [[Check]\n\nBOB\nNo.\n\nEXT. YARD\n\nANN\nGo. [[Good.]]"
  expect speeches(source) == ["ANN||Yes. [[Check]", "BOB||No.", "ANN||Go."]
  expect headings(source) == ["1|INT. HALL", "2|EXT. YARD"]
}

test "a row with only a revision star parts two speeches" {
  source = """
    20 INT. BAR - NIGHT 20

         ANN
      One more.          *
                         *
         BOB             *
      I said *no*
    """
  expect speeches(source) == ["ANN||One more.", "BOB||I said *no*"]
}

test "only a single star that ends a row is a revision star" {
  words = each("No*", "No **", "**", "* No", "2 * 3", "No\u{a0}*")
  expect speeches("ANN\n{words}") == ["ANN||{words}"]
  expect speeches("ANN\nNo * *\n\nBOB\nNo * [[Why?]]") == ["ANN||No *", "BOB||No *"]
}

type Gap = space | tab | margin
type Trail = nothing | spaces | tab | hard_space
data DrawnRow { kind: u8, star: (Gap, Trail)? }

fn starred(row: Str, gap: Gap, trail: Trail) -> Text {
  is_bare = gap == :space and row is "" | "\u{feff}"
  before = if is_bare { "" } else { [" ", "\t", "        "][Int(gap)] }
  "{row}{before}*{["", "  ", "\t", "\u{a0}"][Int(trail)]}"
}

const paddings: List<Text> = ["", " ", "        ", "\t", "\u{a0}"]

const passages: List<Text> = [
  "[[Louder?]]", "[[Or\nnot?]]", "[[One]] [[Two]]", "/* No. */", "/*\nBOB\nCut.\n\n*/",
  "/* No. */ [[Why?]]", "[[Why?]]/* No. */",
]

data PassageRow { indent: u8, kind: u8, trail: u8, is_starred: Bool }

test "rows of notes and cut passages, wherever they're put, change nothing that's read" (
  drawn: List<(u8, List<PassageRow>)>,
  is_windows: Bool,
) {
  // The script may leave a note open, but a cut passage would run on to the end of the next one.
  kinds = row_kinds.filter(kind => kind is not "/*" | "no?]]")
  var plain: List<Text> = ["INT. HALL", "", "ANN"], noted = copy plain
  for (kind, extras) in drawn {
    for extra in extras {
      padded = picked(paddings, extra.indent) + picked(passages, extra.kind)
      noted.push(padded + picked(paddings, extra.trail) + if extra.is_starred { " *" } else { "" })
    }

    plain.push(picked(kinds, kind))
    noted.push(picked(kinds, kind))
  }

  row_end = if is_windows { "\r\n" } else { "\n" }
  expect parse(noted.join(row_end)) == parse(plain.join(row_end))
}

test "stars on any rows change nothing that's read" (drawn: List<DrawnRow>, is_windows: Bool) {
  var plain = List<Text>(), revised = List<Text>()
  for pick in drawn {
    for row in picked(row_kinds, pick.kind).split('\n') {
      plain.push(row)
      revised.push(if pick.star is some((gap, trail)) { starred(row, gap, trail) } else { row })
    }
  }

  row_end = if is_windows { "\r\n" } else { "\n" }
  opening = each("", "INT. HALL\n\nANN\n")
  expect parse(opening + revised.join(row_end)) == parse(opening + plain.join(row_end))
}
